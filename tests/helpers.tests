// What the tests in this folder share. Those that take `names` take them as one text, such as
// "a b c". A port with a name such as "A/1" is on the switch "A", and any other is on "switch".

import damper { Change, Damper, Penalty, Policy, State }

pub type Ports = Damper<Text, Text>

pub const nothing = Penalty { points: 0.0, offenses: 0, is_holding: false }

// A test's clock stands still, so this is a time since the test began.
pub fn at(elapsed: Duration) -> MonotonicTime { Clock.monotonic() + elapsed }

// Whether there's a time, and it rounds to this tenth of a second.
pub fn is_near(time: MonotonicTime?, elapsed: Duration) -> Bool {
  time is some(found) and at(elapsed - 50ms) <= found <= at(elapsed + 50ms)
}

pub fn up(key: Str) -> Change<Text> { Change { key, state: :up } }
pub fn down(key: Str) -> Change<Text> { Change { key, state: :down } }

// The names of a range of ports, such as "1 2 3".
pub fn numbered(first: Int, last: Int) -> Text {
  List.filled_by(last - first + 1, index => "{first + index}").join(" ")
}

// A damper whose ports were first reported up at 0s.
pub fn ports_up(names: Str, policy: Policy = Policy {}) -> Ports {
  var ports = Ports.new(policy)
  report(edit ports, names, :up, 0s)
  ports
}

// Reports each port in turn, and returns all that's published.
pub fn report(
  edit ports: Ports,
  names: Str,
  state: State,
  elapsed: Duration,
) -> ignorable List<Change<Text>> {
  var changes = List<Change<Text>>()
  for name in names.words() {
    changes += ports.report(name, switch_of(name), state, at(elapsed)).changes
  }

  changes
}

fn switch_of(name: Str) -> Text {
  (prefix, rest) = name.cut('/')
  if rest is none { "switch" } else { prefix }
}

// The ports fall and recover together twice, all at one time. If they were up, that's four changes.
pub fn flap(edit ports: Ports, names: Str, elapsed: Duration) {
  for state in [State.down, :up, :down, :up] { report(edit ports, names, state, elapsed) }
}

// Each port has all of its outages before the next port has any, all at one time.
pub fn outages(edit ports: Ports, names: Str, count: Int, elapsed: Duration) {
  for name in names.words() {
    for _ in 0..count {
      for state in [State.down, :up] { report(edit ports, name, state, elapsed) }
    }
  }
}

// The ports fall 10s and 30s after `start`, and recover 20s and 40s after it.
pub fn bad_spell(edit ports: Ports, names: Str, start: Duration = 0s) {
  for step, state in [State.down, :up, :down, :up] {
    report(edit ports, names, state, start + (step + 1) * 10s)
  }
}

pub fn port_penalty(ports: Ports, name: Text) -> Penalty {
  ports.status(name)?.penalty else panic("port {name} was reported")
}

pub fn switch_penalty(ports: Ports, name: Text = "switch") -> Penalty {
  ports.parent_penalty(name) else panic("{name} has ports")
}

pub fn each_has(ports: Ports, names: Str, penalty: Penalty) -> Bool {
  names.words().all(name => port_penalty(ports, name) == penalty)
}
