// Switches that are repaired, and then pardoned.

import damper { Change, Damper, ParentQuorum, Penalty, Policy, State }
import ./helpers { at, down, up }

type Ports = Damper<Text, Text>

const nothing = Penalty { points: 0.0, offenses: 0, is_holding: false }

// A port's name begins with its switch's.
const on_a: Str = "A1 A2 A3 A4"
const on_b: Str = "B1 B2 B3 B4"

fn report(edit ports: Ports, names: Str, state: State, elapsed: Duration) {
  for name in names.words() {
    _ = ports.report(name, name.first_bytes(1), state, at(elapsed))
  }
}

fn ports_named(names: Str, policy: Policy = Policy {}) -> Ports {
  var ports = Ports.new(policy)
  report(edit ports, names, :up, 0s)
  ports
}

// The ports fall 10s and 30s after `start`, and recover 20s and 40s after it.
fn bad_spell(edit ports: Ports, names: Str, start: Duration = 0s) {
  for step, state in [State.down, :up, :down, :up] {
    report(edit ports, names, state, start + (step + 1) * 10s)
  }
}

// Ports that are released together may come in any order.
fn are_recoveries(changes: [Change<Text>], names: Str) -> Bool {
  changes.sorted_by(change => change.key[..]) == names.words().map(up)
}

fn is_near(time: MonotonicTime?, elapsed: Duration) -> Bool {
  time is some(found) and at(elapsed - 50ms) <= found <= at(elapsed + 50ms)
}

fn is_first_hold(penalty: Penalty?, points: F64) -> Bool {
  found = penalty else return false
  found.points.is_near(points, 0.05) and found.offenses == 1 and found.is_holding
}

fn have_nothing(ports: Ports, names: Str) -> Bool {
  names.words().all(name => ports.status(name)?.penalty == nothing)
}

test "a pardon clears a switch and releases its ports, and a second publishes nothing" {
  var ports = ports_named(on_a)
  bad_spell(edit ports, on_a)
  expect is_first_hold(ports.parent_penalty("A"), 3391.7) and is_near(ports.next_release(), 170.6s)
  update = ports.pardon("A", at(50s))
  expect are_recoveries(update.changes, on_a) and update.next_release is none
  expect ports.parent_penalty("A") == nothing and have_nothing(ports, on_a)
  expect ports.pardon("A", at(50s)).changes == []
}

test "a pardoned switch's next hold is a first offense" {
  var ports = ports_named(on_a)
  bad_spell(edit ports, on_a)
  _ = ports.pardon("A", at(50s))
  bad_spell(edit ports, on_a, start: 50s)
  expect is_first_hold(ports.parent_penalty("A"), 3391.7) and is_near(ports.next_release(), 220.6s)
}

test "a pardon clears the offenses of a switch whose hold has ended" {
  var ports = ports_named(on_a, Policy { half_life: 1ms, limit: 900 })
  bad_spell(edit ports, on_a)
  _ = ports.advance(at(30m))
  expect ports.parent_penalty("A") == Penalty { ..nothing, offenses: 4 }
  expect ports.pardon("A", at(30m)).changes == [] and ports.parent_penalty("A") == nothing
}

test "a port that's down stays down, and pays for its own recovery" {
  var ports = ports_named(on_a)
  for step, state in [State.down, :up, :down] { report(edit ports, on_a, state, (step + 1) * 10s) }
  report(edit ports, "A1 A2 A3", :up, 40s)
  expect are_recoveries(ports.pardon("A", at(50s)).changes, "A1 A2 A3")
  expect ports.report("A4", "A", :up, at(60s)).changes == [up("A4")]
  expect ports.status("A4")?.penalty.points == 1000.0
}

test "a pardon leaves another switch's hold alone" {
  var ports = ports_named("{on_a} {on_b}")
  bad_spell(edit ports, "{on_a} {on_b}")
  update = ports.pardon("A", at(50s))
  expect are_recoveries(update.changes, on_a) and is_near(update.next_release, 170.6s)
  expect is_first_hold(ports.parent_penalty("B"), 3021.7)
}

test "a late pardon also has the other switch's releases" {
  var ports = ports_named("{on_a} {on_b}")
  bad_spell(edit ports, "{on_a} {on_b}")
  update = ports.pardon("A", at(200s))
  expect are_recoveries(update.changes, "{on_a} {on_b}")
  expect update.next_release is none
}

test "releases that were already due come before the pardoned switch's" {
  var ports = ports_named("{on_a} {on_b}")
  bad_spell(edit ports, on_b)
  bad_spell(edit ports, on_a, start: 40s)
  changes = ports.pardon("A", at(180s)).changes
  expect are_recoveries(changes[..4], on_b) and are_recoveries(changes[4..], on_a)
}

test "a port keeps its own points" {
  var ports = ports_named(on_a)
  for state in [State.down, :up] { report(edit ports, "A1", state, 5s) }
  bad_spell(edit ports, on_a)
  expect are_recoveries(ports.pardon("A", at(50s)).changes, on_a)
  expect ports.status("A1")?.penalty.points.is_near(1189.2, 0.05) == true
}

test "a port that's in a hold of its own stays withheld until it cools" {
  var ports = ports_named(on_a)
  for state in [State.down, :up, :down, :up] { report(edit ports, "A1", state, 5s) }
  bad_spell(edit ports, on_a)
  expect is_near(ports.status("A1")?.release_at, 170.6s)
  update = ports.pardon("A", at(50s))
  expect are_recoveries(update.changes, "A2 A3 A4") and is_near(update.next_release, 149.9s)
  expect is_first_hold(ports.status("A1")?.penalty, 2378.4)
  expect ports.advance(at(150s)).changes == [up("A1")]
}

test "a pardon releases no port that recovered too late for a wave, but forgetting one does" {
  var ports = ports_named(on_a)
  for fall in [10s, 30s, 50s, 70s] {
    report(edit ports, on_a, :down, fall)
    for index, name in on_a.words().list() {
      report(edit ports, name, :up, fall + (index + 1) * 3s)
    }
  }

  pardoned = ports.pardon("A", at(90s))
  expect pardoned.changes == [] and is_near(pardoned.next_release, 190.8s)
  ports.forget("A1")
  update = ports.report("A1", "A", :up, at(90s))
  expect update.changes == [up("A1")] and is_near(update.next_release, 193.8s)
  expect have_nothing(ports, "A1")
}

test "a rack's pardon brings back its switches, and each switch's brings back its ports" {
  var ports = Ports.new()
  for step, state in [State.up, :down, :up, :down, :up] {
    for name in "A B C".words() { _ = ports.report(name, "rack", state, at(step * 10s)) }
    report(edit ports, "{on_a} {on_b}", state, step * 10s)
  }

  expect are_recoveries(ports.pardon("rack", at(50s)).changes, "A B C")
  expect are_recoveries(ports.pardon("A", at(50s)).changes, on_a)
  expect are_recoveries(ports.pardon("B", at(50s)).changes, on_b)
}

test "a wave that's open stays open" {
  var ports = ports_named(on_a)
  report(edit ports, "A1 A2 A3", :down, 10s)
  _ = ports.pardon("A", at(11s))
  expect ports.report("A4", "A", :down, at(11.5s)).changes == [down("A4")]
  expect ports.parent_penalty("A") == nothing and have_nothing(ports, on_a)
}

test "changes that count toward a wave go on counting" {
  var ports = ports_named(on_a)

  // The switch may have the points of an earlier outage to pardon.
  if each(false, true) {
    for state in [State.down, :up] { report(edit ports, on_a, state, 1s) }
  }

  report(edit ports, "A1 A2", :down, 10s)
  _ = ports.pardon("A", at(11s))
  report(edit ports, "A3", :down, 11.5s)
  expect ports.parent_penalty("A")?.points == 1000.0 and have_nothing(ports, on_a)
}

test "a switch with no ports has no penalty to show, and keeps its own quorum" {
  var ports = Ports.new()
  ports.set_quorum("A", 2)
  update = ports.pardon("A", at(0s))
  expect update.changes == [] and update.next_release is none and ports.parent_penalty("A") is none
  expect ports.parent_quorum("A") == ParentQuorum { in_service: 0, quorum: 2, is_own: true }
}

test "a switch keeps its ports, its own quorum, and its points as a key" {
  var ports = ports_named(on_a)
  ports.set_quorum("A", 2)
  for state in [State.up, :down, :up, :down, :up] { _ = ports.report("A", "rack", state, at(0s)) }
  bad_spell(edit ports, on_a)
  as_key = ports.status("A")
  expect are_recoveries(ports.pardon("A", at(40s)).changes, on_a) and ports.status("A") == as_key
  expect ports.parent_quorum("A") == ParentQuorum { in_service: 4, quorum: 2, is_own: true }
}

test "a pardon at an earlier time counts as one at the latest" {
  var ports = ports_named("{on_a} {on_b}")
  bad_spell(edit ports, "{on_a} {on_b}")
  early = each(at(0s), MonotonicTime.distant_past())
  expect are_recoveries(ports.pardon("A", early).changes, on_a)
  expect ports.parent_penalty("A") == nothing and is_first_hold(ports.parent_penalty("B"), 3391.7)
}

test "with nothing to pardon, even releases that tie come as they would after an advance" {
  var pardoned = ports_named("{on_a} {on_b}")
  bad_spell(edit pardoned, "A1 B1")
  var advanced = copy pardoned
  time = at(each(50s, 200s))
  expect pardoned.pardon(each("A", "B", "unknown"), time) == advanced.advance(time)
  expect pardoned.advance(at(1h)) == advanced.advance(at(1h))
}
