// Pardons a switch with 100,000 ports again and again. If a pardon visited the ports that it
// doesn't release, this would take minutes.

import damper { Damper, State }

const port_count = 100_000
const pardon_count = 100_000
const limit = 5s

type Ports = Damper<Int, Int>

// The ports come up, and then fall and recover twice, with `gap` between the changes.
fn bad_spell(edit ports: Ports, parent: Int?, start: MonotonicTime, gap: Duration) {
  for step, state in [State.up, :down, :up, :down, :up] {
    for port in 0..port_count { _ = ports.report(port, parent, state, start + step * gap) }
  }
}

fn release_all(start: MonotonicTime) {
  var ports = Ports.new()
  bad_spell(edit ports, 0, start, gap: 10s)
  update = ports.pardon(0, start + 50s)
  recovered = update.changes.filter(change => change.state == :up).map(change => change.key)
  if update.changes.size != port_count or Set.of(recovered).size != port_count {
    panic("each port is published once")
  }

  if update.next_release is not none { panic("no port is withheld") }
  for _ in 0..pardon_count {
    if not ports.pardon(0, start + 50s).changes.is_empty() { panic("there's nothing to publish") }
  }
}

// The ports bring holds of their own to the switch, and three others keep getting it charged.
fn release_few(start: MonotonicTime) {
  var ports = Ports.new()
  bad_spell(edit ports, none, start, gap: 0s)
  for port in 0..port_count + 3 { _ = ports.report(port, 0, :up, start) }
  for _ in 0..pardon_count / 10 {
    for state in [State.down, :up, :down, :up] {
      for port in port_count..port_count + 3 { _ = ports.report(port, 0, state, start) }
    }

    if ports.pardon(0, start).changes.size != 3 { panic("just the three ports are released") }
  }
}

fn main() -> u8 {
  start = Clock.monotonic()
  release_all(start)
  between = Clock.monotonic()
  release_few(start)
  all = between - start
  few = Clock.monotonic() - between
  Console.print("Releasing all took {all}, and releasing few took {few}. The limit is {limit}.")
  if max(all, few) <= limit { 0 } else { 1 }
}
