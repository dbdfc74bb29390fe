// Runs the built package on a parent with 100,000 keys. If one report took time in proportion to
// the number of siblings, this would run for hours.

import damper { Damper, State }

const key_count = 100_000

fn main() -> u8 {
  var servers = Damper<Int, Int>.new()
  start = Clock.monotonic()

  // Two outages leave every key withheld by the parent.
  for state in [State.up, :down, :up, :down, :up] {
    for key in 0..key_count { _ = servers.report(key, 0, state, start) }
  }

  // Three keys go on flapping, and each of their waves lengthens the hold on all the others.
  var early = 0
  for wave in 1..=100_000 {
    state = if wave % 2 == 1 { State.down } else { :up }
    for key in 0..3 {
      early += servers.report(key, 0, state, start + wave * 5ms).changes.size
    }
  }

  released = servers.advance(start + servers.policy.max_hold).changes.size
  Console.print("{early} early, {released} at max_hold, in {Clock.monotonic() - start}")
  if early == 0 and released == key_count - 3 { 0 } else { 1 }
}
