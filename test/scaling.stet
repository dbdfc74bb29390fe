// Times the built package on one large parent. A run with a high quorum should take about as long
// as one with the default. If each change visited its siblings, it would take a hundred times that.

import damper { Damper, Policy, State }

const key_count = 50_000

fn time_outages(quorum: Int) -> Duration {
  var servers = Damper<Text, Text>.new(Policy { quorum })
  start = Clock.monotonic()
  for state in [State.up, :down, :up, :down, :up] {
    for key in 0..key_count { _ = servers.report("server-{key}", "zone", state, start) }
  }

  Clock.monotonic() - start
}

fn main() -> u8 {
  usual = time_outages(3)
  high = time_outages(key_count)
  Console.print("{usual} with a quorum of 3, and {high} with one of {key_count}")
  if high <= usual * 20 + 1s { 0 } else { 1 }
}
