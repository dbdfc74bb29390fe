// Has 100,000 ports fall, go out of service together and come back, under one switch and under
// many. If a call visited a port's siblings, or every switch, it would take minutes.

import damper { Damper, ParentQuorum, Policy, State }

const port_count = 100_000
const limit = 5s

type Network { ports: Damper<Int, Int>, switch_count: Int, start: MonotonicTime }

// Returns how many changes were published. Each report is followed by a look at the quorum.
fn Network.report_all(edit self, state: State, elapsed: Duration) -> Int {
  var published = 0
  for port in 0..port_count {
    switch = port % @switch_count
    published += @ports.report(port, switch, state, @start + elapsed).changes.size
    if @ports.parent_quorum(switch).in_service == 0 { panic("port {port} is in service") }
  }

  published
}

fn Network.shows(self, points: F64, in_service: Size, quorum: Int) -> Bool {
  for port in 0..port_count {
    if @ports.status(port)?.penalty.points != 0.0 { return false }
    switch = port % @switch_count
    if @ports.parent_penalty(switch)?.points.is_near(points, 0.05) != true { return false }
    expected = ParentQuorum { in_service, quorum, is_own: false }
    if @ports.parent_quorum(switch) != expected { return false }
  }

  @ports.next_release() is none
}

// Returns false if it's too slow.
fn run(switch_count: Int, quorum: Int) -> Bool {
  start = Clock.monotonic()
  size = Size.of(port_count / switch_count) else panic("there are some switches")
  var network = Network { ports: Damper.new(Policy { share: 25 }), switch_count, start }
  _ = network.report_all(:up, 0s)
  _ = network.report_all(:down, 10s)
  if not network.shows(1000.0, size, quorum) { panic("the switch pays for the fall") }
  _ = network.ports.advance(start + 611s)
  if not network.shows(1.0, 0, 3) { panic("no port is in service") }
  if network.report_all(:up, 700s) != port_count { panic("each recovery is published at once") }
  if not network.shows(1000.3, size, quorum) { panic("the switch pays for the recovery") }

  taken = Clock.monotonic() - start
  Console.print(
    "{switch_count.with_noun("switch", "switches")} took {taken}, and the limit is {limit}."
  )
  taken <= limit
}

fn main() -> u8 {
  if run(1, quorum: 25_000) and run(25_000, quorum: 3) { 0 } else { 1 }
}
