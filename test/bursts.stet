// Has one port change 100,000 times inside a window, and then has two siblings match it. That
// should take about as long as when the three take turns. If each refund went through the port's
// other changes, it would take thousands of times as long.

import damper { Damper }

const outage_count = 50_000

type Order =
  | in_turns
  | port_by_port
  | falls_only  // The siblings recover under no parent, so only the first port's falls are matched.

type Switch { ports: Damper<Int, Int>, now: MonotonicTime, gap: Duration }

fn Switch.outage(edit self, ports: [Int], recovers_under: Int? = 0) {
  for port in ports { _ = @ports.report(port, 0, :down, @now) }
  @now += @gap
  for port in ports { _ = @ports.report(port, recovers_under, :up, @now) }
  @now += @gap
}

// Returns how long it took, or none if the wrong party was charged.
fn time(order: Order, gap: Duration) -> Duration? {
  start = Clock.monotonic()
  var switch = Switch { ports: Damper.new(), now: start, gap }
  for port in 1..=3 { _ = switch.ports.report(port, 0, :up, start) }
  match order {
    :in_turns => for _ in 0..outage_count { switch.outage([1, 2, 3]) }
    :port_by_port => for port in 1..=3 {
      for _ in 0..outage_count { switch.outage([port]) }
    }
    :falls_only => {
      for _ in 0..outage_count { switch.outage([1]) }
      for _ in 0..outage_count { switch.outage([2, 3], recovers_under: none) }
    }
  }

  // With a gap, the switch's points have decayed a little.
  shared = (try switch.ports.parent_penalty(0)).points
  own = [1, 2, 3].map(port => switch.ports.status(port)?.penalty.points)
  (all_shared, each_own) = if order == :falls_only { (5e7, 5e7) } else { (1e8, 0.0) }
  is_right = if gap == 0s { shared == all_shared } else { 0.99 * all_shared < shared < all_shared }
  if is_right and own.all(points => points == each_own) { Clock.monotonic() - start } else { none }
}

fn main() -> u8 {
  limit = (time(:in_turns, 0s) else panic("the switch pays when its ports take turns")) * 20 + 1s
  for (order, gap) in [
    (Order.port_by_port, 0us),
    (Order.port_by_port, 5us),
    (Order.falls_only, 0us),
  ] {
    taken = time(order, gap) else panic("{order} with a gap of {gap} gave the wrong points")
    if taken <= limit { continue }
    Console.print("{order} took {taken} with a gap of {gap}, and the limit is {limit}.")
    return 1
  }

  0
}
