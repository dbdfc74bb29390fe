// Ports that have several outages inside one window.

import damper { Damper, Penalty, Policy, State }
import sim
import ./helpers { at }

type Ports = Damper<Int, Text>

const nothing = Penalty { points: 0.0, offenses: 0, is_holding: false }

// The ports are numbered from 1.
fn switch_with(port_count: Int, policy: Policy = Policy {}) -> Ports {
  var ports = Ports.new(policy)
  for port in 1..=port_count { _ = ports.report(port, "switch", :up, at(0s)) }
  ports
}

fn outages(edit ports: Ports, port: Int, count: Int, elapsed: Duration) {
  for _ in 0..count {
    for state in [State.down, :up] { _ = ports.report(port, "switch", state, at(elapsed)) }
  }
}

fn penalty(ports: Ports, port: Int) -> Penalty {
  ports.status(port)?.penalty else panic("port {port} was reported")
}

fn is_released_near(ports: Ports, port: Int, elapsed: Duration) -> Bool {
  ports.status(port)?.release_at is some(time) and at(elapsed - 50ms) <= time <= at(elapsed + 50ms)
}

test "three outages that are reported port by port cost the ports nothing" {
  (port_count, quorum) = each((3, 3), (48, 3), (48, 24))
  var ports = switch_with(port_count, Policy { quorum })
  for port in 1..=port_count { outages(edit ports, port, 3, 10s) }
  expect ports.parent_penalty("switch") == Penalty { points: 6000.0, offenses: 1, is_holding: true }
  for port in 1..=port_count {
    expect penalty(ports, port) == nothing and ports.status(port)?.release_at == at(190s)
  }
}

test "the switch's outages don't make its first port a repeat offender" {
  var ports = switch_with(48)
  for port in 1..=48 { outages(edit ports, port, 3, 10s) }
  outages(edit ports, 1, 2, 1800s)
  expect penalty(ports, 1).offenses == 1 and is_released_near(ports, 1, 1944.9s)
}

test "a port pays for the outages that its siblings don't match" {
  var ports = switch_with(3)
  for (port, count) in [(1, 5), (2, 2), (3, 2)] { outages(edit ports, port, count, 10s) }
  expect ports.parent_penalty("switch")?.points == 4000.0
  expect penalty(ports, 1) == Penalty { points: 6000.0, offenses: 1, is_holding: true }
  expect ports.status(1)?.release_at == at(190s)
  expect penalty(ports, 2) == nothing and ports.published(2) == :up
  expect penalty(ports, 3) == nothing and is_released_near(ports, 3, 154.9s)
}

test "an earlier outage counts until the last instant of its window" {
  (late, shared, own, last) = each((0us, 4000.0, 0.0, 0.0), (1us, 2000.0, 1954.3, 2000.0))
  var ports = switch_with(3)
  for elapsed in [10s, 11s] {
    for port in 1..=2 { outages(edit ports, port, 1, elapsed) }
  }

  outages(edit ports, 3, 2, 12s + late)
  expect ports.parent_penalty("switch")?.points == shared
  for port in 1..=2 { expect penalty(ports, port).points.is_near(own, 0.05) }
  expect penalty(ports, 3).points == last
}

test "a wave takes a port's latest outage, and the earlier one keeps its time" {
  var ports = switch_with(3)
  outages(edit ports, 1, 1, 10s)
  for port in 1..=3 { outages(edit ports, port, 1, 11s) }
  expect ports.parent_penalty("switch")?.points == 2000.0
  expect penalty(ports, 2) == nothing and penalty(ports, 3) == nothing
  expect penalty(ports, 1).points.is_near(1977.0, 0.05) and penalty(ports, 1).offenses == 0
  expect ports.published(1) == :up
}

test "a refund that splits a hold in two adds an offense, and puts off the release" {
  var ports = switch_with(3, Policy { penalty: 2000 })
  outages(edit ports, 1, 1, 10s)
  _ = ports.report(1, "switch", :down, at(154s))
  _ = ports.report(1, "switch", :up, at(155s))
  expect penalty(ports, 1).offenses == 1 and is_released_near(ports, 1, 314.3s)
  for port in 2..=3 { _ = ports.report(port, "switch", :down, at(155.5s)) }
  expect penalty(ports, 1).offenses == 2 and is_released_near(ports, 1, 379.9s)
}

test "the outages of a port that has moved count toward no wave" {
  var ports = switch_with(3)
  for port in 1..=2 { outages(edit ports, port, 3, 10s) }
  _ = ports.report(1, "other", :up, at(10s))
  outages(edit ports, 3, 3, 10s)
  for name in ["switch", "other"] { expect ports.parent_penalty(name) == nothing }
  for port in 1..=3 { expect penalty(ports, port).points == 6000.0 }
}

test "a port that moves or is forgotten doesn't bring its outages back with it" {
  var ports = switch_with(3)
  for port in 1..=2 { outages(edit ports, port, 3, 10s) }
  is_forgotten = each(false, true)
  if is_forgotten { ports.forget(1) } else { _ = ports.report(1, "other", :up, at(10s)) }
  _ = ports.report(1, "switch", :up, at(10s))

  // Its one new outage is matched, and that doesn't uncover the three before it.
  outages(edit ports, 1, 1, 10s)
  outages(edit ports, 3, 3, 10s)
  expect ports.parent_penalty("switch")?.points == 2000.0
  expect penalty(ports, 1).points == if is_forgotten { 0.0 } else { 6000.0 }
  for port in 2..=3 { expect penalty(ports, port).points == 4000.0 }
}

test "a port that flaps for days needs no more memory than it did after ten minutes" {
  // Its siblings match none of its outages, or every third one.
  is_matched = each(false, true)
  var ports = switch_with(3, each(Policy {}, Policy { share: 100, idle_after: 1000h }))
  flap_during(edit ports, 0s, 10m, 500ms, is_matched)
  early = sim.bytes_allocated(() => _ = copy ports)
  flap_during(edit ports, 10m, 72h, 1m, is_matched)
  flap_during(edit ports, 72h, 72h + 10m, 500ms, is_matched)
  expect sim.bytes_allocated(() => _ = copy ports) <= early
}

fn flap_during(edit ports: Ports, from: Duration, to: Duration, gap: Duration, is_matched: Bool) {
  for step in 0..(to - from).micros() / gap.micros() {
    last = if is_matched and step % 3 == 0 { 3 } else { 1 }
    for port in 1..=last { outages(edit ports, port, 1, from + step * gap) }
  }
}
