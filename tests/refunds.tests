// Ports that have several outages inside one window.

import damper { Penalty, Policy }
import sim
import ./helpers {
  Ports, at, each_has, is_near, nothing, numbered, outages, port_penalty, ports_up, report,
  switch_penalty,
}

test "three outages that are reported port by port cost the ports nothing" {
  (port_count, quorum) = each((3, 3), (48, 3), (48, 24))
  names = numbered(1, port_count)
  var ports = ports_up(names, Policy { quorum })
  outages(edit ports, names, 3, 10s)
  expect switch_penalty(ports) == Penalty { points: 6000.0, offenses: 1, is_holding: true }
  expect each_has(ports, names, nothing)
  for name in names.words() { expect ports.status(name)?.release_at == at(190s) }
}

test "the switch's outages don't make its first port a repeat offender" {
  var ports = ports_up(numbered(1, 48))
  outages(edit ports, numbered(1, 48), 3, 10s)
  outages(edit ports, "1", 2, 1800s)
  expect port_penalty(ports, "1").offenses == 1 and is_near(ports.status("1")?.release_at, 1944.9s)
}

test "a port pays for the outages that its siblings don't match" {
  var ports = ports_up("1 2 3")
  for (port, count) in [("1", 5), ("2", 2), ("3", 2)] { outages(edit ports, port, count, 10s) }
  expect switch_penalty(ports).points == 4000.0
  expect port_penalty(ports, "1") == Penalty { points: 6000.0, offenses: 1, is_holding: true }
  expect ports.status("1")?.release_at == at(190s)
  expect port_penalty(ports, "2") == nothing and ports.published("2") == :up
  expect port_penalty(ports, "3") == nothing and is_near(ports.status("3")?.release_at, 154.9s)
}

test "an earlier outage counts until the last instant of its window" {
  (late, shared, own, last) = each((0us, 4000.0, 0.0, 0.0), (1us, 2000.0, 1954.3, 2000.0))
  var ports = ports_up("1 2 3")
  for elapsed in [10s, 11s] { outages(edit ports, "1 2", 1, elapsed) }
  outages(edit ports, "3", 2, 12s + late)
  expect switch_penalty(ports).points == shared
  for port in 1..=2 {
    expect port_penalty(ports, "{port}").points.is_near(own, 0.05)
  }

  expect port_penalty(ports, "3").points == last
}

test "a wave takes a port's latest outage, and the earlier one keeps its time" {
  var ports = ports_up("1 2 3")
  outages(edit ports, "1", 1, 10s)
  outages(edit ports, "1 2 3", 1, 11s)
  expect switch_penalty(ports).points == 2000.0
  expect each_has(ports, "2 3", nothing)
  expect port_penalty(ports, "1").points.is_near(1977.0, 0.05)
  expect port_penalty(ports, "1").offenses == 0 and ports.published("1") == :up
}

test "a refund that splits a hold in two adds an offense, and puts off the release" {
  var ports = ports_up("1 2 3", Policy { penalty: 2000 })
  outages(edit ports, "1", 1, 10s)
  report(edit ports, "1", :down, 154s)
  report(edit ports, "1", :up, 155s)
  expect port_penalty(ports, "1").offenses == 1 and is_near(ports.status("1")?.release_at, 314.3s)
  report(edit ports, "2 3", :down, 155.5s)
  expect port_penalty(ports, "1").offenses == 2 and is_near(ports.status("1")?.release_at, 379.9s)
}

test "the outages of a port that has moved count toward no wave" {
  var ports = ports_up("1 2 3")
  outages(edit ports, "1 2", 3, 10s)
  _ = ports.report("1", "other", :up, at(10s))
  outages(edit ports, "3", 3, 10s)
  for name in ["switch", "other"] { expect ports.parent_penalty(name) == nothing }
  for port in 1..=3 { expect port_penalty(ports, "{port}").points == 6000.0 }
}

test "a port that moves or is forgotten doesn't bring its outages back with it" {
  var ports = ports_up("1 2 3")
  outages(edit ports, "1 2", 3, 10s)
  is_forgotten = each(false, true)
  if is_forgotten { ports.forget("1") } else { _ = ports.report("1", "other", :up, at(10s)) }
  report(edit ports, "1", :up, 10s)

  // Its one new outage is matched, and that doesn't uncover the three before it.
  outages(edit ports, "1", 1, 10s)
  outages(edit ports, "3", 3, 10s)
  expect switch_penalty(ports).points == 2000.0
  expect port_penalty(ports, "1").points == if is_forgotten { 0.0 } else { 6000.0 }
  for port in 2..=3 { expect port_penalty(ports, "{port}").points == 4000.0 }
}

test "a port that flaps for days needs no more memory than it did after ten minutes" {
  // Its siblings match none of its outages, or every third one.
  is_matched = each(false, true)
  var ports = ports_up("1 2 3", each(Policy {}, Policy { share: 100, idle_after: 1000h }))
  outages_during(edit ports, 0s, 10m, 500ms, is_matched)
  early = sim.bytes_allocated(() => _ = copy ports)
  outages_during(edit ports, 10m, 72h, 1m, is_matched)
  outages_during(edit ports, 72h, 72h + 10m, 500ms, is_matched)
  expect sim.bytes_allocated(() => _ = copy ports) <= early
}

fn outages_during(
  edit ports: Ports,
  from: Duration,
  to: Duration,
  gap: Duration,
  is_matched: Bool,
) {
  for step in 0..(to - from).micros() / gap.micros() {
    names = if is_matched and step % 3 == 0 { "1 2 3" } else { "1" }
    outages(edit ports, names, 1, from + step * gap)
  }
}
