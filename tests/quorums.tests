// Switches of different sizes, and the quorums that they get.

import damper { ParentQuorum, Penalty, Policy, State }
import sim
import ./helpers {
  Ports, at, each_has, is_near, nothing, numbered, outages, port_penalty, ports_up, report,
  switch_penalty,
}

const quarter = Policy { share: 25 }

fn unheld(points: F64) -> Penalty { Penalty { ..nothing, points } }

fn quorum(ports: Ports) -> Int { ports.parent_quorum("switch").quorum }
fn in_service(ports: Ports, name: Text = "switch") -> Int { ports.parent_quorum(name).in_service }

test "a port is in service once it has been reported up, withheld or not" {
  var ports = Ports.new(quarter)
  report(edit ports, "1 2", :down, 0s)
  expect in_service(ports) == 0
  for state in [State.up, :down, :up] { report(edit ports, "1", state, 0s) }
  expect ports.published("1") == :down and in_service(ports) == 1
  _ = ports.advance(at(24h))
  expect in_service(ports) == 1
}

test "a port stays in service for idle_after or window, whichever is longer, after its last fall" {
  (idle_after, window, longer) = each((10m, 2s, 10m), (1s, 1h, 1h), (0s, 0s, 0s))
  var ports = ports_up("1", Policy { idle_after, window })
  for state in [State.down, :up] { report(edit ports, "1", state, 5s) }
  report(edit ports, "1", :down, 10s)
  report(edit ports, "1", :down, 10s + longer)
  expect in_service(ports) == 1 and ports.next_release() is none

  // A report under another parent moves the clock as well as `advance` does.
  late = at(10s + longer + 1us)
  if each(true, false) {
    _ = ports.advance(late)
  } else {
    _ = ports.report("9", "other", :up, late)
  }

  expect in_service(ports) == 0
  expect ports.published("1") == :down and ports.parent_penalty("switch") is not none
}

test "a port is in service for its present parent, and a move doesn't restart its time" {
  var ports = ports_up("1", quarter)
  _ = ports.report("1", each(some("switch"), none), :down, at(10s))
  _ = ports.report("1", "other", :down, at(300s))
  _ = ports.advance(at(610s))
  expect in_service(ports) == 0 and in_service(ports, "other") == 1
  report(edit ports, "1", :down, 610s + 1us)
  expect in_service(ports) == 0 and in_service(ports, "other") == 0
}

test "a port that's forgotten is out of service, and is new if it comes back" {
  var ports = ports_up("1 2", quarter)
  report(edit ports, "1", each(State.all), 10s)
  ports.forget("1")
  expect in_service(ports) == 1
  report(edit ports, "1", :down, 11s)
  expect in_service(ports) == 1
}

test "a quorum is a share of the ports, rounded up, and no less than the policy's" {
  (port_count, expected) = each((0, 3), (8, 3), (48, 12), (49, 13), (2000, 500))
  expect quorum(ports_up(numbered(1, port_count), quarter)) == expected
  expect quorum(ports_up(numbered(1, port_count))) == 3
}

test "eleven ports of 48 pay for themselves, and a twelfth makes it the switch's fault" {
  held = Penalty { points: 4000.0, offenses: 1, is_holding: true }
  var ports = ports_up(numbered(1, 48), quarter)
  outages(edit ports, numbered(1, 11), 2, 10s)
  expect switch_penalty(ports) == nothing and each_has(ports, numbered(1, 11), held)
  outages(edit ports, "12", 2, 10s)
  expect switch_penalty(ports) == held and each_has(ports, numbered(1, 48), nothing)
  for port in 1..=11 { expect ports.published("{port}") == :up }
  expect is_near(ports.status("12")?.release_at, 154.9s)
}

test "when a hold begins on a recovery, the ports before the quorum are already published" {
  (share, published) = each((25, 499), (0, 2))
  var ports = Ports.new(Policy { share })
  for step, state in [State.down, :up, :down, :up] {
    report(edit ports, numbered(1, 2000), state, step * 10s)
  }

  for port in 1..=2000 {
    expect (ports.published("{port}") == :up) == (port <= published)
  }
}

test "ports that never came up don't raise the quorum" {
  var ports = ports_up(numbered(1, 6), quarter)
  report(edit ports, numbered(7, 48), :down, 0s)
  expect in_service(ports) == 6 and quorum(ports) == 3
  report(edit ports, "1 2 3", :down, 10s)
  expect switch_penalty(ports).points == 1000.0 and each_has(ports, numbered(1, 48), nothing)
}

test "ports that stay down raise the quorum until the last instant of idle_after" {
  (late, count, shared, own) = each((0us, 48, 1.0, 1000.0), (1us, 8, 1001.0, 0.0))
  var ports = ports_up(numbered(1, 48), quarter)
  for elapsed in [10s, 300s] { report(edit ports, numbered(9, 48), :down, elapsed) }
  report(edit ports, "1 2 3", :down, 610s + late)
  expect in_service(ports) == count and switch_penalty(ports).points.is_near(shared, 0.05)
  expect each_has(ports, "1 2 3", unheld(own))
}

test "a change counts its own port in the quorum, if it moves it or brings it into service" {
  var ports = ports_up("1 2", Policy { quorum: 2, share: 100 })
  report(edit ports, "1 2", :down, 0s)
  _ = ports.report("3", each(some("switch"), some("other"), none), :down, at(0s))

  // With port 3 there are three in service, so its recovery and one more aren't enough.
  report(edit ports, "1 3", :up, 0s)
  expect quorum(ports) == 3 and switch_penalty(ports).points == 1000.0
  report(edit ports, "2", :up, 0s)
  expect switch_penalty(ports).points == 2000.0 and each_has(ports, "1 2 3", nothing)
}

test "ports that go out of service lower the quorum, and only the next change begins a wave" {
  var ports = ports_up(numbered(1, 48), quarter)
  report(edit ports, numbered(9, 48), :down, 10s)
  report(edit ports, numbered(1, 5), :down, 610s)
  expect ports.advance(at(610s + 1us)).changes == [] and quorum(ports) == 3
  report(edit ports, numbered(1, 5), :down, 610s + 1us)
  expect switch_penalty(ports).points.is_near(1.0, 0.05)
  for port in 1..=5 {
    expect port_penalty(ports, "{port}").points.round() == 1000.0
  }

  report(edit ports, "6", :down, 611s)
  expect switch_penalty(ports).points.is_near(1001.0, 0.05)
  expect each_has(ports, numbered(1, 6), nothing)
}

test "a port that begins a wave after the quorum drops still has its earlier change counted" {
  var ports = ports_up("1 2 3", Policy { quorum: 2, share: 100 })
  outages(edit ports, "1 2", 1, 10s)
  ports.forget("3")

  // Port 1's second outage is matched with port 2's first, and then the reverse.
  outages(edit ports, "1", 1, 10s)
  expect switch_penalty(ports).points == 2000.0 and each_has(ports, "1", unheld(2000.0))
  outages(edit ports, "2", 1, 10s)
  expect switch_penalty(ports).points == 4000.0 and each_has(ports, "1 2", nothing)
}

test "raising a quorum closes no wave and ends no hold" {
  var ports = ports_up(numbered(1, 48), quarter)
  outages(edit ports, numbered(1, 12), 2, 10s)
  before = ports.status("12")
  ports.set_quorum("switch", 100)
  expect ports.status("12") == before and ports.next_release() == before?.release_at
  outages(edit ports, "13", 1, 11s)
  expect each_has(ports, "13", nothing) and is_near(ports.status("13")?.release_at, 154.9s)
}

test "lowering a quorum charges nobody, and the next wave refunds every port that's counting" {
  var ports = ports_up(numbered(1, 48), quarter)
  report(edit ports, numbered(1, 5), :down, 10s)
  ports.set_quorum("switch", 2)
  expect switch_penalty(ports).points == 0.0 and each_has(ports, numbered(1, 5), unheld(1000.0))
  report(edit ports, "6", :down, 11s)
  expect switch_penalty(ports).points == 1000.0 and each_has(ports, numbered(1, 6), nothing)
  expect ports.clear_quorum("switch")
  expect ports.parent_quorum("switch") == ParentQuorum { in_service: 48, quorum: 12, is_own: false }
  expect not ports.clear_quorum("switch")
}

test "one change begins one wave, however many the ports that are counting could make" {
  var ports = ports_up(numbered(1, 48), quarter)
  outages(edit ports, numbered(1, 5), 3, 10s)
  ports.set_quorum("switch", 2)
  report(edit ports, "6", :down, 10s)
  expect switch_penalty(ports).points == 1000.0
  for port in 1..=5 { expect port_penalty(ports, "{port}").points == 5000.0 }
}

test "a switch's own quorum can come before its ports, and outlasts them" {
  own = ParentQuorum { in_service: 0, quorum: 2, is_own: true }
  var ports = Ports.new(quarter)
  ports.set_quorum("switch", 2)
  expect ports.parent_quorum("switch") == own and ports.parent_penalty("switch") is none
  report(edit ports, "1 2", :up, 0s)
  report(edit ports, "1 2", :down, 10s)
  expect switch_penalty(ports).points == 1000.0 and each_has(ports, "1 2", nothing)
  for port in 1..=2 { ports.forget("{port}") }
  expect ports.set_quorum("switch", each(1, 0, Int.min_value())) fails :quorum
  expect ports.parent_quorum("switch") == own and ports.parent_penalty("switch") is none
}

test "a switch's own quorum can be replaced, and is no other switch's" {
  var ports = ports_up(numbered(1, 48), quarter)
  for own in [2, Int.max_value()] { ports.set_quorum("switch", own) }
  report(edit ports, numbered(1, 48), :down, 10s)
  expect switch_penalty(ports).points == 0.0 and each_has(ports, numbered(1, 48), unheld(1000.0))
  expect ports.parent_quorum("other") == ParentQuorum { in_service: 0, quorum: 3, is_own: false }
}

test "switches that come and go leave nothing behind" {
  var ports = ports_up("1", Policy { idle_after: 1000h }), sizes = List<Int>()
  for round in 1000..1200 {
    name = "switch {round}"
    ports.set_quorum(name, 2)
    for state in [State.up, :down] { _ = ports.report("{round}", name, state, at(round * 1s)) }
    ports.forget("{round}")
    ports.clear_quorum(name)
    sizes.push(sim.bytes_allocated(() => _ = copy ports))
  }

  expect sizes.last() == sizes.first()
}
