// Switches of different sizes, and the quorums that they get.

import damper { Damper, Policy, State }
import ./helpers { at }

type Ports = Damper<Int, Text>

// The ports are numbered from 1.
fn switch_with(port_count: Int, policy: Policy = Policy {}) -> Ports {
  var ports = Ports.new(policy)
  report(edit ports, 1, port_count, :up, 0s)
  ports
}

fn report(edit ports: Ports, first: Int, last: Int, state: State, elapsed: Duration) {
  for port in first..=last { _ = ports.report(port, "switch", state, at(elapsed)) }
}

fn in_service(ports: Ports, name: Text = "switch") -> Int { ports.parent_quorum(name).in_service }

test "a port is in service once it has been reported up, withheld or not" {
  var ports = switch_with(0)
  report(edit ports, 1, 2, :down, 0s)
  expect in_service(ports) == 0
  for state in [State.up, :down, :up] { report(edit ports, 1, 1, state, 0s) }
  expect ports.published(1) == :down and in_service(ports) == 1
  _ = ports.advance(at(24h))
  expect in_service(ports) == 1
}

test "a port stays in service for idle_after or window, whichever is longer, after its last fall" {
  (idle_after, window, longer) = each((10m, 2s, 10m), (1s, 1h, 1h), (0s, 0s, 0s))
  var ports = switch_with(1, Policy { idle_after, window })
  for state in [State.down, :up] { report(edit ports, 1, 1, state, 5s) }
  report(edit ports, 1, 1, :down, 10s)
  report(edit ports, 1, 1, :down, 10s + longer)
  expect in_service(ports) == 1 and ports.next_release() is none

  // A report under another parent moves the clock as well as `advance` does.
  late = at(10s + longer + 1us)
  if each(true, false) { _ = ports.advance(late) } else { _ = ports.report(9, "other", :up, late) }
  expect in_service(ports) == 0
  expect ports.published(1) == :down and ports.parent_penalty("switch") is not none
}

test "a port is in service for its present parent, and a move doesn't restart its time" {
  var ports = switch_with(1)
  _ = ports.report(1, each(some("switch"), none), :down, at(10s))
  _ = ports.report(1, "other", :down, at(300s))
  _ = ports.advance(at(610s))
  expect in_service(ports) == 0 and in_service(ports, "other") == 1
  report(edit ports, 1, 1, :down, 610s + 1us)
  expect in_service(ports) == 0 and in_service(ports, "other") == 0
}

test "a port that's forgotten is out of service, and is new if it comes back" {
  var ports = switch_with(2)
  report(edit ports, 1, 1, each(State.all), 10s)
  ports.forget(1)
  expect in_service(ports) == 1
  report(edit ports, 1, 1, :down, 11s)
  expect in_service(ports) == 1
}
