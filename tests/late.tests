// Reports that arrive after later ones, as from a slow poll.

import damper { Change, Damper, Policy, State, Update }
import ./helpers { at, down, up }

type Ports = Damper<Text, Text>

fn report(edit ports: Ports, name: Text, state: State, elapsed: Duration) -> List<Change<Text>> {
  ports.report(name, "switch", state, at(elapsed)).changes
}

fn four_ports() -> Ports {
  var ports = Ports.new()
  for name in "1 2 3 4".words() { _ = report(edit ports, name, :up, 0s) }
  ports
}

fn points(ports: Ports, name: Text) -> F64 {
  ports.status(name)?.penalty.points else panic("port {name} was reported")
}

test "a recovery that's older than the fall is ignored, and a newer one is published" {
  var ports = four_ports()
  expect report(edit ports, "1", :down, 10s) == [down("1")]
  expect ports.report("1", "switch", :up, at(9s)) == Update { changes: [], next_release: none }
  expect ports.status("1")?.reported == :down and points(ports, "1") == 1000.0
  expect report(edit ports, "1", :up, 20s) == [up("1")]
  expect points(ports, "1").is_near(1890.9, 0.05)
}

test "a recovery is stale if it's older than any repeat of the fall, but not if it ties" {
  var ports = four_ports()
  expect report(edit ports, "1", :down, 10s) == [down("1")]
  for elapsed in [20s, 12s] { expect report(edit ports, "1", :down, elapsed) == [] }
  for elapsed in [15s, 20s - 1us] { expect report(edit ports, "1", :up, elapsed) == [] }
  expect report(edit ports, "1", :up, 20s) == [up("1")]
  expect points(ports, "1").is_near(1890.9, 0.05)
}

test "a first report of down makes older recoveries stale, until the port is forgotten" {
  var ports = four_ports()
  expect report(edit ports, "new", :down, 10s) == [down("new")]
  expect report(edit ports, "new", :up, 9s) == []
  expect ports.published("new") == :down and points(ports, "new") == 0.0
  ports.forget("new")
  expect report(edit ports, "new", :up, 9s) == [up("new")]
}

test "times are compared as they were given, and only the port's own count" {
  var ports = four_ports()
  if each(true, false) { _ = ports.advance(at(1h)) } else { _ = report(edit ports, "2", :down, 1h) }
  expect report(edit ports, "1", :down, 600s) == [down("1")]
  expect report(edit ports, "1", :up, 599s) == []
  expect report(edit ports, "1", :up, 610s) == [up("1")]
  expect points(ports, "1") == 2000.0
}

test "a late fall is published, and the times before it no longer count" {
  var ports = four_ports()
  expect report(edit ports, "1", :down, 10s) == [down("1")]
  expect report(edit ports, "1", :up, 12s) == [up("1")]
  expect report(edit ports, "1", :down, 8s) == [down("1")]
  expect report(edit ports, "1", :up, 9s) == []
  expect ports.status("1")?.reported == :up and points(ports, "1").is_near(3977.2, 0.05)
  expect ports.next_release() is some(time) and at(156.35s) <= time <= at(156.45s)
}

test "stale reports move no port, and make no wave" {
  var ports = four_ports()
  for name in "1 2 3".words() { _ = report(edit ports, name, :down, 10s) }
  parent = each(some("other"), some("switch"), none)
  for name in "1 2 3".words() { expect ports.report(name, parent, :up, at(9s)).changes == [] }
  expect ports.parent_penalty("switch")?.points == 1000.0 and ports.parent_penalty("other") is none
  for name in "1 2 3 4".words() { expect points(ports, name) == 0.0 }
  expect ports.parent_quorum("switch").in_service == 4
}

test "after a fall in the far future, a port's recoveries are stale until then" {
  var ports = four_ports()
  _ = report(edit ports, "1", :down, 24h)
  for elapsed in [10s, 1h, 24h - 1us] { expect report(edit ports, "1", :up, elapsed) == [] }
  expect ports.next_release() is none
  expect report(edit ports, "1", :up, 24h) == [up("1")]
}

test "a late backlog is charged as if it had all just happened" {
  (latest, is_holding) = each((0s, false), (3h, true))
  var ports = four_ports()
  _ = ports.advance(at(latest))
  for start in [1h, 2h] {
    _ = report(edit ports, "1", :down, start)
    _ = report(edit ports, "1", :up, start + 10s)
  }

  expect ports.status("1")?.penalty.is_holding == is_holding
}
