// Reports that arrive after later ones, as from a slow poll.

import damper { Update }
import ./helpers {
  at, bad_spell, down, is_near, port_penalty, ports_up, report, switch_penalty, up,
}

test "a recovery that's older than the fall is ignored, and a newer one is published" {
  var ports = ports_up("1 2 3 4")
  expect report(edit ports, "1", :down, 10s) == [down("1")]
  expect ports.report("1", "switch", :up, at(9s)) == Update { changes: [], next_release: none }
  expect ports.status("1")?.reported == :down and port_penalty(ports, "1").points == 1000.0
  expect report(edit ports, "1", :up, 20s) == [up("1")]
  expect port_penalty(ports, "1").points.is_near(1890.9, 0.05)
}

test "a recovery is stale if it's older than any repeat of the fall, but not if it ties" {
  var ports = ports_up("1 2 3 4")
  expect report(edit ports, "1", :down, 10s) == [down("1")]
  for elapsed in [20s, 12s] { expect report(edit ports, "1", :down, elapsed) == [] }
  for elapsed in [15s, 20s - 1us] { expect report(edit ports, "1", :up, elapsed) == [] }
  expect report(edit ports, "1", :up, 20s) == [up("1")]
  expect port_penalty(ports, "1").points.is_near(1890.9, 0.05)
}

test "a first report of down makes older recoveries stale, until the port is forgotten" {
  var ports = ports_up("1 2 3 4")
  expect report(edit ports, "new", :down, 10s) == [down("new")]
  expect report(edit ports, "new", :up, 9s) == []
  expect ports.published("new") == :down and port_penalty(ports, "new").points == 0.0
  ports.forget("new")
  expect report(edit ports, "new", :up, 9s) == [up("new")]
}

test "times are compared as they were given, and only the port's own count" {
  var ports = ports_up("1 2 3 4")
  if each(true, false) { _ = ports.advance(at(1h)) } else { report(edit ports, "2", :down, 1h) }
  expect report(edit ports, "1", :down, 600s) == [down("1")]
  expect report(edit ports, "1", :up, 599s) == []
  expect report(edit ports, "1", :up, 610s) == [up("1")]
  expect port_penalty(ports, "1").points == 2000.0
}

test "a late fall is published, and the times before it no longer count" {
  var ports = ports_up("1 2 3 4")
  expect report(edit ports, "1", :down, 10s) == [down("1")]
  expect report(edit ports, "1", :up, 12s) == [up("1")]
  expect report(edit ports, "1", :down, 8s) == [down("1")]
  expect report(edit ports, "1", :up, 9s) == []
  expect ports.status("1")?.reported == :up
  expect port_penalty(ports, "1").points.is_near(3977.2, 0.05)
  expect is_near(ports.next_release(), 156.4s)
}

test "stale reports move no port, and make no wave" {
  var ports = ports_up("1 2 3 4")
  report(edit ports, "1 2 3", :down, 10s)
  parent = each(some("other"), some("switch"), none)
  for name in "1 2 3".words() { expect ports.report(name, parent, :up, at(9s)).changes == [] }
  expect switch_penalty(ports).points == 1000.0 and ports.parent_penalty("other") is none
  for name in "1 2 3 4".words() { expect port_penalty(ports, name).points == 0.0 }
  expect ports.parent_quorum("switch").in_service == 4
}

test "after a fall in the far future, a port's recoveries are stale until then" {
  var ports = ports_up("1 2 3 4")
  report(edit ports, "1", :down, 24h)
  for elapsed in [10s, 1h, 24h - 1us] { expect report(edit ports, "1", :up, elapsed) == [] }
  expect ports.next_release() is none
  expect report(edit ports, "1", :up, 24h) == [up("1")]
}

test "a late backlog is charged as if it had all just happened" {
  (latest, is_holding) = each((0s, false), (3h, true))
  var ports = ports_up("1 2 3 4")
  _ = ports.advance(at(latest))
  for start in [1h, 2h] {
    report(edit ports, "1", :down, start)
    report(edit ports, "1", :up, start + 10s)
  }

  expect port_penalty(ports, "1").is_holding == is_holding
}

test "a stale report still gives the next release, and a late fall calls that release off" {
  var ports = ports_up("1 2 3 4")
  bad_spell(edit ports, "1")
  report(edit ports, "2", :down, 50s)
  stale = ports.report("2", "switch", :up, at(9s))
  expect stale.changes == [] and is_near(stale.next_release, 170.6s)
  expect ports.report("1", "switch", :down, at(35s)) == Update { changes: [], next_release: none }
  expect ports.advance(at(600s)).changes == []
}

test "neither a late move nor a pardon changes which reports are stale" {
  var ports = ports_up("1 2 3 4")
  report(edit ports, "1", :down, 10s)
  _ = ports.report("1", "other", :down, at(5s))
  _ = ports.pardon("other", at(11s))
  expect ports.report("1", "other", :up, at(9s)).changes == []
  expect ports.status("1")?.reported == :down
  expect ports.report("1", "other", :up, at(12s)).changes == [up("1")]
  expect port_penalty(ports, "1").points.is_near(1977.2, 0.05)
}
