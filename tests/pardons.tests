// Switches that are repaired, and then pardoned.

import damper { Change, ParentQuorum, Penalty, Policy, State }
import ./helpers {
  Ports, at, bad_spell, down, each_has, flap, is_near, nothing, port_penalty, ports_up, report,
  switch_penalty, up,
}

const on_a: Str = "A/1 A/2 A/3 A/4"
const on_b: Str = "B/1 B/2 B/3 B/4"

// Ports that are released together may come in any order.
fn are_recoveries(changes: [Change<Text>], names: Str) -> Bool {
  changes.sorted_by(change => change.key[..]) == names.words().map(up)
}

fn is_first_hold(penalty: Penalty, points: F64) -> Bool {
  penalty.points.is_near(points, 0.05) and penalty.offenses == 1 and penalty.is_holding
}

test "a pardon clears a switch and releases its ports, and a second publishes nothing" {
  var ports = ports_up(on_a)
  bad_spell(edit ports, on_a)
  expect is_first_hold(switch_penalty(ports, "A"), 3391.7) and is_near(ports.next_release(), 170.6s)
  update = ports.pardon("A", at(50s))
  expect are_recoveries(update.changes, on_a) and update.next_release is none
  expect switch_penalty(ports, "A") == nothing and each_has(ports, on_a, nothing)
  expect ports.pardon("A", at(50s)).changes == []
}

test "a pardoned switch's next hold is a first offense" {
  var ports = ports_up(on_a)
  bad_spell(edit ports, on_a)
  _ = ports.pardon("A", at(50s))
  bad_spell(edit ports, on_a, start: 50s)
  expect is_first_hold(switch_penalty(ports, "A"), 3391.7) and is_near(ports.next_release(), 220.6s)
}

test "a pardon clears the offenses of a switch whose hold has ended" {
  var ports = ports_up(on_a, Policy { half_life: 1ms, limit: 900 })
  bad_spell(edit ports, on_a)
  _ = ports.advance(at(30m))
  expect switch_penalty(ports, "A") == Penalty { ..nothing, offenses: 4 }
  expect ports.pardon("A", at(30m)).changes == [] and switch_penalty(ports, "A") == nothing
}

test "a port that's down stays down, and pays for its own recovery" {
  var ports = ports_up(on_a)
  for step, state in [State.down, :up, :down] { report(edit ports, on_a, state, (step + 1) * 10s) }
  report(edit ports, "A/1 A/2 A/3", :up, 40s)
  expect are_recoveries(ports.pardon("A", at(50s)).changes, "A/1 A/2 A/3")
  expect ports.report("A/4", "A", :up, at(60s)).changes == [up("A/4")]
  expect port_penalty(ports, "A/4").points == 1000.0
}

test "a pardon leaves another switch's hold alone" {
  var ports = ports_up("{on_a} {on_b}")
  bad_spell(edit ports, "{on_a} {on_b}")
  update = ports.pardon("A", at(50s))
  expect are_recoveries(update.changes, on_a) and is_near(update.next_release, 170.6s)
  expect is_first_hold(switch_penalty(ports, "B"), 3021.7)
}

test "a late pardon also has the other switch's releases" {
  var ports = ports_up("{on_a} {on_b}")
  bad_spell(edit ports, "{on_a} {on_b}")
  update = ports.pardon("A", at(200s))
  expect are_recoveries(update.changes, "{on_a} {on_b}")
  expect update.next_release is none
}

test "releases that were already due come before the pardoned switch's" {
  var ports = ports_up("{on_a} {on_b}")
  bad_spell(edit ports, on_b)
  bad_spell(edit ports, on_a, start: 40s)
  changes = ports.pardon("A", at(180s)).changes
  expect are_recoveries(changes[..4], on_b) and are_recoveries(changes[4..], on_a)
}

test "a port keeps its own points" {
  var ports = ports_up(on_a)
  for state in [State.down, :up] { report(edit ports, "A/1", state, 5s) }
  bad_spell(edit ports, on_a)
  expect are_recoveries(ports.pardon("A", at(50s)).changes, on_a)
  expect port_penalty(ports, "A/1").points.is_near(1189.2, 0.05)
}

test "a port that's in a hold of its own stays withheld until it cools" {
  var ports = ports_up(on_a)
  flap(edit ports, "A/1", 5s)
  bad_spell(edit ports, on_a)
  expect is_near(ports.status("A/1")?.release_at, 170.6s)
  update = ports.pardon("A", at(50s))
  expect are_recoveries(update.changes, "A/2 A/3 A/4") and is_near(update.next_release, 149.9s)
  expect is_first_hold(port_penalty(ports, "A/1"), 2378.4)
  expect ports.advance(at(150s)).changes == [up("A/1")]
}

test "a pardon releases no port that recovered too late for a wave, but forgetting one does" {
  var ports = ports_up(on_a)
  for fall in [10s, 30s, 50s, 70s] {
    report(edit ports, on_a, :down, fall)
    for index, name in on_a.words().list() {
      report(edit ports, name, :up, fall + (index + 1) * 3s)
    }
  }

  pardoned = ports.pardon("A", at(90s))
  expect pardoned.changes == [] and is_near(pardoned.next_release, 190.8s)
  ports.forget("A/1")
  update = ports.report("A/1", "A", :up, at(90s))
  expect update.changes == [up("A/1")] and is_near(update.next_release, 193.8s)
  expect each_has(ports, "A/1", nothing)
}

test "a rack's pardon brings back its switches, and each switch's brings back its ports" {
  var ports = Ports.new()
  for step, state in [State.up, :down, :up, :down, :up] {
    for name in "A B C".words() { _ = ports.report(name, "rack", state, at(step * 10s)) }
    report(edit ports, "{on_a} {on_b}", state, step * 10s)
  }

  expect are_recoveries(ports.pardon("rack", at(50s)).changes, "A B C")
  expect are_recoveries(ports.pardon("A", at(50s)).changes, on_a)
  expect are_recoveries(ports.pardon("B", at(50s)).changes, on_b)
}

test "a wave that's open stays open" {
  var ports = ports_up(on_a)
  report(edit ports, "A/1 A/2 A/3", :down, 10s)
  _ = ports.pardon("A", at(11s))
  expect ports.report("A/4", "A", :down, at(11.5s)).changes == [down("A/4")]
  expect switch_penalty(ports, "A") == nothing and each_has(ports, on_a, nothing)
}

test "changes that count toward a wave go on counting" {
  var ports = ports_up(on_a)

  // The switch may have the points of an earlier outage to pardon.
  if each(false, true) {
    for state in [State.down, :up] { report(edit ports, on_a, state, 1s) }
  }

  report(edit ports, "A/1 A/2", :down, 10s)
  _ = ports.pardon("A", at(11s))
  report(edit ports, "A/3", :down, 11.5s)
  expect switch_penalty(ports, "A").points == 1000.0 and each_has(ports, on_a, nothing)
}

test "a switch with no ports has no penalty to show, and keeps its own quorum" {
  var ports = Ports.new()
  ports.set_quorum("A", 2)
  update = ports.pardon("A", at(0s))
  expect update.changes == [] and update.next_release is none and ports.parent_penalty("A") is none
  expect ports.parent_quorum("A") == ParentQuorum { in_service: 0, quorum: 2, is_own: true }
}

test "a switch keeps its ports, its own quorum, and its points as a key" {
  var ports = ports_up(on_a)
  ports.set_quorum("A", 2)
  for state in [State.up, :down, :up, :down, :up] { _ = ports.report("A", "rack", state, at(0s)) }
  bad_spell(edit ports, on_a)
  as_key = ports.status("A")
  expect are_recoveries(ports.pardon("A", at(40s)).changes, on_a) and ports.status("A") == as_key
  expect ports.parent_quorum("A") == ParentQuorum { in_service: 4, quorum: 2, is_own: true }
}

test "a pardon at an earlier time counts as one at the latest" {
  var ports = ports_up("{on_a} {on_b}")
  bad_spell(edit ports, "{on_a} {on_b}")
  early = each(at(0s), MonotonicTime.distant_past())
  expect are_recoveries(ports.pardon("A", early).changes, on_a)
  expect switch_penalty(ports, "A") == nothing and is_first_hold(switch_penalty(ports, "B"), 3391.7)
}

test "with nothing to pardon, even releases that tie come as they would after an advance" {
  var pardoned = ports_up("{on_a} {on_b}")
  bad_spell(edit pardoned, "A/1 B/1")
  var advanced = copy pardoned
  time = at(each(50s, 200s))
  expect pardoned.pardon(each("A", "B", "unknown"), time) == advanced.advance(time)
  expect pardoned.advance(at(1h)) == advanced.advance(at(1h))
}
