// Ports on a switch, as a user of the package sees them.

import damper { Change, Penalty, Policy, State }
import ./helpers {
  Ports, at, bad_spell, down, each_has, flap, is_near, nothing, port_penalty, ports_up, report,
  switch_penalty, up,
}

// A flap makes 4000 points, which then cool in 2m.
const policy = Policy { release_level: 1000 }

test "one reboot of a switch delays none of its ports" {
  var ports = Ports.new(policy)
  for state in [State.up, :down, :up] {
    expect report(edit ports, "a b c d e f g h i j", state, 0s).size == 10
  }
}

test "a blamed switch withholds any port's recovery, but no fall and no port that stayed up" {
  var ports = ports_up("steady late a b c", policy)
  flap(edit ports, "a b c", 0s)
  expect report(edit ports, "late", :down, 10s) == [down("late")]
  expect report(edit ports, "late", :up, 20s) == []
  expect ports.published("steady") == :up and ports.next_release() == at(2m)
  expect Set.of(ports.advance(at(2m)).changes) == Set.of(["a", "b", "c", "late"].map(up))
}

test "recoveries that came before a wave was known stay published" {
  var ports = Ports.new(policy)
  for state in [State.down, :up, :down] { report(edit ports, "a b c d", state, 0s) }
  expect report(edit ports, "a b c d", :up, 0s) == [up("a"), up("b")]
}

test "a port that flaps by itself doesn't delay its siblings" {
  var ports = ports_up("a", policy)
  for _ in 0..20 { flap(edit ports, "a", 0s) }
  for state in [State.up, :down, :up] { expect report(edit ports, "b", state, 0s).size == 1 }
}

test "ports of different switches aren't siblings" {
  var ports = Ports.new(policy)
  for state in [State.down, :up, :down, :up] {
    report(edit ports, "a b", state, 0s)
    _ = ports.report("c", "other", state, at(0s))
  }

  report(edit ports, "d", :down, 10s)
  expect report(edit ports, "d", :up, 10s) == [up("d")]
}

test "a refund releases a port that only the refunded charge was holding" {
  var ports = Ports.new(policy)
  report(edit ports, "a b c", :down, 0s)
  for state in [State.up, :down] { report(edit ports, "a", state, 0s) }
  expect report(edit ports, "a b", :up, 5s) == [up("b")]
  expect report(edit ports, "c", :up, 6s) == [up("a"), up("c")]
}

test "a quiet port is released after max_hold while its siblings go on flapping" {
  var ports = ports_up("quiet a b c", policy)
  flap(edit ports, "quiet a b c", 0s)
  for minute in 1..10 { flap(edit ports, "a b c", minute * 1m) }
  expect ports.published("quiet") == :down and ports.next_release() == at(10m)
  expect ports.advance(at(10m)).changes == [up("quiet")]
}

test "a port that moves leaves its switch's hold behind, and keeps its own" {
  var ports = ports_up("a b c", policy)
  flap(edit ports, "a b c", 0s)
  report(edit ports, "bad", :up, 10s)
  flap(edit ports, "bad", 10s)
  parent: Text? = each(some("other"), none)
  expect ports.report("a", parent, :up, at(20s)).changes == [up("a")]
  expect ports.report("bad", parent, :up, at(20s)).changes == []
}

test "a quorum of two blames the switch of a pair" {
  var ports = ports_up("a b", Policy { ..policy, quorum: 2 })
  flap(edit ports, "a b", 0s)
  expect ports.report("a", none, :up, at(0s)).changes == [up("a")]
}

test "the switch pays once for each wave, and none of its ports pays, not even the first" {
  var ports = ports_up("a b c d e", policy)
  flap(edit ports, "a b c d e", 0s)
  expect switch_penalty(ports) == Penalty { points: 4000.0, offenses: 1, is_holding: true }
  expect each_has(ports, "a b c d e", nothing)
}

test "an outage that's reported port by port is still two waves" {
  var ports = Ports.new(policy)
  for name in "a b c d e f g".words() {
    for state in [State.up, :down, :up] { report(edit ports, name, state, 0s) }
  }

  expect switch_penalty(ports).points == 2000.0
  expect "a b c d e f g".words().all(name => port_penalty(ports, name).points == 0.0)
}

test "a refund takes back an offense too, and leaves a port's own flaps with it" {
  var ports = ports_up("a b c", policy)
  for state in [State.down, :up, :down] { report(edit ports, "a", state, 0s) }
  expect port_penalty(ports, "a") == Penalty { points: 3000.0, offenses: 1, is_holding: true }
  report(edit ports, "b c", :down, 0s)
  expect port_penalty(ports, "a") == Penalty { points: 2000.0, offenses: 0, is_holding: false }
}

test "a switch is forgotten with its last port" {
  var ports = ports_up("a b c", policy)
  flap(edit ports, "a b c", 0s)
  for name in "a b".words() { ports.forget(name) }
  expect ports.next_release() == at(2m)
  ports.forget("c")
  expect ports.parent_penalty("switch") is none and ports.next_release() is none
}

test "a port that moves away and back can't join a wave again" {
  var ports = ports_up("a b c d", policy)

  // Three ports fail over together, which is a wave of falls here and one of recoveries there.
  report(edit ports, "a b c", :down, 0s)
  for name in "a b c".words() { _ = ports.report(name, "backup", :up, at(0s)) }

  // One of them goes on bouncing between the two switches for a minute.
  var changes = List<Change<Text>>()
  for second in 1..=60 {
    changes += report(edit ports, "a", :down, second * 1s)
    changes += ports.report("a", "backup", :up, at(second * 1s)).changes
  }

  expect changes == [down("a"), up("a"), down("a")]
}

test "two outages that are reported port by port cost the switch the same, whatever its size" {
  var ports = Ports.new(policy)
  names = List.filled_by(each(5, 48, 1000), port => "eth{port}")
  for name in names {
    report(edit ports, name, :up, 0s)
    flap(edit ports, name, 0s)
  }

  expect switch_penalty(ports).points == 4000.0
  expect ports.next_release() == at(2m)
}

test "a slow reboot in which each port bounces as it comes up is four waves" {
  var ports = Ports.new(Policy { ..policy, half_life: 1000h })
  names = List.filled_by(48, port => "eth{port}")
  for state in [State.up, :down] { report(edit ports, names.join(" "), state, 0s) }
  for port, name in names {
    for state in [State.up, :down, :up] { report(edit ports, name, state, 1m + port * 100ms) }
  }

  expect switch_penalty(ports).points.round() == 4000.0
}

test "ports that are reported with no parent leave their switch's hold, and the last erases it" {
  var ports = ports_up("a b c d")
  bad_spell(edit ports, "a b c d")
  for name in "a b c d".words() {
    expect ports.published(name) == :down and switch_penalty(ports).is_holding
    expect ports.report(name, none, :up, at(41s)).changes == [up(name)]
  }

  expect report(edit ports, "a b c d", :up, 42s) == []
  expect switch_penalty(ports) == nothing
}

test "a port that's new to a blamed switch is published at once, and leaves the hold as it was" {
  var ports = ports_up("1 2 3 4")
  bad_spell(edit ports, "1 2 3 4")
  expect report(edit ports, "5", :up, 50s) == [up("5")] and each_has(ports, "5", nothing)
  expect switch_penalty(ports).is_holding and switch_penalty(ports).points.is_near(3021.7, 0.05)
  expect is_near(ports.next_release(), 170.6s)
}

test "a switch that offends again is held for longer, unless it has been forgiven first" {
  (start, offenses, release) = each((3600s, 2, 3908.4s), (3800s, 1, 3970.6s))
  var ports = ports_up("1 2 3 4")
  bad_spell(edit ports, "1 2 3 4")
  bad_spell(edit ports, "1 2 3 4", start)
  expect switch_penalty(ports).offenses == offenses and is_near(ports.next_release(), release)
}

test "a fall that begins a switch's hold keeps back a port whose release was overdue" {
  var ports = ports_up("1 2 3 4")
  flap(edit ports, "1", 10s)
  expect is_near(ports.status("1")?.release_at, 154.9s)
  report(edit ports, "2 3 4", :down, 140s)
  report(edit ports, "2 3 4", :up, 145s)
  report(edit ports, "2 3", :down, 154s)
  expect not switch_penalty(ports).is_holding
  expect (copy ports).advance(at(155s)).changes == [up("1")]

  expect report(edit ports, "4", :down, 155s) == [down("4")] and switch_penalty(ports).is_holding
  expect is_near(ports.status("1")?.release_at, 266.9s)
}
