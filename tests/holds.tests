// Holds on a switch with four ports, and above all those that outlast max_hold.

import damper { Penalty, Policy, State, Update }
import ./helpers {
  Ports, at, down, flap, is_near, port_penalty, ports_up, report, switch_penalty, up,
}

// 4000 points take 1200s to cool, which is four times max_hold.
const slow = Policy { half_life: 600s, max_hold: 300s, release_level: 1000 }

// These ports have two outages together at 0s, and max_hold releases them at 300s.
fn released_while_hot(names: Str) -> Ports {
  var ports = ports_up("a b c d", slow)
  flap(edit ports, names, 0s)
  expect switch_penalty(ports).points + port_penalty(ports, "a").points == 4000.0
  expect Set.of(ports.advance(at(300s)).changes) == Set.of(names.words().map(up))
  ports
}

test "a switch that's over the limit withholds a recovery after max_hold has released others" {
  var ports = released_while_hot("a b c")
  expect report(edit ports, "d", :down, 360s) == [down("d")]
  expect report(edit ports, "d", :up, 370s) == []
  expect ports.next_release() == at(670s)
  expect switch_penalty(ports).is_holding and switch_penalty(ports).points.is_near(2608.7, 0.05)
}

test "a switch that's back under the limit withholds a recovery until it has cooled" {
  var ports = released_while_hot("a b c")
  expect report(edit ports, "d", :down, 1000s) == [down("d")]
  expect report(edit ports, "d", :up, 1010s) == []
  expect ports.next_release() == at(1200s)
  expect switch_penalty(ports).points.is_near(1245.4, 0.05)
}

test "a switch that has just cooled withholds nothing" {
  var ports = released_while_hot("a b c")
  expect report(edit ports, "d", :down, 1190s) == [down("d")]
  expect report(edit ports, "d", :up, 1200s) == [up("d")]
  expect ports.next_release() is none and not switch_penalty(ports).is_holding
}

test "a port that's over the limit is withheld though it recovers along with its siblings" {
  var ports = released_while_hot("a")
  expect report(edit ports, "b c a", :down, 310s) == ["b", "c", "a"].map(down)
  expect report(edit ports, "b c a", :up, 320s) == [up("b"), up("c")]
  expect ports.next_release() == at(620s)
  expect port_penalty(ports, "a").points.is_near(2763.8, 0.05)
}

test "an outage after a release by max_hold lengthens the hold, and isn't a new offense" {
  var ports = released_while_hot("a")
  expect report(edit ports, "a", :down, 600s) == [down("a")]
  expect report(edit ports, "a", :up, 600s) == []
  expect port_penalty(ports, "a") == Penalty { points: 4000.0, offenses: 1, is_holding: true }
  expect ports.next_release() == at(900s)
  expect ports.advance(at(1800s - 1us)).changes == [up("a")]
  expect port_penalty(ports, "a").is_holding
  _ = ports.advance(at(1800s))
  expect not port_penalty(ports, "a").is_holding
}

test "a released port is holding until it has cooled, and forgiveness counts from then" {
  var ports = released_while_hot("a")
  (elapsed, is_holding, offenses) =
    each((1199s, true, 1), (1200s, false, 1), (4799s, false, 1), (4800s, false, 0))
  expect ports.advance(at(elapsed)) == Update { changes: [], next_release: none }
  expect ports.published("a") == :up
  expect port_penalty(ports, "a").is_holding == is_holding
  expect port_penalty(ports, "a").offenses == offenses
}

test "with the defaults, a switch's fourth hold outlasts max_hold" {
  var ports = ports_up("a b c d")
  for burst in [0s, 1200s, 2400s, 3600s] {
    _ = ports.advance(at(burst))
    for change in 0..20 {
      state = if change % 2 == 0 { State.down } else { :up }
      report(edit ports, "a b c", state, burst + change * 5s)
    }
  }

  expect ports.next_release() == at(4295s)
  expect Set.of(ports.advance(at(4295s)).changes) == Set.of(["a", "b", "c"].map(up))
  expect report(edit ports, "d", :down, 4310s) == [down("d")]
  expect report(edit ports, "d", :up, 4311s) == []
  expect ports.next_release() == at(4911s)
  expect switch_penalty(ports).is_holding and switch_penalty(ports).offenses == 4
  expect switch_penalty(ports).points.is_near(7932.0, 0.5)
}

test "a hold that's too long for the clock lasts to the end of time" {
  var ports = Ports.new(Policy { half_life: Duration.from_ms(Int.max_value()) })
  start = each(MonotonicTime.distant_past(), at(0s)) - at(0s)
  names = each("a", "a b c")
  for state in [State.up, :down, :up, :down, :up] { report(edit ports, names, state, start) }
  expect ports.next_release() == at(start + 10m)

  end = MonotonicTime.distant_future()
  expect Set.of(ports.advance(end - 1us).changes) == Set.of(names.words().map(up))
  expect (if names == "a" { port_penalty(ports, "a") } else { switch_penalty(ports) }).is_holding
  expect report(edit ports, "a", :down, end - 1us - at(0s)) == [down("a")]
  expect report(edit ports, "a", :up, end - 1us - at(0s)) == []
  expect ports.next_release() == end
}

test "a past offender that keeps dropping stays withheld, though a port with no past doesn't" {
  (offenses, recoveries) = each((4, 0), (0, 160))
  var ports = ports_up("a b c d"), published = 0
  for spell in 1..=offenses { flap(edit ports, "a", spell * 30m) }

  for drop in 1..=160 {
    report(edit ports, "a", :down, 2h + drop * 9m)
    published += report(edit ports, "a", :up, 2h + drop * 9m + 1s).size
  }

  expect published == recoveries
}

test "a hold is an offense even if the port stays down all through it" {
  var ports = ports_up("1 2 3 4")
  for step, state in [State.down, :up, :down] { report(edit ports, "1", state, (step + 1) * 10s) }
  expect port_penalty(ports, "1").is_holding and port_penalty(ports, "1").offenses == 1
  expect ports.next_release() is none
  expect report(edit ports, "1", :up, 600s) == [up("1")]
  expect report(edit ports, "1", :down, 610s) == [down("1")]
  expect report(edit ports, "1", :up, 620s) == []
  expect port_penalty(ports, "1").offenses == 2 and is_near(ports.next_release(), 841s)
}
