// Holds that outlast max_hold, on a switch with the ports a, b, c and d.

import damper { Change, Damper, Penalty, Policy, State, Update }
import ./helpers { at, down, up }

type Ports = Damper<Text, Text>

// 4000 points take 1200s to cool, which is four times max_hold.
const slow = Policy { half_life: 600s, max_hold: 300s, release_level: 1000 }

// Reports each of the ports that `names` lists, and returns all that's published.
fn report(edit ports: Ports, names: Str, state: State, elapsed: Duration) -> List<Change<Text>> {
  names.words().list().flat_map(name => ports.report(name, "switch", state, at(elapsed)).changes)
}

fn all_up(policy: Policy) -> Ports {
  var ports = Ports.new(policy)
  _ = report(edit ports, "a b c d", :up, 0s)
  ports
}

// These ports have two outages together at 0s, and max_hold releases them at 300s.
fn released_while_hot(names: Str) -> Ports {
  var ports = all_up(slow)
  for state in [State.down, :up, :down, :up] { _ = report(edit ports, names, state, 0s) }
  expect of_switch(ports).points + of_port(ports, "a").points == 4000.0
  expect Set.of(ports.advance(at(300s)).changes) == Set.of(names.words().map(up))
  ports
}

fn of_switch(ports: Ports) -> Penalty { ports.parent_penalty("switch") else panic("it has ports") }

fn of_port(ports: Ports, name: Text) -> Penalty {
  ports.status(name)?.penalty else panic("it's known")
}

test "a switch that's over the limit withholds a recovery after max_hold has released others" {
  var ports = released_while_hot("a b c")
  expect report(edit ports, "d", :down, 360s) == [down("d")]
  expect report(edit ports, "d", :up, 370s) == []
  expect ports.next_release() == at(670s)
  expect of_switch(ports).is_holding and of_switch(ports).points.is_near(2608.7, 0.05)
}

test "a switch that's back under the limit withholds a recovery until it has cooled" {
  var ports = released_while_hot("a b c")
  expect report(edit ports, "d", :down, 1000s) == [down("d")]
  expect report(edit ports, "d", :up, 1010s) == []
  expect ports.next_release() == at(1200s)
  expect of_switch(ports).points.is_near(1245.4, 0.05)
}

test "a switch that has just cooled withholds nothing" {
  var ports = released_while_hot("a b c")
  expect report(edit ports, "d", :down, 1190s) == [down("d")]
  expect report(edit ports, "d", :up, 1200s) == [up("d")]
  expect ports.next_release() is none and not of_switch(ports).is_holding
}

test "a port that's over the limit is withheld though it recovers along with its siblings" {
  var ports = released_while_hot("a")
  expect report(edit ports, "b c a", :down, 310s) == ["b", "c", "a"].map(down)
  expect report(edit ports, "b c a", :up, 320s) == [up("b"), up("c")]
  expect ports.next_release() == at(620s)
  expect of_port(ports, "a").points.is_near(2763.8, 0.05)
}

test "an outage after a release by max_hold lengthens the hold, and isn't a new offense" {
  var ports = released_while_hot("a")
  expect report(edit ports, "a", :down, 600s) == [down("a")]
  expect report(edit ports, "a", :up, 600s) == []
  expect of_port(ports, "a") == Penalty { points: 4000.0, offenses: 1, is_holding: true }
  expect ports.next_release() == at(900s)
  expect ports.advance(at(1800s - 1us)).changes == [up("a")]
  expect of_port(ports, "a").is_holding
  _ = ports.advance(at(1800s))
  expect not of_port(ports, "a").is_holding
}

test "a released port is holding until it has cooled, and forgiveness counts from then" {
  var ports = released_while_hot("a")
  (elapsed, is_holding, offenses) =
    each((1199s, true, 1), (1200s, false, 1), (4799s, false, 1), (4800s, false, 0))
  expect ports.advance(at(elapsed)) == Update { changes: [], next_release: none }
  expect ports.published("a") == :up
  expect of_port(ports, "a").is_holding == is_holding
  expect of_port(ports, "a").offenses == offenses
}

test "with the defaults, a switch's fourth hold outlasts max_hold" {
  var ports = all_up(Policy {})
  for burst in [0s, 1200s, 2400s, 3600s] {
    _ = ports.advance(at(burst))
    for change in 0..20 {
      _ = report(
        edit ports,
        "a b c",
        if change % 2 == 0 { :down } else { :up },
        burst + change * 5s,
      )
    }
  }

  expect ports.next_release() == at(4295s)
  expect Set.of(ports.advance(at(4295s)).changes) == Set.of(["a", "b", "c"].map(up))
  expect report(edit ports, "d", :down, 4310s) == [down("d")]
  expect report(edit ports, "d", :up, 4311s) == []
  expect ports.next_release() == at(4911s)
  expect of_switch(ports).is_holding and of_switch(ports).offenses == 4
  expect of_switch(ports).points.is_near(7932.0, 0.5)
}

test "a hold that's too long for the clock lasts to the end of time" {
  var ports = Ports.new(Policy { half_life: Duration.from_ms(Int.max_value()) })
  start = each(MonotonicTime.distant_past(), at(0s)) - at(0s)
  names = each("a", "a b c")
  for state in [State.up, :down, :up, :down, :up] { _ = report(edit ports, names, state, start) }
  expect ports.next_release() == at(start + 10m)

  end = MonotonicTime.distant_future()
  expect Set.of(ports.advance(end - 1us).changes) == Set.of(names.words().map(up))
  expect (if names == "a" { of_port(ports, "a") } else { of_switch(ports) }).is_holding
  expect report(edit ports, "a", :down, end - 1us - at(0s)) == [down("a")]
  expect report(edit ports, "a", :up, end - 1us - at(0s)) == []
  expect ports.next_release() == end
}

test "a past offender that keeps dropping stays withheld, though a port with no past doesn't" {
  (offenses, recoveries) = each((4, 0), (0, 160))
  var ports = all_up(Policy {}), published = 0
  for spell in 1..=offenses {
    for state in [State.down, :up, :down, :up] { _ = report(edit ports, "a", state, spell * 30m) }
  }

  for drop in 1..=160 {
    _ = report(edit ports, "a", :down, 2h + drop * 9m)
    published += report(edit ports, "a", :up, 2h + drop * 9m + 1s).size
  }

  expect published == recoveries
}
