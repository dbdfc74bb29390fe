// Keys that have no parent, as a user of the package sees them.

import damper { Change, Damper, Penalty, Policy, State, Status, Update }
import ./helpers { at, down, up }

type Links = Damper<Text, Text>

// For a new key, the first report is free and the other three make 3000 points, which cool in two
// half-lives. A key that's already up pays for all four.
fn down_up_down_up(edit links: Links, key: Text, elapsed: Duration) {
  for state in [State.down, :up, :down, :up] { _ = links.report(key, none, state, at(elapsed)) }
}

expect Links.new(Policy { half_life: 0s }) fails :half_life

test "a first report is published, and repeats of it are not" {
  var links = Links.new()
  state = each(State.all)
  expect links.report("a", none, state, at(0s)).changes == [Change { key: "a", state }]
  for _ in 0..10 {
    expect links.report("a", none, state, at(0s)) == Update { changes: [], next_release: none }
  }
}

test "one outage is published as it happens" {
  var links = Links.new()
  _ = links.report("a", none, :up, at(0s))
  expect links.report("a", none, :down, at(1s)).changes == [down("a")]
  expect links.report("a", none, :up, at(2s)) == Update { changes: [up("a")], next_release: none }
}

test "the fall that passes the limit is published, and the recovery after it is withheld" {
  var links = Links.new()
  for state in [State.up, :down, :up] { _ = links.report("a", none, state, at(0s)) }
  expect links.report("a", none, :down, at(0s))
    == Update { changes: [down("a")], next_release: none }
  expect links.report("a", none, :up, at(0s)).changes == []
}

test "a withheld key is released at the time that was named, and only once" {
  var links = Links.new()
  down_up_down_up(edit links, "a", 0s)
  expect links.advance(at(2m - 1us)) == Update { changes: [], next_release: at(2m) }
  expect links.advance(at(2m)) == Update { changes: [up("a")], next_release: none }
  expect links.advance(at(2m)).changes == []
}

test "a withheld key that falls again stays down, even if its release was overdue" {
  var links = Links.new()
  down_up_down_up(edit links, "a", 0s)
  expect links.report("a", none, :down, at(each(1s, 5m)))
    == Update { changes: [], next_release: none }
  expect links.advance(at(24h)).changes == []
}

test "a quiet key is released after max_hold, and polling it doesn't delay that" {
  var links = Links.new(Policy { half_life: 24h })
  for _ in 0..100 { down_up_down_up(edit links, "a", 0s) }
  expect links.report("a", none, :up, at(9m)) == Update { changes: [], next_release: at(10m) }
  expect links.report("a", none, :up, at(10m)).changes == [up("a")]
}

test "a report also releases the keys that are due, earliest first" {
  var links = Links.new()
  down_up_down_up(edit links, "worse", 0s)
  down_up_down_up(edit links, "worse", 0s)
  down_up_down_up(edit links, "bad", 1s)
  expect links.report("new", none, :down, at(1h)).changes == [down("new"), up("bad"), up("worse")]
}

test "a late advance releases keys earliest first" {
  var links = Links.new()
  for key in ["worse", "worse", "bad"] { down_up_down_up(edit links, key, 0s) }
  expect links.advance(at(1h)).changes == [up("bad"), up("worse")]
}

test "a time in the past counts as the latest time" {
  var links = Links.new()
  _ = links.advance(at(1h))
  down_up_down_up(edit links, "a", 0s)
  expect links.next_release() == at(1h + 2m)
}

test "a time far in the future ends the holds before it, and stops the clock until then" {
  var links = Links.new(Policy { max_hold: 1m })
  down_up_down_up(edit links, "a", 0s)
  expect links.advance(at(24h)).changes == [up("a")]
  down_up_down_up(edit links, "b", 1s)
  expect links.advance(at(23h)) == Update { changes: [], next_release: at(24h + 1m) }
  expect links.status("b")?.penalty.points == 3000.0
  expect links.advance(at(24h + 1m)).changes == [up("b")]
}

test "nothing is withheld if max_hold is 0s" {
  var links = Links.new(Policy { max_hold: 0s })
  down_up_down_up(edit links, "a", 0s)
  expect links.next_release() is none
}

test "a key's status says why it's withheld, and a repeat offender waits twice as long" {
  var links = Links.new()
  expect links.status("a") is none
  down_up_down_up(edit links, "a", 0s)
  penalty = Penalty { points: 3000.0, offenses: 1, is_holding: true }
  expect links.status("a")
    == Status { reported: :up, published: :down, penalty, release_at: at(2m) }

  // The same four changes hold a first offender for 145s.
  _ = links.report("b", none, :up, at(30m))
  for key in ["a", "b"] { down_up_down_up(edit links, key, 30m) }
  expect links.advance(at(30m + 145s)).changes == [up("b")]
  expect links.advance(at(30m + 289s)).changes == []
  expect links.advance(at(30m + 290s)).changes == [up("a")]
}

test "a forgotten key isn't released, and starts afresh" {
  var links = Links.new()
  down_up_down_up(edit links, "a", 0s)
  expect links.forget("a") and not links.forget("a")
  expect links.next_release() is none and links.published("a") is none
  expect links.report("a", none, :up, at(0s)).changes == [up("a")]
  expect links.status("a")?.penalty.points == 0.0
}

test "the end of time releases every key, and nothing is withheld there" {
  var links = Links.new(Policy { max_hold: Duration.from_ms(Int.max_value()) })
  down_up_down_up(edit links, "a", 0s)
  expect links.advance(MonotonicTime.distant_future()).changes == [up("a")]
  down_up_down_up(edit links, "a", 0s)
  expect links.published("a") == :up and links.next_release() is none
}
