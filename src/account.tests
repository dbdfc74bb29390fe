// Three charges at once make 3000 points, which is two halvings above the release level.
fn Account.charge_times(edit self, count: Int, now: MonotonicTime, policy: Policy = Policy {}) {
  for _ in 0..count { @charge(now, policy) }
}

test "points halve in each half-life, and a charge adds to what's left" {
  start = Clock.monotonic()
  var account = Account.new()
  account.charge(start, Policy {})
  expect account.points_at(start, Policy {}) == 1000.0
  expect account.points_at(start + 30s, Policy {}).is_near(707.1068, 0.0001)
  account.charge(start + 2m, Policy {})
  expect account.points_at(start + 3m, Policy {}) == 625.0
}

test "a hold begins above the limit, and not at it" {
  start = Clock.monotonic()
  limit = each(2999, 3000)
  var account = Account.new()
  account.charge_times(3, start, Policy { limit })
  expect account.is_held(start) == (limit == 2999)
}

test "a hold lasts until the points reach the release level" {
  start = Clock.monotonic()
  var account = Account.new()
  account.charge_times(3, start)
  expect account.is_held(start + 2m - 1us) and not account.is_held(start + 2m)
}

test "a charge lengthens a hold even if it leaves the points under the limit" {
  start = Clock.monotonic()
  policy = Policy { limit: 3500 }
  var account = Account.new()
  account.charge_times(4, start, policy)
  account.charge(start + 1m, policy)
  expect account.held_until == start + 3m
}

test "a hold ends max_hold after the last charge, however extreme the policy" {
  start = Clock.monotonic()
  policy = Policy {
    penalty: Int.max_value(),
    half_life: each(1m, Duration.from_ms(Int.max_value())),
  }

  var account = Account.new()
  account.charge_times(100, start, policy)
  expect account.held_until == start + 10m
}
