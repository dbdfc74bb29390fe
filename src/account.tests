// Three charges at once make 3000 points, which is two halvings above the release level.
fn Account.charge_times(edit self, count: Int, now: MonotonicTime, policy: Policy = Policy {}) {
  for _ in 0..count { @charge(now, policy) }
}

test "points halve in each half-life, and a charge adds to what's left" {
  start = Clock.monotonic()
  var account = Account.new()
  account.charge(start, Policy {})
  expect account.points_at(start, Policy {}) == 1000.0
  expect account.points_at(start + 30s, Policy {}).is_near(707.1068, 0.0001)
  account.charge(start + 2m, Policy {})
  expect account.points_at(start + 3m, Policy {}) == 625.0
}

test "a hold begins above the limit, and not at it" {
  start = Clock.monotonic()
  limit = each(2999, 3000)
  var account = Account.new()
  account.charge_times(3, start, Policy { limit })
  expect account.is_held(start) == (limit == 2999)
}

test "a hold lasts until the points reach the release level" {
  start = Clock.monotonic()
  var account = Account.new()
  account.charge_times(3, start)
  expect account.is_held(start + 2m - 1us) and not account.is_held(start + 2m)
}

test "a charge lengthens a hold even if it leaves the points under the limit" {
  start = Clock.monotonic()
  policy = Policy { limit: 3500 }
  var account = Account.new()
  account.charge_times(4, start, policy)
  account.charge(start + 1m, policy)
  expect account.held_until == start + 3m
}

test "a hold lasts until the points have cooled or time ends, however extreme the policy" {
  start = Clock.monotonic()
  (half_life, end) =
    each((1m, start + 60m), (Duration.from_ms(Int.max_value()), MonotonicTime.distant_future()))

  // These are 100 * 2^63 points, which is 60 halvings above the release level.
  policy = Policy { penalty: Int.max_value(), release_level: 800, half_life }
  var account = Account.new()
  account.charge_times(100, start, policy)
  expect account.held_until == end
}

test "each new hold doubles the half-life, up to max_doublings times" {
  policy = Policy { max_hold: 1h, max_doublings: 2, forgive_after: 48h }
  var account = Account.new()
  for day, length in [2m, 4m, 8m, 8m] {
    now = Clock.monotonic() + day * 24h
    account.charge_times(3, now, policy)
    expect account.held_until == now + length
    expect account.offenses_at(now, policy) == day + 1
  }
}

test "charges during a hold are one offense" {
  var account = Account.new()
  account.charge_times(50, Clock.monotonic())
  expect account.offenses_at(Clock.monotonic(), Policy {}) == 1
}

test "offenses are forgiven exactly forgive_after from the end of the last hold" {
  start = Clock.monotonic()
  var account = Account.new()
  account.charge_times(3, start)
  (gap, offenses) = each((1h - 1us, 2), (1h, 1))
  account.charge_times(3, start + 2m + gap)
  expect account.offenses_at(start + 2m + gap, Policy {}) == offenses
}

test "points decay slowly after a repeat offense, until it's forgiven" {
  start = Clock.monotonic()
  policy = Policy { forgive_after: 4m }
  account = Account { points: 800.0, charged_at: start, held_until: start, offenses: 3 }
  expect account.points_at(start + 4m, policy) == 400.0
  expect account.points_at(start + 5m, policy) == 200.0
}

test "a half-life that has doubled beyond any float holds to the end of time" {
  policy = Policy { max_doublings: Int.max_value() }
  now = Clock.monotonic()
  var account = Account { charged_at: now, held_until: now, offenses: 2000 }
  account.charge_times(3, now, policy)
  expect account.held_until == MonotonicTime.distant_future()
  expect account.points_at(now + 2h, policy) == 3000.0
}

test "the count of offenses stops at its limit, and the hold still begins" {
  now = Clock.monotonic()
  var account = Account { charged_at: now, held_until: now, offenses: most_offenses }
  account.charge_times(3, now)
  expect account.penalty_at(now, Policy {})
    == Penalty { points: 3000.0, offenses: most_offenses, is_holding: true }
}

type Amount = Int where 1 <= it <= 1_000_000_000

// The prover can't follow exp2 and log2, so this checks that decay and the end of a hold agree.
test "a hold ends in the microsecond when the points reach the release level" (
  penalty: Amount,
  release_level: Amount,
  half_life: Amount,
  gaps: List<u32>,
) {
  policy = Policy { penalty, release_level, limit: release_level + 1, half_life: half_life * 1us }
  var account = Account.new(), now = Clock.monotonic()
  for gap in gaps {
    now += Int(gap) * 1us
    account.charge_times(2, now, policy)
    if not account.is_held(now) { continue }

    // One microsecond takes off at least 8e-11 of the points, which is far more than this margin.
    expect account.points_at(account.held_until, policy) / F64(release_level) <= 1.0 + 1e-13
    expect account.points_at(account.held_until - 1us, policy) / F64(release_level) > 1.0 - 1e-13
  }
}
