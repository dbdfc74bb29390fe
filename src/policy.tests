test "the defaults and the smallest settings are accepted" {
  check(Policy {})
  check(Policy { penalty: 1, limit: 2, release_level: 1, half_life: 1us, max_hold: 0s })
  check(Policy { max_doublings: 0, forgive_after: 0s, quorum: 2, window: 0s, idle_after: 0s })
  check(Policy { share: each(0, 100) })
}

test "a setting that's out of range is named" {
  expect check(Policy { penalty: 0 }) fails :penalty
  expect check(Policy { release_level: 0 }) fails :release_level
  expect check(Policy { limit: 750, release_level: 750 }) fails :release_level
  expect check(Policy { half_life: 0s }) fails :half_life
  expect check(Policy { max_hold: -1us }) fails :max_hold
  expect check(Policy { max_doublings: -1 }) fails :max_doublings
  expect check(Policy { forgive_after: -1us }) fails :forgive_after
  expect check(Policy { quorum: 1 }) fails :quorum
  expect check(Policy { window: -1us }) fails :window
  expect check(Policy { share: each(-1, 101) }) fails :share
  expect check(Policy { idle_after: each(-1us, -1s) }) fails :idle_after
}

expect "{PolicyError.half_life}" == "half_life must be more than 0s"
