// A penalty that decays, and the hold that it earns.

import ./policy { Policy }

// The points are as they stood just after the last charge. Decay is worked out from there on
// demand, so an account needs no upkeep, and reading it adds no rounding error.
pub type Account {
  points: F64 = 0.0,
  charged_at: MonotonicTime = MonotonicTime.distant_past(),

  // When the latest hold ends or ended, if nothing more is charged.
  pub readonly held_until: MonotonicTime = MonotonicTime.distant_past(),
}

pub fn Account.new() -> Account { Account {} }

pub fn Account.is_held(self, now: MonotonicTime) -> Bool { now < @held_until }

// Here and in `charge`, `now` mustn't be earlier than the last charge.
pub fn Account.points_at(self, now: MonotonicTime, policy: Policy) -> F64 {
  @points * (-ratio(now - @charged_at, policy.half_life)).exp2()
}

// Adds the penalty for one change, which may begin a hold or lengthen one.
pub fn Account.charge(edit self, now: MonotonicTime, policy: Policy) {
  @points = @points_at(now, policy) + F64(policy.penalty)
  @charged_at = now
  if @is_held(now) or @points > F64(policy.limit) { @held_until = now + @holding_time(policy) }
}

// How long the points take to decay to the release level, or `max_hold` if that's shorter.
fn Account.holding_time(self, policy: Policy) -> Duration {
  halvings = (@points / F64(policy.release_level)).log2()
  micros = (halvings * F64(policy.half_life.micros())).ceil()
  micros.to_int_clamped(0, policy.max_hold.micros()) * 1us
}

fn ratio(a: Duration, b: Duration) -> F64 { F64(a.micros()) / F64(b.micros()) }
