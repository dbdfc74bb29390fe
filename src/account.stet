// A penalty that decays, the hold that it earns, and the memory of earlier holds.

import ./policy { Policy }

// The fields are as they stood just after the last charge. Decay is worked out from there on
// demand, so an account needs no upkeep, and reading it adds no rounding error. No method may be
// given a time that's earlier than the last charge.
pub type Account {
  points: F64 = 0.0,
  charged_at: MonotonicTime = MonotonicTime.distant_past(),

  // When the latest hold ends or ended, if nothing more is charged.
  pub readonly held_until: MonotonicTime = MonotonicTime.distant_past(),

  // How many holds have begun since the account was last forgiven.
  offenses: Size = 0,
}

pub fn Account.new() -> Account { Account {} }

pub fn Account.is_held(self, now: MonotonicTime) -> Bool { now < @held_until }

pub fn Account.offenses_at(self, now: MonotonicTime, policy: Policy) -> Size {
  if now < @forgiven_at(policy) { @offenses } else { 0 }
}

// Points decay by the learned half-life until they're forgiven, and by the policy's after that.
pub fn Account.points_at(self, now: MonotonicTime, policy: Policy) -> F64 {
  turn = min(max(@forgiven_at(policy), @charged_at), now)
  slow = F64((turn - @charged_at).micros()) / half_life_micros(@offenses, policy)
  usual = F64((now - turn).micros()) / half_life_micros(0, policy)
  @points * (-(slow + usual)).exp2()
}

// Adds the penalty for one change, which may begin a hold or lengthen one.
pub fn Account.charge(edit self, now: MonotonicTime, policy: Policy) {
  @points = @points_at(now, policy) + F64(policy.penalty)
  @offenses = @offenses_at(now, policy)
  @charged_at = now
  if not @is_held(now) {
    if @points <= F64(policy.limit) { return }
    @offenses += 1
  }

  @held_until = now + @holding_time(policy)
}

fn Account.forgiven_at(self, policy: Policy) -> MonotonicTime { @held_until + policy.forgive_after }

// How long the points take to decay to the release level. That may be too long for a Duration, and
// the longest one reaches the end of time from any moment.
fn Account.holding_time(self, policy: Policy) -> Duration {
  halvings = (@points / F64(policy.release_level)).log2()
  micros = (halvings * half_life_micros(@offenses, policy)).ceil()
  micros.to_int_clamped(low: 0) * 1us
}

// The first offense has the policy's half-life, and each one after it doubles that.
fn half_life_micros(offenses: Size, policy: Policy) -> F64 {
  doublings = min(max(offenses - 1, 0), policy.max_doublings)
  F64(policy.half_life.micros()).ldexp(doublings)
}
