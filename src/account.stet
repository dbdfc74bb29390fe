// A penalty that decays, the hold that it earns, and the memory of earlier holds.

import ./policy { Policy }

// What a key or a parent is charged with. `offenses` counts its holds since it was last forgiven.
// `is_holding` is true until its points have cooled, even if `max_hold` has released the key.
pub data Penalty { points: F64, offenses: Size, is_holding: Bool }

pub const no_penalty = Penalty { points: 0.0, offenses: 0, is_holding: false }

// The count stops at the largest Size, since a panic would lose the fall that's being charged.
const most_offenses = 1 << 56

// The fields are as they stood just after the last charge. Decay is worked out from there on
// demand, so an account needs no upkeep, and reading it adds no rounding error. No method may be
// given a time that's earlier than the last charge.
pub type Account {
  points: F64 = 0.0,
  charged_at: MonotonicTime = MonotonicTime.distant_past(),

  // When the latest hold ends or ended, if nothing more is charged.
  pub readonly held_until: MonotonicTime = MonotonicTime.distant_past(),

  // How many holds have begun since the account was last forgiven.
  offenses: Size = 0,
}

pub fn Account.new() -> Account { Account {} }

pub fn Account.is_held(self, now: MonotonicTime) -> Bool { now < @held_until }

pub fn Account.offenses_at(self, now: MonotonicTime, policy: Policy) -> Size {
  if now < @forgiven_at(policy) { @offenses } else { 0 }
}

pub fn Account.penalty_at(self, now: MonotonicTime, policy: Policy) -> Penalty {
  Penalty {
    points: @points_at(now, policy),
    offenses: @offenses_at(now, policy),
    is_holding: @is_held(now),
  }
}

// Points decay by the learned half-life until they're forgiven, and by the policy's after that.
pub fn Account.points_at(self, now: MonotonicTime, policy: Policy) -> F64 {
  if now == @charged_at { return @points }
  turn = min(max(@forgiven_at(policy), @charged_at), now)
  slow = F64((turn - @charged_at).micros()) / half_life_micros(@offenses, policy)
  usual = F64((now - turn).micros()) / half_life_micros(0, policy)
  @points * (-(slow + usual)).exp2()
}

// Adds the penalty for one change, which may begin a hold or lengthen one.
pub fn Account.charge(edit self, now: MonotonicTime, policy: Policy) {
  claim never panics
  claim @penalty_at(now, policy).follows_charge((old self).penalty_at(now, policy), now, policy)

  // Nothing but the points and the learned half-life decides when a hold ends.
  claim if @is_held(now) {
    @held_until == now + cooling_time(@points, @offenses, policy)
  }

  @points = @points_at(now, policy) + F64(policy.penalty)
  @offenses = @offenses_at(now, policy)
  @charged_at = now
  begins_hold = not @is_held(now) and @points > F64(policy.limit)
  if begins_hold { @offenses = min(@offenses + 1, most_offenses) }
  if begins_hold or @is_held(now) { @held_until = now + @holding_time(policy) }
}

// Leaves the account as good as new.
pub fn Account.pardon(edit self, now: MonotonicTime) { self = Account { charged_at: now } }

fn Account.forgiven_at(self, policy: Policy) -> MonotonicTime { @held_until + policy.forgive_after }

// How long the points take to decay to the release level. That may be too long for a Duration, and
// the longest one reaches the end of time from any moment. The points are above that level, so it
// takes at least one tick of the clock.
fn Account.holding_time(self, policy: Policy) -> Duration {
  halvings = (@points / F64(policy.release_level)).log2()
  micros = (halvings * half_life_micros(@offenses, policy)).ceil()
  micros.to_int_clamped(low: 1) * 1us
}

// The first offense has the policy's half-life, and each one after it doubles that.
fn half_life_micros(offenses: Size, policy: Policy) -> F64 {
  doublings = min(max(offenses - 1, 0), policy.max_doublings)
  F64(policy.half_life.micros()).ldexp(doublings)
}

// The claims above are written in terms of these definitions, which are never compiled.

pub spec fn Account.charged(self, now: MonotonicTime, policy: Policy) -> Account {
  opaque

  claim result.penalty_at(now, policy).follows_charge(@penalty_at(now, policy), now, policy)

  var account = self
  account.charge(now, policy)
  account
}

pub spec fn Account.charged_if(
  self,
  is_charged: Bool,
  now: MonotonicTime,
  policy: Policy,
) -> Account {
  if is_charged { @charged(now, policy) } else { self }
}

// Whether this is what one charge at `now` makes of `before`. A hold begins just when the points
// go over the limit, and is one more offense. At the end of time nothing is held.
pub spec fn Penalty.follows_charge(
  self,
  before: Penalty,
  now: MonotonicTime,
  policy: Policy,
) -> Bool {
  is_new_hold = not before.is_holding and @points > F64(policy.limit)
  identical(@points, before.points + F64(policy.penalty))
    and if now < MonotonicTime.distant_future() and policy.forgive_after >= 0s {
      @is_holding == (before.is_holding or is_new_hold)
        and @offenses
          == if is_new_hold { min(before.offenses + 1, 1 << 56) } else { before.offenses }
    }
}

// One half-life for each halving that brings the points to the release level, with no upper limit.
spec fn cooling_time(points: F64, offenses: Size, policy: Policy) -> Duration {
  doublings = min(if offenses == 0 { 0 } else { offenses - 1 }, policy.max_doublings)
  half_life = F64(policy.half_life.micros()).ldexp(doublings)
  ((points / F64(policy.release_level)).log2() * half_life).ceil().to_int_clamped(low: 1) * 1us
}
