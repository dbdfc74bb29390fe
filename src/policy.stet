// The settings of a damper, and the check that they make sense.

// With the defaults, one outage costs a key no delay, and a second within about a minute does.
pub data Policy {
  // The points that each change adds, whether it's down or up.
  penalty: Int = 1000,

  // A hold begins when a change takes the points above `limit`, and ends when they have decayed to
  // `release_level`.
  limit: Int = 2500,
  release_level: Int = 750,

  // How long the points take to halve.
  half_life: Duration = 1m,

  // The longest that a key is withheld after its own last change. A hold may last longer, and then
  // withholds the key's next recovery too.
  max_hold: Duration = 10m,

  // Each hold after the first doubles the half-life, at most this many times. 0 turns that off.
  max_doublings: Int = 3,

  // Earlier holds are forgotten once this long has passed since the last one ended.
  forgive_after: Duration = 1h,

  // A parent is blamed when a quorum of its keys change to the same state within `window`. That's
  // `share` percent of its keys in service, rounded up, or `quorum` if that's more.
  quorum: Int = 3,
  share: Int = 0,
  window: Duration = 2s,

  // A key is in service while it's up, and for this long after it falls, or for `window` if that's
  // longer.
  idle_after: Duration = 10m,
}

pub table PolicyError | message: Str {
  penalty             | "penalty must be more than 0"
  release_level       | "release_level must be more than 0, and less than limit"
  half_life           | "half_life must be more than 0s"
  max_hold            | "max_hold can't be negative"
  max_doublings       | "max_doublings can't be negative"
  forgive_after       | "forgive_after can't be negative"
  quorum              | "quorum must be at least 2"
  window              | "window can't be negative"
  share               | "share must be from 0 to 100"
  idle_after          | "idle_after can't be negative"
}

pub PolicyError is Shown {
  fn text(self) -> Text { @message }
}

pub spec fn Policy.is_valid(self) -> Bool {
  @penalty > 0
    and 0 < @release_level < @limit
    and @half_life > 0s
    and @quorum >= 2
    and @max_doublings >= 0
    and @max_hold >= 0s
    and @forgive_after >= 0s
    and @window >= 0s
    and 0 <= @share <= 100
    and @idle_after >= 0s
}

// This is the least number that's at least `quorum`, and at least `share` percent of the keys.
pub spec fn Policy.gives_quorum(self, in_service: Int, quorum: Int) -> Bool {
  opaque

  claim if result { quorum >= @quorum }

  quorum >= @quorum
    and quorum * 100 >= in_service * @share
    and (quorum == @quorum or (quorum - 1) * 100 < in_service * @share)
}

// The quorum of a parent that has this many keys in service.
pub fn quorum_for(policy: Policy, in_service: Size) -> Int {
  claim if policy.is_valid() { policy.gives_quorum(in_service, result) }

  if not (0 <= policy.share <= 100) { panic("a damper's policy has been checked") }
  max(policy.quorum, (in_service * policy.share).ceil_div(100))
}

// How long a key stays in service after it falls.
pub fn service_after_fall(policy: Policy) -> Duration { max(policy.idle_after, policy.window) }

// Fails with the first setting that's out of range.
pub fn check(policy: Policy) fails PolicyError {
  claim succeeds == policy.is_valid()

  if policy.penalty <= 0 { fail :penalty }
  if not (0 < policy.release_level < policy.limit) { fail :release_level }
  if policy.half_life <= 0s { fail :half_life }
  if policy.max_hold < 0s { fail :max_hold }
  if policy.max_doublings < 0 { fail :max_doublings }
  if policy.forgive_after < 0s { fail :forgive_after }
  if policy.quorum < 2 { fail :quorum }
  if policy.window < 0s { fail :window }
  if not (0 <= policy.share <= 100) { fail :share }
  if policy.idle_after < 0s { fail :idle_after }
}
