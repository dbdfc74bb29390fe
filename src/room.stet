// The only panic that isn't proved to be out of reach.

// Called when a count won't fit, which takes 2^48 keys at once, or 2^63 timers or waves in a
// damper's life.
pub fn out_of_room() -> never { panic("a count has reached its limit") }
