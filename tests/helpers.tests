import damper { Change }

// A test's clock stands still, so this is a time since the test began.
pub fn at(elapsed: Duration) -> MonotonicTime { Clock.monotonic() + elapsed }

pub fn up(key: Str) -> Change<Text> { Change { key, state: :up } }
pub fn down(key: Str) -> Change<Text> { Change { key, state: :down } }
