// The two states that a key can be reported in.

pub type State = up | down

// Falls and recoveries make separate waves, so what's kept about them comes in pairs.
pub data ByState<T: Owned> { down: T, up: T }

pub fn ByState.of(self, state: State) -> edit T {
  if state == :down { @down } else { @up }
}
