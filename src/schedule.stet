// The withheld keys, in the order that they'll be released.
//
// A parent's hold is kept once, and not in each key's timer, so that lengthening it takes the same
// time however many keys it delays.

import ./timers { Timer, Timers }

// What a withheld key is waiting for.
pub data Wait {
  key_cools_at: MonotonicTime,
  parent_cools_at: MonotonicTime,
  deadline: MonotonicTime,
}

pub fn Wait.ends_at(self) -> MonotonicTime { min(max(@key_cools_at, @parent_cools_at), @deadline) }

// The withheld keys of one parent, by when each of them cools. An empty line is removed.
type Line<K: Key + Copy + Owned> { parent_cools_at: MonotonicTime, keys: Timers<K> }

pub type Schedule<K: Key + Copy + Owned, P: Key + Copy + Owned> {
  deadlines: Timers<K>,

  // The keys that have no parent are under none.
  lines: Map<P?, Line<K>>,

  // When the first key of each line and its parent will both have cooled.
  fronts: Timers<P?>,
}

pub fn Schedule.new() -> Schedule<K, P> {
  Schedule { deadlines: Timers.new(), lines: Map(), fronts: Timers.new() }
}

pub spec fn Schedule.deadline(self, key: K) -> MonotonicTime? { @deadlines.get(key) }

pub spec fn Schedule.key_cools_at(self, key: K, parent: P?) -> MonotonicTime? {
  (try @lines.get(parent)).keys.get(key)
}

pub spec fn Schedule.parent_cools_at(self, parent: P?) -> MonotonicTime? {
  @lines.get(parent)?.parent_cools_at
}

// These two say what a change to one key leaves alone.
spec fn Schedule.keeps_other_keys(self, before: Schedule<K, P>, key: K, parent: P?) -> Bool {
  every other: K {
    every name: P? {
      (other == key and name == parent)
        or @key_cools_at(other, name) == before.key_cools_at(other, name)
    }
  }
}

spec fn Schedule.keeps_other_parents(self, before: Schedule<K, P>, parent: P?) -> Bool {
  every name: P? {
    name == parent or @parent_cools_at(name) == before.parent_cools_at(name)
  }
}

// No front is earlier than its parent and the first key of its line.
pub spec fn Schedule.is_valid(self) -> Bool {
  every parent: P? { @has_sound_front(parent) }
}

spec fn Schedule.has_sound_front(self, parent: P?) -> Bool {
  if @fronts.get(parent) is some(time) and @lines.get(parent) is some(line) {
    line.parent_cools_at <= time and line.keys.first() is some(first) and first.time <= time
  }
}

// Adds a key, or replaces its wait. To give it another parent, remove it first.
pub fn Schedule.put(edit self, key: K, parent: P?, wait: Wait) {
  claim if (old self).is_valid() { @is_valid() }
  claim @deadline(key) == wait.deadline
  claim every other: K {
    other == key or @deadline(other) == (old self).deadline(other)
  }

  claim @key_cools_at(key, parent) == wait.key_cools_at and @keeps_other_keys(old self, key, parent)
  claim @parent_cools_at(parent) == wait.parent_cools_at and @keeps_other_parents(old self, parent)

  @deadlines.set(key, wait.deadline)
  new_line = Line<K> { parent_cools_at: wait.parent_cools_at, keys: Timers.new() }
  @lines.get_or_insert(parent, new_line).keys.set(key, wait.key_cools_at)
  @hold_parent(parent, wait.parent_cools_at)
}

pub fn Schedule.remove(edit self, key: K, parent: P?) {
  claim if (old self).is_valid() { @is_valid() }
  claim every other: K {
    other == key or @deadline(other) == (old self).deadline(other)
  }

  claim @key_cools_at(key, parent) is none and @keeps_other_keys(old self, key, parent)
  claim @parent_cools_at(parent) is none
    or @parent_cools_at(parent) == (old self).parent_cools_at(parent)
  claim @keeps_other_parents(old self, parent)

  @deadlines.cancel(key)
  edit line = @lines.get(parent) else return
  line.keys.cancel(key)
  @update_front(parent)
}

// Sets `parent_cools_at` for all of a parent's keys.
pub fn Schedule.hold_parent(edit self, parent: P?, until: MonotonicTime) {
  claim if (old self).is_valid() { @is_valid() }

  edit line = @lines.get(parent) else return
  line.parent_cools_at = until
  @update_front(parent)
}

// Returns the key whose wait ends first.
pub fn Schedule.first(self) -> Timer<K>? {
  claim every key: K {
    if @deadline(key) is some(deadline) { result is some(first) and first.time <= deadline }
  }

  // Unless it's at its deadline, both the key and its parent have cooled by then.
  claim if @is_valid() and result is some(first) and @deadline(first.key) != first.time {
    @fronts.first() is some(front)
      and @key_cools_at(first.key, front.key) is some(own)
      and own <= first.time
      and @parent_cools_at(front.key) is some(shared)
      and shared <= first.time
  }

  overdue = try @deadlines.first()
  front = @fronts.first() else panic("a key that has a deadline is in a line")
  if overdue.time < front.time { return overdue }
  cooled = @lines.get(front.key)?.keys.first() else panic("a line that has a front has a key")
  Timer { key: cooled.key, time: front.time }
}

fn Schedule.update_front(edit self, parent: P?) {
  require @lines.has(parent)

  line = @lines[parent]
  if line.keys.first() is some(first) {
    @fronts.set(parent, max(first.time, line.parent_cools_at))
  } else {
    @fronts.cancel(parent)
    @lines.swap_remove(parent)
  }
}
