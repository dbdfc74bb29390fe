// The withheld keys, in the order that they'll be released.
//
// A parent's hold is kept once, and not in each key's timer, so that lengthening it takes the same
// time however many keys it delays.

import ./timers { Timer, Timers }

// What a withheld key is waiting for.
pub data Wait {
  key_cools_at: MonotonicTime,
  parent_cools_at: MonotonicTime,
  deadline: MonotonicTime,
}

pub fn Wait.ends_at(self) -> MonotonicTime { min(max(@key_cools_at, @parent_cools_at), @deadline) }

// The withheld keys of one parent, by when each of them cools. An empty line is removed.
type Line<K: Key + Copy + Owned> { parent_cools_at: MonotonicTime, keys: Timers<K> }

pub type Schedule<K: Key + Copy + Owned, P: Key + Copy + Owned> {
  deadlines: Timers<K>,

  // The keys that have no parent are under none.
  lines: Map<P?, Line<K>>,

  // When the first key of each line and its parent will both have cooled.
  fronts: Timers<P?>,

  // Which line each key is in.
  parent_of: ProofOnly<SpecMap<K, P?>>,
}

pub fn Schedule.new() -> Schedule<K, P> {
  claim result.is_valid() and every key: K { result.place(key) is none }

  Schedule {
    deadlines: Timers.new(),
    lines: Map(),
    fronts: Timers.new(),
    parent_of: proof_only(SpecMap<K, P?>()),
  }
}

// Adds a key, or replaces its wait. To give it another parent, remove it first.
pub fn Schedule.put(edit self, key: K, parent: P?, wait: Wait) {
  claim if (old self).fits(key, parent) {
    @is_valid() and @place(key) == Place { parent, wait } and every other: K {
      other == key or @place(other) == (old self).place_if_held(other, parent, wait.parent_cools_at)
    }
  }

  @deadlines.set(key, wait.deadline)
  new_line = Line<K> { parent_cools_at: wait.parent_cools_at, keys: Timers.new() }
  edit line = @lines.get_or_insert(parent, new_line)
  line.keys.set(key, wait.key_cools_at)
  line.parent_cools_at = wait.parent_cools_at
  @parent_of = proof_only(@parent_of.with_entry(key, parent))
  @update_front(parent)
}

pub fn Schedule.remove(edit self, key: K, parent: P?) {
  claim if (old self).fits(key, parent) {
    @is_valid()
      and @place(key) is none
      and every other: K { other == key or @place(other) == (old self).place(other) }
  }

  claim if (old self).place(key) is not none { @size() < (old self).size() }

  @deadlines.cancel(key)
  @parent_of = proof_only(@parent_of.without(key))
  edit line = @lines.get(parent) else return
  line.keys.cancel(key)
  @update_front(parent)
}

// Sets `parent_cools_at` for all of a parent's keys.
pub fn Schedule.hold_parent(edit self, parent: P?, until: MonotonicTime) {
  claim if (old self).is_valid() {
    @is_valid() and every key: K { @place(key) == (old self).place_if_held(key, parent, until) }
  }

  edit line = @lines.get(parent) else return
  line.parent_cools_at = until
  @update_front(parent)
}

// Returns the key whose wait ends first. It's inline for speed, since each report calls it at least
// twice.
pub inline fn Schedule.first(self) -> Timer<K>? {
  claim if @is_valid() and result is some(first) { @place(first.key)?.wait.ends_at() == first.time }
  claim every key: K {
    if @is_valid() and @place(key) is some(place) {
      result is some(first) and first.time <= place.wait.ends_at()
    }
  }

  overdue = try @deadlines.first()
  front = @fronts.first() else panic("a key that has a deadline is in a line")
  if overdue.time < front.time { return overdue }
  cooled = @lines.get(front.key)?.keys.first() else panic("a line that has a front has a key")
  Timer { key: cooled.key, time: front.time }
}

fn Schedule.update_front(edit self, parent: P?) {
  if @lines.get(parent) is some(line) and line.keys.first() is some(first) {
    @fronts.set(parent, max(first.time, line.parent_cools_at))
  } else {
    @fronts.cancel(parent)
    @lines.swap_remove(parent)
  }
}

// The claims above are written in terms of these definitions, which are never compiled.

pub spec data Place<P> { parent: P?, wait: Wait }

pub spec fn Schedule.size(self) -> Int { @deadlines.size() }

// Where a key is waiting and what for, or none if it isn't in the schedule.
pub spec fn Schedule.place(self, key: K) -> Place<P>? {
  parent = try @parent_of.get(key)
  line = try @lines.get(parent)
  wait = Wait {
    key_cools_at: try line.keys.get(key),
    parent_cools_at: line.parent_cools_at,
    deadline: try @deadlines.get(key),
  }

  Place { parent, wait }
}

// What a key's place would be if this parent's hold lasted until this time.
pub spec fn Schedule.place_if_held(self, key: K, parent: P?, until: MonotonicTime) -> Place<P>? {
  place = try @place(key)
  if place.parent != parent { return place }
  Place { parent, wait: Wait { ..place.wait, parent_cools_at: until } }
}

// Each key has a deadline and is in one line, and each line's front is on time.
pub spec fn Schedule.is_valid(self) -> Bool {
  opaque

  (every key: K { (@deadlines.get(key) is not none) == @parent_of.has(key) })
    and every parent: P? { @has_true_line(parent) and @has_true_front(parent) }
}

// The schedule is valid, and the key isn't waiting under some other parent.
pub spec fn Schedule.fits(self, key: K, parent: P?) -> Bool {
  @is_valid() and if @place(key) is some(place) { place.parent == parent }
}

spec fn Schedule.has_true_line(self, parent: P?) -> Bool {
  every key: K {
    (@lines.get(parent)?.keys.get(key) is not none)
      == (@parent_of.get(key) is some(own) and own == parent)
  }
}

spec fn Schedule.has_true_front(self, parent: P?) -> Bool {
  line = @lines.get(parent) else return @fronts.get(parent) is none
  line.keys.first() is some(first) and @fronts.get(parent) == max(first.time, line.parent_cools_at)
}
