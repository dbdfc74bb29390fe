// At most one timer for each key. Setting one, canceling one and finding the first each take
// logarithmic time, and a canceled timer leaves nothing behind.

import sorted { SortedMap }
import ./room { out_of_room, put_in }

// A time and a serial number, so that timers which tie come in the order that they were set.
type Slot = (MonotonicTime, Int)

pub type Timers<K: Key + Copy + Owned> {
  slots: Map<K, Slot>,
  queue: SortedMap<Slot, K>,
  next_serial: Int,
}
  claim @queue.is_valid() and @queue.size == @slots.size
  claim every key, slot in @slots { @queue.get(slot) == key and slot.1 < @next_serial }
  claim every entry in @queue.entries() { @slots.get(entry.value) == entry.key }

pub fn Timers.new() -> Timers<K> {
  claim every key: K { result.get(key) is none }

  Timers { slots: Map(), queue: SortedMap.new(), next_serial: 0 }
}

pub fn Timers.get(self, key: K) -> MonotonicTime? { (try @slots.get(key)).0 }

pub fn Timers.size(self) -> Size {
  claim every key: K {
    if @get(key) is not none { result > 0 }
  }

  @slots.size
}

// Sets a key's timer, in place of any that it had.
pub fn Timers.set(edit self, key: K, time: MonotonicTime) {
  claim never panics except [out_of_room]
  claim @get(key) == time
  claim every other: K { other == key or @get(other) == (old self).get(other) }

  slot = (time, @next_serial)
  @next_serial = @next_serial.checked_add(1) else out_of_room()
  if @slots.put(key, slot) is some(replaced) { _ = @queue.remove(replaced) }
  prove every entry in @queue.entries() {
    entry.value != key and @slots.get(entry.value) == entry.key
  }

  put_in(edit @queue, slot, key)
}

pub fn Timers.cancel(edit self, key: K) {
  claim @get(key) is none
  claim if (old self).get(key) is not none { @size() < (old self).size() }
  claim every other: K { other == key or @get(other) == (old self).get(other) }

  if @slots.swap_remove(key) is some(slot) { _ = @queue.remove(slot) }
}

// Cancels each timer that's more than `age` in the past.
pub fn Timers.cancel_older_than(edit self, age: Duration, now: MonotonicTime) {
  claim every key: K {
    @get(key) == if (old self).is_within(key, age, now) { (old self).get(key) } else { none }
  }

  // `stet add` would warn importers that a `while` may not end, though it's proved to.
  count = @size()
  for done in 0..count {
    invariant @size() <= count - done
    invariant every key: K {
      @get(key) == (old self).get(key)
        or (@get(key) is none and not (old self).is_within(key, age, now))
    }

    timer = @first() else return
    if now - timer.time <= age { return }
    @cancel(timer.key)
  }
}

pub spec fn Timers.is_within(self, key: K, age: Duration, now: MonotonicTime) -> Bool {
  @get(key) is some(time) and now - time <= age
}

pub spec fn Timers.key_set(self) -> SpecSet<K> {
  opaque

  claim result.size() == @size()
  claim every key: K { result.has(key) == (@get(key) is not none) }

  SpecSet.of(SpecMap.of(@slots).keys())
}

// Returns the keys that have timers, earliest first.
pub fn Timers.keys(self) -> List<K> {
  claim result.size == @size()
  claim every key: K { result.has(key) == (@get(key) is not none) }
  claim every i in 0..result.size {
    every j in 0..i { result[i] != result[j] }
  }

  @queue.values()
}

pub data Timer<K> { key: K, time: MonotonicTime }

pub fn Timers.first(self) -> Timer<K>? {
  claim if result is some(first) { @get(first.key) == first.time }
  claim every key: K {
    if @get(key) is some(time) { result is some(first) and first.time <= time }
  }

  entry = try @queue.first()
  Timer { key: entry.value, time: entry.key.0 }
}
