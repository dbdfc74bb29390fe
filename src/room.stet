// The only panic that isn't proved to be out of reach.

import sorted { SortedMap }

// How many entries a SortedMap can hold.
const most_entries = 1 << 48

// Called when a count won't fit, which takes 2^48 keys at once, or 2^63 timers, changes or waves
// in a damper's life.
pub fn out_of_room() -> never { panic("a count has reached its limit") }

pub fn put_in<K: Key + Ordered, V>(edit map: SortedMap<K, V>, take key: K, take value: V) {
  claim never panics except [out_of_room]

  if map.size >= most_entries { out_of_room() }
  put_with_room(edit map, key, value)
}

// The prover only rules out the SortedMap's own panic in a function that requires room in it.
fn put_with_room<K: Key + Ordered, V>(edit map: SortedMap<K, V>, take key: K, take value: V) {
  require map.size < most_entries

  claim never panics

  _ = map.put(key, value)
}
