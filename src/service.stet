// How many keys each parent has in service. Each call takes a key's parent as it was reported, so
// it may be none.
//
// The keys that are down share one queue, whatever their parents. So as time passes, every count is
// kept up to date without a visit to each parent, and reading one takes no work. The queue isn't a
// Timers, since copying and hashing each key there made a change take about 60% longer.

import sorted { SortedMap }
import ./room { out_of_room, put_in }

// A time and a serial number, by which a key can find its fall in the queue.
pub type Fall = (MonotonicTime, Int)

pub type Service<P: Key + Copy + Owned> {
  // A parent that has no key in service is removed.
  counts: Map<P, Size>,
  falls: SortedMap<Fall, P>,
  next_serial: Int,
}

pub fn Service.new() -> Service<P> {
  Service { counts: Map(), falls: SortedMap.new(), next_serial: 0 }
}

pub fn Service.count(self, parent: P) -> Size { @counts.get(parent) else 0 }

// Puts a key in service. `fell_at` is none if it's up, and then so is the result.
pub fn Service.add(edit self, parent: P?, fell_at: MonotonicTime?) -> Fall? {
  if parent is some(name) {
    edit count = @counts.get_or_insert(name, 0)
    count = Size.of(count + 1) else out_of_room()
  }

  fall = (try fell_at, @next_serial)
  @next_serial = @next_serial.checked_add(1) else out_of_room()
  if parent is some(name) { put_in(edit @falls, fall, name) }
  fall
}

// Takes a key out of service. `fall` is what `add` returned for it.
pub fn Service.remove(edit self, parent: P?, fall: Fall?) {
  name = parent else return
  if fall is some(queued) { _ = @falls.remove(queued) }
  if edit @counts.get(name) is some(count) and count > 1 {
    count -= 1
  } else {
    @counts.swap_remove(name)
  }
}

// Removes each key that has been down for longer than `limit`.
pub fn Service.remove_idle(edit self, now: MonotonicTime, limit: Duration) {
  for _ in 0..@falls.size {
    oldest = @falls.first() else return
    if now - oldest.key.0 <= limit { return }
    @remove(oldest.value, oldest.key)
  }
}
