// The waves that keys can still join, for one parent and one state. There are several when a parent
// fails again before all of its keys have been heard from.

import sorted { SortedMap }
import ./room { out_of_room, put_in }
import ./timers { Timers }

// The first wave is 1, so a key that has been in none has 0.
pub type WaveNumber = Int where it >= 0

pub type OpenWaves { last_joins: Timers<WaveNumber>, numbers: SortedMap<WaveNumber, ()> }
  claim @numbers.is_valid()
  claim every wave: WaveNumber { @numbers.has(wave) == (@last_joins.get(wave) is not none) }

pub fn OpenWaves.new() -> OpenWaves {
  claim every wave: WaveNumber { result.last_joined_at(wave) is none }

  OpenWaves { last_joins: Timers.new(), numbers: SortedMap.new() }
}

// This is none once the wave has been closed.
pub spec fn OpenWaves.last_joined_at(self, wave: WaveNumber) -> MonotonicTime? {
  @last_joins.get(wave)
}

pub spec fn OpenWaves.is_open(
  self,
  wave: WaveNumber,
  now: MonotonicTime,
  window: Duration,
) -> Bool {
  @last_joins.is_within(wave, window, now)
}

// Records that a wave has begun, or that a key has joined it.
pub fn OpenWaves.keep_open(edit self, wave: WaveNumber, now: MonotonicTime) {
  claim never panics except [out_of_room]
  claim every other: WaveNumber {
    @last_joined_at(other) == if other == wave { now } else { (old self).last_joined_at(other) }
  }

  @last_joins.set(wave, now)
  put_in(edit @numbers, wave, ())
}

// Closes each wave that no key has joined within the window.
pub fn OpenWaves.close_idle(edit self, now: MonotonicTime, window: Duration) {
  claim every wave: WaveNumber {
    @last_joined_at(wave)
      == if (old self).is_open(wave, now, window) { (old self).last_joined_at(wave) } else { none }
  }

  // `stet add` would warn importers that a `while` may not end, though it's proved to.
  count = @last_joins.size()
  for done in 0..count {
    invariant @last_joins.size() <= count - done
    invariant every wave: WaveNumber {
      @last_joined_at(wave) == (old self).last_joined_at(wave)
        or (@last_joined_at(wave) is none and not (old self).is_open(wave, now, window))
    }

    timer = @last_joins.first() else return
    if now - timer.time <= window { return }
    @last_joins.cancel(timer.key)
    _ = @numbers.remove(timer.key)
  }
}

// Returns the oldest wave that's later than this one.
pub fn OpenWaves.first_after(self, last_wave: WaveNumber) -> WaveNumber? {
  claim if result is some(first) { first > last_wave and @last_joined_at(first) is not none }
  claim every wave: WaveNumber {
    if wave > last_wave and @last_joined_at(wave) is not none {
      result is some(first) and first <= wave
    }
  }

  var later = @numbers.iter().greater_than(last_wave)
  later.next()?.key
}
