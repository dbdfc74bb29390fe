// Finds waves: changes by several siblings to the same state at about the same time.
//
// A wave begins when a quorum of different keys have changed within `window`. Others can join it
// for as long as each comes within `window` of the one before, so a slow reboot is a single wave.
//
// Its first keys are charged before anyone can tell that it's a wave, and are refunded when it
// begins. The code has two words for the changes that this may happen to:
// - A *candidate* is a change that was charged to its key under its present parent, and that no
//   wave has taken. The key's `Entry` keeps the time of each, and its parent keeps that of the
//   latest.
// - A candidate *counts* toward a wave while it's inside `window`. One that's older is only dropped
//   at some later change, so a candidate that's still kept may no longer count.
//
// A damper numbers its waves as they begin, whatever their parents. Each key remembers the last one
// that it was in, and can join only a later one. So a key that flaps by itself can't hide in a
// wave, even by leaving its parent and coming back. It joins the oldest that it can, so a key
// that's reported late takes its place in each of the waves that its siblings began.

import ./open_waves { OpenWaves, WaveNumber }
import ./policy { Policy }
import ./timers { Timers }

pub type Verdict<K> =
  | alone                       // The change is in no wave, though it may yet help to begin one.
  | joined(WaveNumber)          // The change is in a wave that had already begun.
  | began(WaveNumber, List<K>)  // It began a wave, along with one change by each of these keys.

pub fn Verdict.wave(self) -> WaveNumber? {
  match self {
    :alone => none
    :joined(wave) | :began(wave, _) => wave
  }
}

// Watches the changes to one state among the keys of one parent.
pub type Waves<K: Key + Copy + Owned> {
  // The time of each key's latest candidate. There may be very many, and more than a quorum if that
  // has dropped.
  candidates: Timers<K>,
  open: OpenWaves,
}

pub fn Waves.new() -> Waves<K> { Waves { candidates: Timers.new(), open: OpenWaves.new() } }

// `last_wave` is the last one that the key was in, and `new_wave` is the number for one that
// begins.
pub fn Waves.observe(
  edit self,
  key: K,
  last_wave: WaveNumber,
  new_wave: WaveNumber,
  quorum: Int,
  now: MonotonicTime,
  policy: Policy,
) -> Verdict<K> {
  spec can_join = any wave: WaveNumber {
    wave > last_wave and (old self).is_open(wave, now, policy)
  }

  spec earlier_change = if (old self).is_counting(key, now, policy) {
    (old @candidates).get(key)
  } else {
    none
  }

  // Each key that counts toward the quorum is named for a refund, and no other is.
  claim match result {
    :joined(wave) => wave > last_wave
      and (old self).is_open(wave, now, policy)
      and (every older in last_wave + 1..wave { not (old self).is_open(older, now, policy) })
    :alone => not can_join and @candidates.size() < quorum
    :began(wave, siblings) => not can_join
      and wave == new_wave
      and siblings.size + 1 >= quorum
      and (every i in 0..siblings.size {
        every j in 0..i { siblings[i] != siblings[j] }
      })
      and every other: K {
        siblings.has(other) == (other != key and (old self).is_counting(other, now, policy))
      }
  }

  spec counting = (old self).counting_keys(now, policy).with_key(key)
  claim (result is :began(_, _)) == (not can_join and counting.size() >= quorum)

  // A change is a candidate until it's in a wave, or the window has passed.
  claim @candidates.get(key) == if result is :alone { some(now) } else { earlier_change }
  claim every other: K {
    stays = (old self).is_counting(other, now, policy) and result is not :began(_, _)
    other == key
      or @candidates.get(other) == if stays { (old @candidates).get(other) } else { none }
  }

  // Only time closes a wave.
  claim every wave: WaveNumber {
    @open.last_joined_at(wave)
      == if result.wave() == wave {
        some(now)
      } else if (old self).is_open(wave, now, policy) {
        (old @open).last_joined_at(wave)
      } else {
        none
      }
  }

  @candidates.cancel_older_than(policy.window, now)
  @open.close_idle(now, policy.window)
  if @open.first_after(last_wave) is some(wave) {
    @open.keep_open(wave, now)
    return :joined(wave)
  }

  earlier = @candidates.get(key)
  @candidates.cancel(key)
  prove @candidates.key_set().with_key(key) == counting
  if @candidates.size() + 1 < quorum {
    @candidates.set(key, now)
    return :alone
  }

  others = @candidates.keys()
  @candidates = Timers.new()

  // If the quorum has dropped, a key that was already counting can begin a wave. The wave takes its
  // new change, so the earlier one goes on counting.
  if earlier is some(time) { @candidates.set(key, time) }
  @open.keep_open(new_wave, now)
  :began(new_wave, others)
}

// Makes the change at this time the key's latest candidate.
pub fn Waves.set_candidate(edit self, key: K, time: MonotonicTime) { @candidates.set(key, time) }

// Forgets a key that has left the parent.
pub fn Waves.remove(edit self, key: K) {
  claim every other: K {
    if @has_candidate(other) { other != key and (old self).has_candidate(other) }
  }

  @candidates.cancel(key)
}

// The claims above are written in terms of these definitions, which are never compiled.

pub spec fn Waves.has_candidate(self, key: K) -> Bool { @candidates.get(key) is not none }

pub spec fn Waves.candidate_at(self, key: K) -> MonotonicTime? { @candidates.get(key) }

pub spec fn Waves.has(self, wave: WaveNumber) -> Bool { @open.last_joined_at(wave) is not none }

pub spec fn Waves.last_joined_at(self, wave: WaveNumber) -> MonotonicTime? {
  @open.last_joined_at(wave)
}

spec fn Waves.is_open(self, wave: WaveNumber, now: MonotonicTime, policy: Policy) -> Bool {
  @open.is_open(wave, now, policy.window)
}

spec fn Waves.is_counting(self, key: K, now: MonotonicTime, policy: Policy) -> Bool {
  @candidates.is_within(key, policy.window, now)
}

pub spec fn Waves.counting_keys(self, now: MonotonicTime, policy: Policy) -> SpecSet<K> {
  opaque

  claim every key: K { result.has(key) == @is_counting(key, now, policy) }

  @candidates.key_set().filter(key => @is_counting(key, now, policy))
}
