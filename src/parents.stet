// The parents that have at least one key. Each call takes a key's parent as it was reported, so it
// may be none.

import ./account { Account }
import ./open_waves { WaveNumber }
import ./parent { Parent }
import ./policy { Policy }
import ./room { out_of_room }
import ./state { State }
import ./waves { Verdict }

pub type Parents<K: Key + Copy + Owned, P: Key + Copy + Owned> {
  by_name: Map<P, Parent<K>>,

  // The last wave that any parent was charged for.
  pub readonly newest_wave: WaveNumber,
}

pub fn Parents.new() -> Parents<K, P> {
  claim result.is_valid()

  Parents { by_name: Map(), newest_wave: 0 }
}

pub fn Parents.account(self, name: P) -> Account? { @by_name.get(name)?.account }

// When a parent's latest hold ends or ended.
pub fn Parents.cools_at(self, parent: P?) -> MonotonicTime {
  claim result == @held_until(parent)

  name = parent else return MonotonicTime.distant_past()
  @known(name).account.held_until
}

pub fn Parents.join(edit self, key: K, parent: P?) {
  claim if (old self).is_valid() and (if parent is some(name) { not (old self).has(name, key) }) {
    @is_valid()
  }

  claim every name: P {
    every other: K {
      @has(name, other) == ((old self).has(name, other) or (parent == name and other == key))
    }
  }

  claim every name: P {
    identical(
      @account(name),
      if parent == name {
        (old self).account(name) else Account.new()
      } else {
        (old self).account(name)
      },
    )
  }

  claim every name: P { @keeps_waves(old self, name) }
  claim @adds_no_candidate(old self, but: none) and (old self).adds_no_candidate(self, but: none)
  claim if (old self).is_valid() and parent is some(name) and not (old self).has(name, key) {
    every state: State { @candidate_at(parent, state, key) is none }
  }

  if parent is some(name) { @by_name.get_or_insert(name, Parent.new()).add_key(key) }
}

// Takes a key away from its parent, which is forgotten with its last key. It's inline so that the
// prover can rule out its panics from what `Damper.forget` knows.
pub inline fn Parents.leave(edit self, key: K, parent: P?) {
  claim if (old self).fits(key, parent) {
    @is_valid() and every name: P {
      every other: K {
        @has(name, other) == ((old self).has(name, other) and not (parent == name and other == key))
      }
    }
  }

  claim every name: P {
    identical(@account(name), (old self).account(name))
      or (parent == name and @account(name) is none)
  }

  claim every name: P { parent == name or @keeps_waves(old self, name) }
  claim @adds_no_candidate(old self, but: none)
  claim if (old self).fits(key, parent) {
    every name: P? {
      every state: State {
        every other: K {
          other == key
            or @candidate_at(name, state, other) == (old self).candidate_at(name, state, other)
        }
      }
    }
  }

  name = parent else return
  edit former = @known(name)
  former.remove_key(key)
  if former.key_count == 0 { @by_name.swap_remove(name) }
}

// Decides whether a key's change is its parent's fault.
pub fn Parents.judge(
  edit self,
  key: K,
  parent: P?,
  state: State,
  last_wave: WaveNumber,
  quorum: Int,
  now: MonotonicTime,
  policy: Policy,
) -> Verdict<K> {
  claim if (old self).fits(key, parent) { @is_valid() }
  claim every name: P {
    every other: K { @has(name, other) == (old self).has(name, other) }
  }

  claim if (old self).is_valid() and result is :began(_, siblings) {
    parent is some(name) and every sibling in siblings { sibling != key and @has(name, sibling) }
  }

  // A wave takes one change from each sibling, and each is inside the window.
  claim if result is :began(_, _) {
    every other: K { other == key or @candidate_at(parent, state, other) is none }
  }

  claim if result is :began(_, siblings) {
    (every i in 0..siblings.size {
      every j in 0..i { siblings[i] != siblings[j] }
    })
      and every sibling in siblings {
        (old self).candidate_at(parent, state, sibling) is some(time)
          and now - time <= policy.window
      }
  }

  claim @adds_no_candidate(old self, but: (key, state))
  claim if @candidate_at(parent, state, key) is some(time) {
    if result is :alone { time == now } else { (old self).candidate_at(parent, state, key) == time }
  }

  // Any other change that's inside the window goes on counting.
  claim if result is :alone and parent is not none { @candidate_at(parent, state, key) == now }
  claim every name: P? {
    every to: State {
      every other: K {
        if (old self).candidate_at(name, to, other) is some(time) and now - time <= policy.window {
          is_replaced = match result {
            :alone => other == key
            :joined(_) => false
            :began(_, siblings) => siblings.has(other)
          }

          (name == parent and to == state and is_replaced) or @candidate_at(name, to, other) == time
        }
      }
    }
  }

  claim if parent is some(name) {
    (result is :began(_, _))
      == (not (old self).can_join(name, state, last_wave, now, policy)
        and (old self).counting_keys(name, state, now, policy).with_key(key).size() >= quorum)
  }

  // A parent is charged once if a wave begins, and otherwise no parent is.
  claim every name: P {
    if parent == name and result is :began(_, _) {
      identical(
        @account(name),
        (old self).account(name).map(account => account.charged(now, policy)),
      )
    } else {
      identical(@account(name), (old self).account(name))
    }
  }

  claim match result {
    :alone => @newest_wave == old @newest_wave
    :joined(wave) => @newest_wave == old @newest_wave
      and last_wave < wave
      and (if (old self).is_valid() { wave <= @newest_wave })
      and parent is some(name)
      and (old self).has_wave(name, state, wave)
    :began(wave, _) => @newest_wave == old @newest_wave + 1
      and wave == @newest_wave
      and parent is some(name)
      and @has_wave(name, state, wave)
  }

  name = parent else return :alone
  new_wave = @newest_wave.checked_add(1) else out_of_room()
  verdict = @known(name).judge(key, state, last_wave, new_wave, quorum, now, policy)
  if verdict is :began(_, _) { @newest_wave = new_wave }
  verdict
}

// Makes an earlier change the key's latest candidate, in place of one that a wave has just taken.
pub fn Parents.set_candidate(edit self, key: K, parent: P?, state: State, time: MonotonicTime) {
  claim if (old self).fits(key, parent) { @is_valid() }
  claim every name: P {
    identical(@account(name), (old self).account(name))
      and every other: K { @has(name, other) == (old self).has(name, other) }
  }

  claim @adds_no_candidate(old self, but: (key, state))
  claim (old self).adds_no_candidate(self, but: (key, state))
  claim parent is none or @candidate_at(parent, state, key) == time

  if parent is some(name) { @known(name).set_candidate(key, state, time) }
}

// Clears a parent's account, and leaves its keys and its waves as they are.
pub fn Parents.pardon(edit self, name: P, now: MonotonicTime) {
  claim if (old self).is_valid() { @is_valid() }
  claim @keeps_all_but_account(old self, name)

  if edit @by_name.get(name) is some(parent) { parent.pardon(now) }
}

fn Parents.known(self, name: P) -> edit Parent<K> {
  @by_name.get(name) else panic("a parent is kept for as long as it has a key")
}

// The claims above are written in terms of these definitions, which are never compiled.

pub spec fn Parents.is_valid(self) -> Bool {
  opaque

  every name: P {
    if @by_name.get(name) is some(parent) {
      parent.is_valid() and parent.key_count > 0 and every state: State {
        every wave: WaveNumber {
          if parent.has_wave(state, wave) { wave <= @newest_wave }
        }
      }
    }
  }
}

// The parents are valid, and this one has the key.
pub spec fn Parents.fits(self, key: K, parent: P?) -> Bool {
  @is_valid() and if parent is some(name) { @has(name, key) }
}

// What `cools_at` returns, with an answer for a parent that isn't here.
pub spec fn Parents.held_until(self, parent: P?) -> MonotonicTime {
  if parent is some(name) and @account(name) is some(account) {
    account.held_until
  } else {
    MonotonicTime.distant_past()
  }
}

pub spec fn Parents.has(self, name: P, key: K) -> Bool {
  @by_name.get(name) is some(parent) and parent.has(key)
}

pub spec fn Parents.has_wave(self, name: P, state: State, wave: WaveNumber) -> Bool {
  @by_name.get(name) is some(parent) and parent.has_wave(state, wave)
}

pub spec fn Parents.keeps_waves(self, before: Parents<K, P>, name: P) -> Bool {
  every state: State {
    every wave: WaveNumber {
      @has_wave(name, state, wave) == before.has_wave(name, state, wave)
        and @last_joined_at(name, state, wave) == before.last_joined_at(name, state, wave)
    }
  }
}

// Each parent has the same keys, waves and candidates, and only this one's account may differ.
pub spec fn Parents.keeps_all_but_account(self, before: Parents<K, P>, changed: P) -> Bool {
  @newest_wave == before.newest_wave
    and (@account(changed) is none) == (before.account(changed) is none)
    and @adds_no_candidate(before, but: none)
    and before.adds_no_candidate(self, but: none)
    and every name: P {
      (name == changed or identical(@account(name), before.account(name)))
        and @keeps_waves(before, name)
        and every key: K { @has(name, key) == before.has(name, key) }
    }
}

spec fn Parents.last_joined_at(self, name: P, state: State, wave: WaveNumber) -> MonotonicTime? {
  (try @by_name.get(name)).last_joined_at(state, wave)
}

// A wave that's later than `last_wave` is open.
pub spec fn Parents.can_join(
  self,
  name: P,
  state: State,
  last_wave: WaveNumber,
  now: MonotonicTime,
  policy: Policy,
) -> Bool {
  any wave: WaveNumber {
    wave > last_wave
      and @last_joined_at(name, state, wave) is some(time)
      and now - time <= policy.window
  }
}

pub spec fn Parents.counting_keys(
  self,
  name: P,
  state: State,
  now: MonotonicTime,
  policy: Policy,
) -> SpecSet<K> {
  opaque

  claim every key: K {
    result.has(key)
      == (@candidate_at(name, state, key) is some(time) and now - time <= policy.window)
  }

  @by_name.get(name)?.counting_keys(state, now, policy) else SpecSet<K>()
}

// The time of a key's latest candidate, as its parent has it.
pub spec fn Parents.candidate_at(self, parent: P?, state: State, key: K) -> MonotonicTime? {
  opaque

  claim parent is not none or result is none

  (try @by_name.get(try parent)).candidate_at(state, key)
}

pub spec fn Parents.adds_no_candidate(self, before: Parents<K, P>, but: (K, State)?) -> Bool {
  every parent: P? {
    every state: State {
      every key: K {
        if but != (key, state) and @candidate_at(parent, state, key) is some(time) {
          before.candidate_at(parent, state, key) == time
        }
      }
    }
  }
}
