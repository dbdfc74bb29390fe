// What a damper knows about one parent.

import ./account { Account }
import ./open_waves { WaveNumber }
import ./policy { Policy }
import ./room { out_of_room }
import ./state { ByState, State }
import ./waves { Verdict, Waves }

pub type Parent<K: Key + Copy + Owned> {
  pub readonly account: Account,
  pub readonly key_count: Size,
  waves: ByState<Waves<K>>,
  keys: ProofOnly<SpecSet<K>>,
}

pub fn Parent.new() -> Parent<K> {
  Parent {
    account: Account.new(),
    key_count: 0,
    waves: ByState { down: Waves.new(), up: Waves.new() },
    keys: proof_only(SpecSet<K>()),
  }
}

// Decides whether a key's change is the parent's fault. The parent pays one penalty for each wave.
pub fn Parent.judge(
  edit self,
  key: K,
  state: State,
  last_wave: WaveNumber,
  new_wave: WaveNumber,
  quorum: Int,
  now: MonotonicTime,
  policy: Policy,
) -> Verdict<K> {
  claim if (old self).is_valid() and @has(key) { @is_valid() }
  claim if (old self).is_valid() and result is :began(_, siblings) {
    every sibling in siblings { sibling != key and @has(sibling) }
  }

  // The only wave that it can add is the one that begins.
  claim every to: State {
    every wave: WaveNumber {
      if @has_wave(to, wave) and not (old self).has_wave(to, wave) {
        result is :began(_, _) and wave == new_wave
      }
    }
  }

  verdict = @waves.of(state).observe(key, last_wave, new_wave, quorum, now, policy)
  if verdict is :began(_, _) { @account.charge(now, policy) }
  verdict
}

pub fn Parent.set_candidate(edit self, key: K, state: State, time: MonotonicTime) {
  claim if (old self).is_valid() and @has(key) { @is_valid() }

  @waves.of(state).set_candidate(key, time)
}

pub fn Parent.pardon(edit self, now: MonotonicTime) { @account.pardon(now) }

pub fn Parent.add_key(edit self, key: K) {
  claim if (old self).is_valid() and not (old self).has(key) { @is_valid() }

  @key_count = Size.of(@key_count + 1) else out_of_room()
  @keys = proof_only(@keys.with_key(key))
}

pub fn Parent.remove_key(edit self, key: K) {
  claim if (old self).is_valid() and (old self).has(key) { @is_valid() }

  @key_count = Size.of(@key_count - 1) else panic("a key leaves only a parent that it joined")
  @keys = proof_only(@keys.without(key))
  @waves.down.remove(key)
  @waves.up.remove(key)
}

// The claims above are written in terms of these definitions, which are never compiled.

// The count is right, and no key that has left still has a candidate.
pub spec fn Parent.is_valid(self) -> Bool {
  @key_count == @keys.size() and every key: K {
    if @waves.down.has_candidate(key) or @waves.up.has_candidate(key) { @keys.has(key) }
  }
}

pub spec fn Parent.has(self, key: K) -> Bool { @keys.has(key) }

pub spec fn Parent.candidate_at(self, state: State, key: K) -> MonotonicTime? {
  @waves.of(state).candidate_at(key)
}

pub spec fn Parent.has_wave(self, state: State, wave: WaveNumber) -> Bool {
  @waves.of(state).has(wave)
}

pub spec fn Parent.last_joined_at(self, state: State, wave: WaveNumber) -> MonotonicTime? {
  @waves.of(state).last_joined_at(wave)
}

pub spec fn Parent.counting_keys(
  self,
  state: State,
  now: MonotonicTime,
  policy: Policy,
) -> SpecSet<K> {
  @waves.of(state).counting_keys(now, policy)
}
