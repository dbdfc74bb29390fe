// What a damper knows about one parent.

import ./account { Account }
import ./entry { State }
import ./open_waves { WaveNumber }
import ./policy { Policy }
import ./room { out_of_room }
import ./waves { Verdict, Waves }

pub type Parent<K: Key + Copy + Owned> {
  pub readonly account: Account,
  pub readonly key_count: Size,
  falls: Waves<K>,
  recoveries: Waves<K>,
  keys: ProofOnly<SpecSet<K>>,
}

// The count is right, and no key that has left is still suspected.
pub spec fn Parent.is_valid(self) -> Bool {
  @key_count == @keys.size() and every key: K {
    if @falls.is_suspect(key) or @recoveries.is_suspect(key) { @keys.has(key) }
  }
}

pub spec fn Parent.has(self, key: K) -> Bool { @keys.has(key) }

pub fn Parent.new() -> Parent<K> {
  Parent {
    account: Account.new(),
    key_count: 0,
    falls: Waves.new(),
    recoveries: Waves.new(),
    keys: proof_only(SpecSet<K>()),
  }
}

// Decides whether a key's change is the parent's fault. The parent pays one penalty for each wave.
pub fn Parent.judge(
  edit self,
  key: K,
  state: State,
  last_wave: WaveNumber,
  new_wave: WaveNumber,
  quorum: Int,
  now: MonotonicTime,
  policy: Policy,
) -> Verdict<K> {
  claim if (old self).is_valid() and @has(key) { @is_valid() }
  claim if (old self).is_valid() and result is :began(_, siblings) {
    every sibling in siblings { sibling != key and @has(sibling) }
  }

  edit waves = if state == :down { @falls } else { @recoveries }
  verdict = waves.observe(key, last_wave, new_wave, quorum, now, policy)
  if verdict is :began(_, _) { @account.charge(now, policy) }
  verdict
}

pub fn Parent.suspect(edit self, key: K, state: State, time: MonotonicTime) {
  claim if (old self).is_valid() and @has(key) { @is_valid() }

  edit waves = if state == :down { @falls } else { @recoveries }
  waves.suspect(key, time)
}

pub fn Parent.pardon(edit self, now: MonotonicTime) { @account.pardon(now) }

pub fn Parent.add_key(edit self, key: K) {
  claim if (old self).is_valid() and not (old self).has(key) { @is_valid() }

  @key_count = Size.of(@key_count + 1) else out_of_room()
  @keys = proof_only(@keys.with_key(key))
}

pub inline fn Parent.remove_key(edit self, key: K) {
  claim if (old self).is_valid() and (old self).has(key) { @is_valid() }

  @key_count = Size.of(@key_count - 1) else panic("a key leaves only a parent that it joined")
  @keys = proof_only(@keys.without(key))
  @falls.remove(key)
  @recoveries.remove(key)
}

pub spec fn Parent.suspected_at(self, state: State, key: K) -> MonotonicTime? {
  if state == :down { @falls.suspected_at(key) } else { @recoveries.suspected_at(key) }
}

pub spec fn Parent.has_wave(self, state: State, wave: WaveNumber) -> Bool {
  if state == :down { @falls.has(wave) } else { @recoveries.has(wave) }
}

pub spec fn Parent.last_joined_at(self, state: State, wave: WaveNumber) -> MonotonicTime? {
  if state == :down { @falls.last_joined_at(wave) } else { @recoveries.last_joined_at(wave) }
}

pub spec fn Parent.recent_keys(
  self,
  state: State,
  now: MonotonicTime,
  policy: Policy,
) -> SpecSet<K> {
  if state == :down {
    @falls.recent_keys(now, policy)
  } else {
    @recoveries.recent_keys(now, policy)
  }
}
