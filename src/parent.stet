// What a damper knows about one parent.

import ./account { Account }
import ./entry { State }
import ./policy { Policy }
import ./waves { Verdict, Waves }

pub type Parent<K: Key + Copy + Owned> {
  pub readonly account: Account,
  pub readonly key_count: Size,
  falls: Waves<K>,
  recoveries: Waves<K>,
}

pub fn Parent.new() -> Parent<K> {
  Parent { account: Account.new(), key_count: 0, falls: Waves.new(), recoveries: Waves.new() }
}

// Decides whether a key's change is the parent's fault. The parent pays one penalty for each wave.
pub fn Parent.judge(
  edit self,
  key: K,
  state: State,
  now: MonotonicTime,
  policy: Policy,
) -> Verdict<K> {
  edit waves = if state == :down { @falls } else { @recoveries }
  verdict = waves.observe(key, now, policy)
  if verdict is :began(_) { @account.charge(now, policy) }
  verdict
}

pub fn Parent.add_key(edit self) { @key_count += 1 }

pub fn Parent.remove_key(edit self, key: K) {
  require @key_count > 0

  @key_count -= 1
  @falls.remove(key)
  @recoveries.remove(key)
}

// Whether a key is in the latest wave to this state.
pub spec fn Parent.wave_has(self, key: K, state: State) -> Bool {
  if state == :down { @falls.members.has(key) } else { @recoveries.members.has(key) }
}
