// The parents that have at least one key. Each call takes a key's parent as it was reported, so it
// may be none.

import ./account { Account }
import ./entry { State }
import ./parent { Parent }
import ./policy { Policy }
import ./waves { Verdict }

pub type Parents<K: Key + Copy + Owned, P: Key + Copy + Owned> { by_name: Map<P, Parent<K>> }

pub fn Parents.new() -> Parents<K, P> { Parents { by_name: Map() } }

pub fn Parents.account(self, name: P) -> Account? { @by_name.get(name)?.account }

// When a parent's latest hold ends or ended.
pub fn Parents.cools_at(self, parent: P?) -> MonotonicTime {
  name = parent else return MonotonicTime.distant_past()
  @by_name[name].account.held_until
}

pub fn Parents.join(edit self, parent: P?) {
  if parent is some(name) { @by_name.get_or_insert(name, Parent.new()).add_key() }
}

// Takes a key away from its parent, which is forgotten with its last key.
pub fn Parents.leave(edit self, key: K, parent: P?) {
  name = parent else return
  @by_name[name].remove_key(key)
  if @by_name[name].key_count == 0 { @by_name.swap_remove(name) }
}

// Decides whether a key's change is its parent's fault.
pub fn Parents.judge(
  edit self,
  key: K,
  parent: P?,
  state: State,
  now: MonotonicTime,
  policy: Policy,
) -> Verdict<K> {
  name = parent else return :alone
  @by_name[name].judge(key, state, now, policy)
}

// Whether a key is in a parent's latest wave to this state.
pub spec fn Parents.wave_has(self, name: P, key: K, state: State) -> Bool {
  @by_name.get(name) is some(parent) and parent.wave_has(key, state)
}
