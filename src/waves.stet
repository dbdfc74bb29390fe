// Finds waves: changes by several siblings to the same state at about the same time.
//
// A wave begins when `quorum` different keys have changed within `window`. Others can join it for
// as long as each comes within `window` of the one before, so a slow reboot is a single wave. A key
// joins a wave only once, so that one which flaps by itself can't hide in it.

import ./policy { Policy }

pub type Verdict<K> =
  | alone           // The change is in no wave, though it may yet help to begin one.
  | joined          // The change is in a wave that had already begun.
  | began(List<K>)  // The change began a wave, along with the latest changes of these other keys.

// Whether `member` is in the latest wave after this verdict on `key`.
pub spec fn Verdict.includes<K: Key>(self, member: K, key: K, was_member: Bool) -> Bool {
  match self {
    :alone => was_member
    :joined => member == key or was_member
    :began(siblings) => member == key or siblings.has(member)
  }
}

data Suspect<K> { key: K, changed_at: MonotonicTime }

// Watches the changes to one state among the keys of one parent.
pub type Waves<K: Key + Copy + Owned> {
  // The keys whose latest change is in no wave. There are always fewer than `quorum`.
  suspects: List<Suspect<K>>,

  // The keys in the latest wave, and when the last of them joined.
  pub readonly members: Set<K>,
  last_joined_at: MonotonicTime?,
}

pub fn Waves.new() -> Waves<K> { Waves { suspects: [], members: Set(), last_joined_at: none } }

pub spec fn Waves.is_suspect(self, key: K) -> Bool {
  any suspect in @suspects { suspect.key == key }
}

// The other keys that changed within the window, and are in no wave.
spec fn Waves.recent(self, key: K, now: MonotonicTime, policy: Policy) -> [Suspect<K>] {
  @suspects.filter(suspect => suspect.key != key and now - suspect.changed_at <= policy.window)
}

pub fn Waves.observe(edit self, key: K, now: MonotonicTime, policy: Policy) -> Verdict<K> {
  spec recent = (old self).recent(key, now, policy)
  spec can_join = old @last_joined_at is some(time)
    and now - time <= policy.window
    and not (old @members).has(key)

  // Each key that counts toward the quorum is named for a refund, and no other is.
  claim match result {
    :joined => can_join and @suspects == recent and @last_joined_at == now
    :alone => not can_join
      and recent.size + 1 < policy.quorum
      and @suspects == recent + [Suspect { key, changed_at: now }]
      and @last_joined_at == old @last_joined_at
    :began(siblings) => not can_join
      and recent.size + 1 >= policy.quorum
      and siblings == recent.map(suspect => suspect.key)
      and @suspects.is_empty()
      and @last_joined_at == now
  }

  claim every member: K {
    @members.has(member) == result.includes(member, key, (old @members).has(member))
  }

  claim if result is :joined { not (old @members).has(key) }
  claim every other: K {
    if @is_suspect(other) { other == key or (old self).is_suspect(other) }
  }

  claim if result is :began(siblings) {
    every sibling in siblings { sibling != key and (old self).is_suspect(sibling) }
  }

  @suspects.retain(suspect => suspect.key != key and now - suspect.changed_at <= policy.window)
  if @last_joined_at is some(time) and now - time <= policy.window and not @members.has(key) {
    @members.add(key)
    @last_joined_at = now
    return :joined
  }

  if @suspects.size + 1 < policy.quorum {
    @suspects.push(Suspect { key, changed_at: now })
    return :alone
  }

  others = @suspects.map(suspect => suspect.key)
  @suspects.clear()
  @members = Set.of(others)
  @members.add(key)
  @last_joined_at = now
  :began(others)
}

// Forgets a key that has left the parent.
pub fn Waves.remove(edit self, key: K) {
  claim every other: K {
    if @is_suspect(other) { other != key and (old self).is_suspect(other) }
  }

  @suspects.retain(suspect => suspect.key != key)
  _ = @members.swap_remove(key)
}
