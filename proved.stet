// The proofs of two main rules in NOTES.md, which span several calls and so aren't claims on one:
// - Rule 5, that sleeping until the next release misses nothing, and doesn't wake for nothing.
// - Rule 12, that a key whose newest report says down is published as down.
//
// Users can't import this file.

import ./damper { Damper, ParentQuorum, Policy, State, Update }

// A generic function is proved for the types that it's called with. So the calls below have the
// damper proved for Text keys and parents.
type Named = Damper<Text, Text>

pub fn create(policy: Policy) -> Named { Named.new(policy) }
pub fn advance(edit named: Named, now: MonotonicTime) -> Update<Text> { named.advance(now) }
pub fn forget(edit named: Named, key: Text) -> Bool { named.forget(key) }
pub fn parent_quorum(named: Named, parent: Text) -> ParentQuorum { named.parent_quorum(parent) }
pub fn set_quorum(edit named: Named, parent: Text, quorum: Int) { named.set_quorum(parent, quorum) }
pub fn clear_quorum(edit named: Named, parent: Text) -> Bool { named.clear_quorum(parent) }

pub fn pardon(edit named: Named, parent: Text, now: MonotonicTime) -> Update<Text> {
  named.pardon(parent, now)
}

pub fn report(
  edit named: Named,
  key: Text,
  parent: Text?,
  state: State,
  now: MonotonicTime,
) -> Update<Text> {
  named.report(key, parent, state, now)
}

// Rule 5: a caller that sleeps until `next_release` doesn't wake for nothing.
pub fn waking_releases_a_key(edit named: Named, now: MonotonicTime) -> Bool {
  claim result

  time = named.next_release() else return true
  now < time or not named.advance(now).changes.is_empty()
}

// Nor does it miss anything. After any report, there's nothing to publish until the time it names.
pub fn sleeping_misses_nothing(
  edit named: Named,
  key: Text,
  parent: Text?,
  state: State,
  now: MonotonicTime,
  later: MonotonicTime,
) -> Bool {
  claim result

  next = named.report(key, parent, state, now).next_release
  if next is some(time) and time <= later { return true }
  update = named.advance(later)
  update.changes.is_empty() and update.next_release == next
}

// Each call that can change a damper.
pub type Call =
  | report(Text, Text?, State, MonotonicTime)
  | advance(MonotonicTime)
  | pardon(Text, MonotonicTime)
  | forget(Text)
  | set_quorum(Text, Int)
  | clear_quorum(Text)

// Rule 12: whatever came before a report of down, its key stays published as down until it's
// forgotten, or is reported up with a time that's at least as late.
pub fn newest_down_stands(
  edit named: Named,
  key: Text,
  parent: Text?,
  time: MonotonicTime,
  calls: [Call],
) -> Bool {
  claim result

  _ = named.report(key, parent, :down, time)
  for call in calls {
    invariant is_down_as_of(named, key, time)

    if call.supersedes(key, time) { return true }
    make(edit named, call)
  }

  named.published(key) == :down
}

fn Call.supersedes(self, key: Text, time: MonotonicTime) -> Bool {
  match self {
    :report(other, _, state, now) => other == key and state == :up and now >= time
    :forget(other) => other == key
    else => false
  }
}

fn make(edit named: Named, call: Call) {
  claim every key: Text {
    every time: MonotonicTime {
      if is_down_as_of(old named, key, time) and not call.supersedes(key, time) {
        is_down_as_of(named, key, time)
      }
    }
  }

  match call {
    :report(key, parent, state, now) => _ = named.report(key, parent, state, now)
    :advance(now) => _ = named.advance(now)
    :pardon(parent, now) => _ = named.pardon(parent, now)
    :forget(key) => named.forget(key)
    :set_quorum(parent, quorum) => named.set_quorum(parent, quorum) catch _ {}
    :clear_quorum(parent) => named.clear_quorum(parent)
  }
}

spec fn is_down_as_of(named: Named, key: Text, time: MonotonicTime) -> Bool {
  named.reported(key) == :down and named.down_as_of(key) is some(latest) and latest >= time
}
