// Withholds the recovery of keys that keep going down and coming back, such as links or servers.
//
// A damper reads no clock and starts no timer. Pass the time to each call, publish the changes that
// it returns, and call `advance` at the next release time that it names.

pub module

import ./src/account { Account }
import ./src/entry as entries { Entry }
import ./src/policy as policies
import ./src/timers { Timers }

pub type Policy = policies.Policy
pub type PolicyError = policies.PolicyError
pub type State = entries.State

pub data Change<K> { key: K, state: State }

pub data Update<K> {
  // The changes to publish now. Each is returned only once.
  changes: List<Change<K>>,

  // When to call `advance`, or none if no key is withheld. It replaces any earlier answer.
  next_release: MonotonicTime?,
}

// K is the type of the keys.
pub type Damper<K: Key + Copy + Owned> {
  pub readonly policy: Policy,

  // The latest time that `report` or `advance` has been given.
  now: MonotonicTime,
  keys: Map<K, Entry>,

  // When each withheld key will have cooled.
  cooling: Timers<K>,
}

pub fn Damper.new(policy: Policy = Policy {}) -> Damper<K> fails PolicyError {
  policies.check(policy)
  Damper { policy, now: MonotonicTime.distant_past(), keys: Map(), cooling: Timers.new() }
}

// Records a key's state, and returns what to publish, including any releases that are due.
//
// A key's first report is published and costs nothing. Repeating its state has no effect on it, so
// it's safe to report every poll. A time that's earlier than one already given counts as that one.
pub fn Damper.report(edit self, key: K, state: State, now: MonotonicTime) -> Update<K> {
  @now = max(@now, now)

  // The report is recorded before anything is released, so that an overdue recovery isn't
  // published by the same call that says the key is down.
  var changes = List<Change<K>>()
  if @record(key, state) { changes.push(Change { key, state }) }
  @release_due(edit changes)
  Update { changes, next_release: @next_release() }
}

// Releases the keys that are due by `now`, earliest first.
pub fn Damper.advance(edit self, now: MonotonicTime) -> Update<K> {
  @now = max(@now, now)
  var changes = List<Change<K>>()
  @release_due(edit changes)
  Update { changes, next_release: @next_release() }
}

// When the next key will be released if nothing more is reported, or none if no key is withheld.
pub fn Damper.next_release(self) -> MonotonicTime? { @cooling.first()?.time }

// Returns true if the state is to be published at once. A recovery never is: it's queued, and
// leaves the queue in the same call if nothing holds it.
fn Damper.record(edit self, key: K, state: State) -> Bool {
  edit entry = @keys.get(key) else {
    @keys[key] = Entry { phase: if state == :up { :up } else { :down }, account: Account.new() }
    return true
  }

  if entry.phase.reported == state { return false }
  was_published_up = entry.phase == :up
  entry.account.charge(@now, @policy)
  match state {
    :down => {
      entry.phase = :down
      @cooling.cancel(key)
    }
    :up => {
      entry.phase = :withheld
      @cooling.set(key, max(entry.account.held_until, @now))
    }
  }

  was_published_up
}

fn Damper.release_due(edit self, edit changes: List<Change<K>>) {
  while @cooling.first() is some(timer) and timer.time <= @now {
    @cooling.cancel(timer.key)
    @keys[timer.key].phase = :up
    changes.push(Change { key: timer.key, state: :up })
  }
}
