// The words that the damper's claims are written in, apart from those in payer_terms.stet. They're
// never compiled. Many say again what the code works out, and are kept apart from it so that one
// slip can't change both.

part of damper

// What's known about a key or a parent.

pub spec fn Damper.reported(self, key: K) -> State? { (try @keys.get(key)).phase.reported }

pub spec fn Damper.quiet_since(self, key: K) -> MonotonicTime? { @keys.get(key)?.changed_at }

spec fn Damper.parent(self, key: K) -> P? { (try @keys.get(key)).parent }

// The parts of a key that refunds, moves and its siblings' changes leave alone.
spec fn Damper.standing(self, key: K) -> (Phase, MonotonicTime)? {
  entry = try @keys.get(key)
  (entry.phase, entry.changed_at)
}

// What a key or a parent is charged with, which is nothing if it's unknown.
spec fn Damper.account(self, key: K) -> Account { @keys.get(key)?.account() else Account.new() }

spec fn Damper.parent_account(self, name: P) -> Account {
  @parents.account(name) else Account.new()
}

// The last wave to this state that a key was in, or 0 if there was none.
spec fn Damper.last_wave(self, key: K, state: State) -> WaveNumber {
  @keys.get(key)?.last_wave(state) else 0
}

spec fn Damper.all_keys(self) -> SpecSet<K> {
  opaque

  claim every key: K { result.has(key) == @keys.has(key) }

  SpecSet.of(SpecMap.of(@keys).keys())
}

// What a call leaves alone.

spec fn Damper.keeps_other_keys(self, before: Damper<K, P>, key: K) -> Bool {
  every other: K {
    other == key or identical(@keys.get(other), before.keys.get(other))
  }
}

spec fn Damper.keeps_parents(self, before: Damper<K, P>) -> Bool {
  @parents.newest_wave == before.parents.newest_wave and every name: P {
    identical(@parents.account(name), before.parents.account(name))
  }
}

spec fn Damper.keeps_other_accounts(self, before: Damper<K, P>, key: K) -> Bool {
  every other: K {
    other == key or identical(@account(other), before.account(other))
  }
}

// A parent that has lost its last key is gone, along with its account.
spec fn Damper.keeps_parent_accounts(self, before: Damper<K, P>, but: P?) -> Bool {
  every name: P {
    if but != name and @parents.account(name) is some(account) {
      identical(account, before.parent_account(name))
    }
  }
}

spec fn Damper.charges_nobody(self, before: Damper<K, P>) -> Bool {
  (every key: K { identical(@account(key), before.account(key)) })
    and @keeps_parent_accounts(before, but: none)
}

// No key's last wave has gone back to an earlier one.
spec fn Damper.remembers_waves(self, before: Damper<K, P>) -> Bool {
  every key: K {
    every state: State { @last_wave(key, state) >= before.last_wave(key, state) }
  }
}

spec fn Damper.keeps_last_waves(self, before: Damper<K, P>) -> Bool {
  every key: K {
    every state: State { @last_wave(key, state) == before.last_wave(key, state) }
  }
}

spec fn Damper.keeps_down_times(self, before: Damper<K, P>, but: K?) -> Bool {
  every key: K { but == key or @keeps_down_times_of(before, key) }
}

// When the key fell, and when it was last found down, are as they were.
spec fn Damper.keeps_down_times_of(self, before: Damper<K, P>, key: K) -> Bool {
  @fell_at(key) == before.fell_at(key) and @down_as_of(key) == before.down_as_of(key)
}

// What `report`, `advance` and `pardon` have in common.

// The clock has moved on to `now`, the update has all the news and the next release, and a recovery
// is published just when it may be.
pub spec fn Damper.is_right_update(
  self,
  update: Update<K>,
  before: Damper<K, P>,
  now: MonotonicTime,
) -> Bool {
  @now == max(before.now, now)
    and lists_the_news(update.changes, before, self)
    and @is_first_release(update.next_release)
    and @keeps_max_hold(now, update.next_release)
    and @withholds_only_if_needed()
    and every key: K {
      if before.published(key) == :down and @published(key) == :up { @may_recover(key) }
    }
}

// Each key has the state, the parent and the times that its reports had given it.
pub spec fn Damper.keeps_reports(self, before: Damper<K, P>) -> Bool {
  @keeps_down_times(before, but: none) and every key: K {
    @reported(key) == before.reported(key)
      and @parent(key) == before.parent(key)
      and @quiet_since(key) == before.quiet_since(key)
  }
}

// The changes name each key whose published state differs, once and in its latest state.
pub spec fn lists_the_news<K: Key + Copy + Owned, P: Key + Copy + Owned>(
  changes: [Change<K>],
  before: Damper<K, P>,
  after: Damper<K, P>,
) -> Bool {
  (every change in changes {
    after.reported(change.key) == change.state
      and after.published(change.key) == change.state
      and before.published(change.key) != change.state
  })
    and (every key: K {
      after.published(key) == before.published(key) or any change in changes { change.key == key }
    })
    and every i in 0..changes.size {
      every j in 0..i { changes[i].key != changes[j].key }
    }
}

// Which reports are stale.

// The latest time that a report of down has carried since the key last went down.
pub spec fn Damper.down_as_of(self, key: K) -> MonotonicTime? { (try @keys.get(key)).down_as_of }

pub spec fn Damper.is_stale(self, key: K, state: State, time: MonotonicTime) -> Bool {
  state == :up and @reported(key) == :down and @down_as_of(key) is some(latest) and time < latest
}

spec fn Damper.down_after_report(
  self,
  key: K,
  state: State,
  time: MonotonicTime,
) -> MonotonicTime? {
  if state == :up { return none }
  if @reported(key) == :down and @down_as_of(key) is some(was) { max(was, time) } else { time }
}

// Between calls nothing is due, so this then covers the keys too.
spec fn Damper.changes_nothing(self, before: Damper<K, P>) -> Bool {
  @now == before.now
    and identical(@parents, before.parents)
    and if before.has_nothing_due() { identical(@keys, before.keys) }
}

pub spec fn Damper.has_nothing_due(self) -> Bool {
  every key: K {
    if @release_time(key) is some(time) { time > @now }
  }
}

// When a key is released.

// The key has been quiet for `max_hold`, or neither it nor its parent is holding.
pub spec fn Damper.may_recover(self, key: K) -> Bool {
  entry = @keys.get(key) else return false
  if entry.changed_at + @policy.max_hold <= @now { return true }
  not entry.account().is_held(@now)
    and if entry.parent is some(name) and @parents.account(name) is some(shared) {
      not shared.is_held(@now)
    }
}

// Each key that may recover is published in its latest state.
pub spec fn Damper.withholds_only_if_needed(self) -> Bool {
  every key: K {
    if @may_recover(key) { @published(key) == @reported(key) }
  }
}

// A key that isn't published in its latest state has a release to come, which is no later than
// `max_hold` after its last change. So no key that has been quiet for that long is withheld.
pub spec fn Damper.keeps_max_hold(self, now: MonotonicTime, next_release: MonotonicTime?) -> Bool {
  every key: K {
    if @quiet_since(key) is some(since) and @published(key) != @reported(key) {
      next_release is some(time) and now < time <= since + @policy.max_hold
    }
  }
}

// A withheld key is due when it and its parent have both cooled, or `max_hold` after its last
// change if that's sooner. This is worked out without the schedule.
pub spec fn Damper.release_time(self, key: K) -> MonotonicTime? {
  entry = try @keys.get(key)
  if entry.phase.published == entry.phase.reported { return none }
  cooled = max(entry.account().held_until, @parents.held_until(entry.parent))
  min(max(cooled, entry.changed_at), entry.changed_at + @policy.max_hold)
}

// Some key is due at this time and none is due sooner, or it's none and no key is withheld.
pub spec fn Damper.is_first_release(self, next: MonotonicTime?) -> Bool {
  (next is none or any key: K { @release_time(key) == next }) and every key: K {
    if @release_time(key) is some(time) { next is some(first) and first <= time }
  }
}

// The keys that were due by now are no longer withheld, and nothing else has changed for the
// others.
pub spec fn Damper.released_on_time(self, before: Damper<K, P>) -> Bool {
  every key: K {
    @release_time(key)
      == if before.release_time(key) is some(time) and time > @now { some(time) } else { none }
  }
}

// Where the schedule should have a key, or none if it isn't withheld.
spec fn place_for<K: Key + Copy + Owned, P: Key + Copy + Owned>(
  entry: Entry<P>,
  parents: Parents<K, P>,
  policy: Policy,
) -> Place<P>? {
  if entry.phase != :withheld { return none }
  wait = Wait {
    key_cools_at: max(entry.account().held_until, entry.changed_at),
    parent_cools_at: parents.held_until(entry.parent),
    deadline: entry.changed_at + policy.max_hold,
  }

  Place { parent: entry.parent, wait }
}

// Which keys are in service, and what quorum that gives their parent.

// When a key fell, or none if it's up or has only ever been reported down.
spec fn Damper.fell_at(self, key: K) -> MonotonicTime? {
  (try @keys.get(key)).service_slot?.fell_at
}

spec fn Damper.fall_after_report(
  self,
  before: Damper<K, P>,
  key: K,
  state: State,
) -> MonotonicTime? {
  if state == :up { return none }
  if before.reported(key) == :up { @now } else { before.fell_at(key) }
}

// This is worked out without the counts.
spec fn Damper.is_in_service(self, key: K) -> Bool {
  @reported(key) == :up
    or @fell_at(key) is some(time)
      and (@now - time <= @policy.idle_after or @now - time <= @policy.window)
}

spec fn Damper.keys_in_service(self, name: P) -> SpecSet<K> {
  @all_keys().filter(key => @parent(key) == name and @is_in_service(key))
}

// Where `service` should have a key, or none if it's in service for no parent.
spec fn post_for<P: Key + Copy + Owned>(
  entry: Entry<P>,
  now: MonotonicTime,
  policy: Policy,
) -> Post<P>? {
  if entry.is_in_service(now, policy) { post_under(entry.parent, entry.service_slot) } else { none }
}

// Nothing differs but this parent's own quorum.
spec fn Damper.changes_only_quorum(self, before: Damper<K, P>, parent: P) -> Bool {
  @now == before.now
    and identical(@keys, before.keys)
    and identical(@parents, before.parents)
    and identical(@schedule, before.schedule)
    and identical(@service, before.service)
    and every other: P {
      other == parent or @own_quorums.get(other) == before.own_quorums.get(other)
    }
}
