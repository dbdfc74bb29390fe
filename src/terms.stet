// The definitions that damper.stet's claims are written in. They're never compiled.

part of damper

pub spec fn Damper.reported(self, key: K) -> State? { (try @keys.get(key)).phase.reported }

pub spec fn Damper.quiet_since(self, key: K) -> MonotonicTime? { @keys.get(key)?.changed_at }

spec fn Damper.parent(self, key: K) -> P? { (try @keys.get(key)).parent }

// The parts of a key that refunds, moves and its siblings' changes leave alone.
spec fn Damper.standing(self, key: K) -> (Phase, MonotonicTime)? {
  entry = try @keys.get(key)
  (entry.phase, entry.changed_at)
}

spec fn Damper.keeps_other_keys(self, before: Damper<K, P>, key: K) -> Bool {
  every other: K {
    other == key or identical(@keys.get(other), before.keys.get(other))
  }
}

// What `report`, `advance` and `pardon` have in common.

// The clock has moved on to `now`, the update has all the news and the next release, and a recovery
// is published just when it may be.
pub spec fn Damper.is_right_update(
  self,
  update: Update<K>,
  before: Damper<K, P>,
  now: MonotonicTime,
) -> Bool {
  @now == max(before.now, now)
    and lists_the_news(update.changes, before, self)
    and @is_first_release(update.next_release)
    and @keeps_max_hold(now, update.next_release)
    and @withholds_only_if_needed()
    and every key: K {
      if before.published(key) == :down and @published(key) == :up { @may_recover(key) }
    }
}

// Each key has the state, the parent and the times that its reports had given it.
pub spec fn Damper.keeps_reports(self, before: Damper<K, P>) -> Bool {
  @keeps_down_times(before, but: none) and every key: K {
    @reported(key) == before.reported(key)
      and @parent(key) == before.parent(key)
      and @quiet_since(key) == before.quiet_since(key)
  }
}

// The changes name each key whose published state differs, once and in its latest state.
pub spec fn lists_the_news<K: Key + Copy + Owned, P: Key + Copy + Owned>(
  changes: [Change<K>],
  before: Damper<K, P>,
  after: Damper<K, P>,
) -> Bool {
  (every change in changes {
    after.reported(change.key) == change.state
      and after.published(change.key) == change.state
      and before.published(change.key) != change.state
  })
    and (every key: K {
      after.published(key) == before.published(key) or any change in changes { change.key == key }
    })
    and every i in 0..changes.size {
      every j in 0..i { changes[i].key != changes[j].key }
    }
}

// Which reports are stale.

// The latest time that a report of down has carried since the key last went down.
pub spec fn Damper.down_as_of(self, key: K) -> MonotonicTime? { (try @keys.get(key)).down_as_of }

pub spec fn Damper.is_stale(self, key: K, state: State, time: MonotonicTime) -> Bool {
  state == :up and @reported(key) == :down and @down_as_of(key) is some(latest) and time < latest
}

spec fn Damper.down_after_report(
  self,
  key: K,
  state: State,
  time: MonotonicTime,
) -> MonotonicTime? {
  if state == :up { return none }
  if @reported(key) == :down and @down_as_of(key) is some(was) { max(was, time) } else { time }
}

// Between calls nothing is due, so this then covers the keys too.
spec fn Damper.changes_nothing(self, before: Damper<K, P>) -> Bool {
  @now == before.now
    and identical(@parents, before.parents)
    and if before.has_nothing_due() { identical(@keys, before.keys) }
}

pub spec fn Damper.has_nothing_due(self) -> Bool {
  every key: K {
    if @release_time(key) is some(time) { time > @now }
  }
}

// When a key is released.

// The key has been quiet for `max_hold`, or neither it nor its parent is holding.
pub spec fn Damper.may_recover(self, key: K) -> Bool {
  entry = @keys.get(key) else return false
  if entry.changed_at + @policy.max_hold <= @now { return true }
  not entry.account().is_held(@now)
    and if entry.parent is some(name) and @parents.account(name) is some(shared) {
      not shared.is_held(@now)
    }
}

// Each key that may recover is published in its latest state.
pub spec fn Damper.withholds_only_if_needed(self) -> Bool {
  every key: K {
    if @may_recover(key) { @published(key) == @reported(key) }
  }
}

// A key that isn't published in its latest state has a release to come, which is no later than
// `max_hold` after its last change. So no key that has been quiet for that long is withheld.
pub spec fn Damper.keeps_max_hold(self, now: MonotonicTime, next_release: MonotonicTime?) -> Bool {
  every key: K {
    if @quiet_since(key) is some(since) and @published(key) != @reported(key) {
      next_release is some(time) and now < time <= since + @policy.max_hold
    }
  }
}

// A withheld key is due when it and its parent have both cooled, or `max_hold` after its last
// change if that's sooner. This is worked out without the schedule.
pub spec fn Damper.release_time(self, key: K) -> MonotonicTime? {
  entry = try @keys.get(key)
  if entry.phase.published == entry.phase.reported { return none }
  cooled = max(entry.account().held_until, @parents.held_until(entry.parent))
  min(max(cooled, entry.changed_at), entry.changed_at + @policy.max_hold)
}

// Some key is due at this time and none is due sooner, or it's none and no key is withheld.
pub spec fn Damper.is_first_release(self, next: MonotonicTime?) -> Bool {
  (next is none or any key: K { @release_time(key) == next }) and every key: K {
    if @release_time(key) is some(time) { next is some(first) and first <= time }
  }
}

// The keys that were due by now are no longer withheld, and nothing else has changed for the
// others.
pub spec fn Damper.released_on_time(self, before: Damper<K, P>) -> Bool {
  every key: K {
    @release_time(key)
      == if before.release_time(key) is some(time) and time > @now { some(time) } else { none }
  }
}

// Where the schedule should have a key, or none if it isn't withheld.
spec fn place_for<K: Key + Copy + Owned, P: Key + Copy + Owned>(
  entry: Entry<P>,
  parents: Parents<K, P>,
  policy: Policy,
) -> Place<P>? {
  if entry.phase != :withheld { return none }
  wait = Wait {
    key_cools_at: max(entry.account().held_until, entry.changed_at),
    parent_cools_at: parents.held_until(entry.parent),
    deadline: entry.changed_at + policy.max_hold,
  }

  Place { parent: entry.parent, wait }
}

// Which keys are in service, and what quorum that gives their parent.

// When a key fell, or none if it's up or has only ever been reported down.
spec fn Damper.fell_at(self, key: K) -> MonotonicTime? {
  (try @keys.get(key)).service_slot?.fell_at
}

spec fn Damper.keeps_down_times(self, before: Damper<K, P>, but: K?) -> Bool {
  every key: K { but == key or @keeps_down_times_of(before, key) }
}

// When the key fell, and when it was last found down, are as they were.
spec fn Damper.keeps_down_times_of(self, before: Damper<K, P>, key: K) -> Bool {
  @fell_at(key) == before.fell_at(key) and @down_as_of(key) == before.down_as_of(key)
}

spec fn Damper.fall_after_report(
  self,
  before: Damper<K, P>,
  key: K,
  state: State,
) -> MonotonicTime? {
  if state == :up { return none }
  if before.reported(key) == :up { @now } else { before.fell_at(key) }
}

// This is worked out without the counts.
spec fn Damper.is_in_service(self, key: K) -> Bool {
  @reported(key) == :up
    or @fell_at(key) is some(time)
      and (@now - time <= @policy.idle_after or @now - time <= @policy.window)
}

spec fn Damper.keys_in_service(self, name: P) -> SpecSet<K> {
  @all_keys().filter(key => @parent(key) == name and @is_in_service(key))
}

spec fn Damper.all_keys(self) -> SpecSet<K> {
  opaque

  claim every key: K { result.has(key) == @keys.has(key) }

  SpecSet.of(SpecMap.of(@keys).keys())
}

// Where `service` should have a key, or none if it's in service for no parent.
spec fn post_for<P: Key + Copy + Owned>(
  entry: Entry<P>,
  now: MonotonicTime,
  policy: Policy,
) -> Post<P>? {
  if entry.is_in_service(now, policy) { post_under(entry.parent, entry.service_slot) } else { none }
}

// Nothing differs but this parent's own quorum.
spec fn Damper.changes_only_quorum(self, before: Damper<K, P>, parent: P) -> Bool {
  @now == before.now
    and identical(@keys, before.keys)
    and identical(@parents, before.parents)
    and identical(@schedule, before.schedule)
    and identical(@service, before.service)
    and every other: P {
      other == parent or @own_quorums.get(other) == before.own_quorums.get(other)
    }
}

// Who pays for a change.

// Compares what `status` and `parent_penalty` show with what they would have shown by now without
// the report. At most one of the two differs, and by one charge.
pub spec fn Damper.shows_one_payer(self, before: Damper<K, P>, key: K, parent: P?) -> Bool {
  own = @status(key)?.penalty else return false
  own_before = before.account(key).penalty_at(@now, @policy)
  key_is_spared = identical(own, own_before)
  (key_is_spared or own.follows_charge(own_before, @now, @policy)) and every name: P {
    if @parent_penalty(name) is some(shared) {
      shared_before = before.parent_account(name).penalty_at(@now, @policy)
      identical(shared, shared_before)
        or (parent == name
          and key_is_spared
          and shared.follows_charge(shared_before, @now, @policy))
    }
  }
}

spec fn Damper.charges_report(
  self,
  before: Damper<K, P>,
  key: K,
  parent: P?,
  state: State,
) -> Bool {
  @parent(key) == parent
    and if before.reported(key) is some(was) and was != state {
      @charges_change(before, key, parent, state)
    } else {
      @charges_nobody(before)
    }
}

spec fn Damper.charges_change(
  self,
  before: Damper<K, P>,
  key: K,
  parent: P?,
  state: State,
) -> Bool {
  @charges_key(before, key)
    or parent is some(name)
      and (@joins_wave(before, key, name, state) or @begins_wave(before, key, name, state))
}

// The key pays once, and nobody else does.
spec fn Damper.charges_key(self, before: Damper<K, P>, key: K) -> Bool {
  identical(@account(key), before.account(key).charged(@now, @policy))
    and @keeps_other_accounts(before, key)
    and @keeps_parent_accounts(before, but: none)
}

// The key enters a wave that its parent has already paid for, and that's later than its last.
spec fn Damper.joins_wave(self, before: Damper<K, P>, key: K, name: P, state: State) -> Bool {
  before.parents.has_wave(name, state, @last_wave(key, state))
    and @last_wave(key, state) > before.last_wave(key, state)
    and @charges_nobody(before)
}

// The parent pays once, the key doesn't, and each sibling in the wave gets its charge back.
spec fn Damper.begins_wave(self, before: Damper<K, P>, key: K, name: P, state: State) -> Bool {
  wave = @parents.newest_wave
  identical(@parent_account(name), before.parent_account(name).charged(@now, @policy))
    and @keeps_parent_accounts(before, but: name)
    and wave > before.parents.newest_wave
    and @last_wave(key, state) == wave
    and every other: K {
      is_refunded = other != key and @last_wave(other, state) == wave
      if is_refunded {
        before.is_counting(other, state, @now)
          and identical(@account(other), before.account_without(other, state))
      } else {
        identical(@account(other), before.account(other))
      }
    }
}

// The parent is charged just when the change joins no open wave and, counting it, at least the
// parent's quorum of keys have a change to this state that counts toward a wave.
spec fn Damper.blames_by_quorum(self, before: Damper<K, P>, key: K, name: P, state: State) -> Bool {
  can_join = before.parents.can_join(name, state, before.last_wave(key, state), @now, @policy)
  counting = before.counting_keys(name, state, @now).with_key(key)
  is_due = not can_join and counting.size() >= @parent_quorum(name).quorum
  identical(@parent_account(name), before.parent_account(name).charged_if(is_due, @now, @policy))
}

// This is worked out from the keys' own charges, and not from what their parent remembers.
spec fn Damper.counting_keys(self, name: P, state: State, now: MonotonicTime) -> SpecSet<K> {
  opaque

  claim every key: K {
    result.has(key) == (@parent(key) == name and @is_counting(key, state, now))
  }

  @all_keys().filter(key => @parent(key) == name and @is_counting(key, state, now))
}

// If a key's latest candidate counts, its parent has it too.
spec fn Damper.tracks_every_candidate(self) -> Bool {
  every key: K {
    every state: State { @tracks_candidate(key, state) }
  }
}

spec fn Damper.tracks_candidate(self, key: K, state: State) -> Bool {
  if @parent(key) is not none and @is_counting(key, state, @now) {
    @parents.candidate_at(@parent(key), state, key) == @keys.get(key)?.candidate_at(state)
  }
}

// The same, apart from these keys' changes to this state, which a wave has taken.
spec fn Damper.tracks_candidates_but(self, taken: [K], state: State) -> Bool {
  every key: K {
    every to: State {
      (to == state and taken.has(key)) or @tracks_candidate(key, to)
    }
  }
}

spec fn Damper.charges_nobody(self, before: Damper<K, P>) -> Bool {
  (every key: K { identical(@account(key), before.account(key)) })
    and @keeps_parent_accounts(before, but: none)
}

// One change by each of these keys is in the wave, and costs it nothing. Nothing else has changed.
spec fn Damper.refunded(
  self,
  before: Damper<K, P>,
  siblings: [K],
  state: State,
  wave: WaveNumber,
) -> Bool {
  @keeps_parents(before) and every key: K {
    @standing(key) == before.standing(key)
      and @parent(key) == before.parent(key)
      and @keeps_down_times_of(before, key)
      and (siblings.has(key) or identical(@keys.get(key), before.keys.get(key)))
      and identical(
        @account(key),
        if siblings.has(key) { before.account_without(key, state) } else { before.account(key) },
      )
      and every to: State {
        @last_wave(key, to)
          == if to == state and siblings.has(key) { wave } else { before.last_wave(key, to) }
      }
  }
}

// The key has a change to this state that counts toward a wave, going by its own candidates.
spec fn Damper.is_counting(self, key: K, state: State, now: MonotonicTime) -> Bool {
  @keys.get(key)?.candidate_at(state) is some(time) and now - time <= @policy.window
}

// A wave has taken that candidate from the key's parent, and the key has yet to be refunded.
spec fn Damper.can_refund(self, key: K, state: State) -> Bool {
  @is_counting(key, state, @now) and @parents.candidate_at(@parent(key), state, key) is none
}

spec fn Damper.can_refund_each(self, keys: [K], state: State) -> Bool {
  every i in 0..keys.size {
    @can_refund(keys[i], state) and every j in 0..i { keys[i] != keys[j] }
  }
}

spec fn Damper.keeps_parents(self, before: Damper<K, P>) -> Bool {
  @parents.newest_wave == before.parents.newest_wave and every name: P {
    identical(@parents.account(name), before.parents.account(name))
  }
}

spec fn Damper.last_wave(self, key: K, state: State) -> WaveNumber {
  @keys.get(key)?.last_wave(state) else 0
}

// No key's last wave has gone back to an earlier one.
spec fn Damper.remembers_waves(self, before: Damper<K, P>) -> Bool {
  every key: K {
    every state: State { @last_wave(key, state) >= before.last_wave(key, state) }
  }
}

spec fn Damper.keeps_last_waves(self, before: Damper<K, P>) -> Bool {
  every key: K {
    every state: State { @last_wave(key, state) == before.last_wave(key, state) }
  }
}

spec fn Damper.keeps_other_accounts(self, before: Damper<K, P>, key: K) -> Bool {
  every other: K {
    other == key or identical(@account(other), before.account(other))
  }
}

// A parent that has lost its last key is gone, along with its account.
spec fn Damper.keeps_parent_accounts(self, before: Damper<K, P>, but: P?) -> Bool {
  every name: P {
    if but != name and @parents.account(name) is some(account) {
      identical(account, before.parent_account(name))
    }
  }
}

// What a key or a parent is charged with, which is nothing if it's unknown.
spec fn Damper.account(self, key: K) -> Account { @keys.get(key)?.account() else Account.new() }

spec fn Damper.parent_account(self, name: P) -> Account {
  @parents.account(name) else Account.new()
}

spec fn Damper.account_without(self, key: K, state: State) -> Account {
  @keys.get(key)?.account_without(state, @policy) else Account.new()
}

// A move costs nothing, so a change that follows one is charged as if there had been none.
proof fn charges_after_move<K: Key + Copy + Owned, P: Key + Copy + Owned>(
  before: Damper<K, P>,
  moved: Damper<K, P>,
  after: Damper<K, P>,
  key: K,
  parent: P?,
  state: State,
) {
  require moved.policy == before.policy,
    moved.parents.newest_wave == before.parents.newest_wave,
    moved.charges_nobody(before),
    moved.keeps_last_waves(before),
    moved.keeps_other_keys(before, key)
  require if parent is some(name) {
    moved.parents.account(name) is not none and moved.parents.keeps_waves(before.parents, name)
  }

  require every name: P {
    (after.parents.account(name) is none) == (moved.parents.account(name) is none)
  }

  require after.charges_change(moved, key, parent, state)

  claim after.charges_change(before, key, parent, state)

  prove if after.charges_key(moved, key) { after.charges_key(before, key) }

  if parent is some(name) {
    prove if after.joins_wave(moved, key, name, state) {
      after.joins_wave(before, key, name, state)
    }

    prove if after.begins_wave(moved, key, name, state) {
      after.begins_wave(before, key, name, state)
    }
  }
}

// Nor does a move change which of the new parent's waves are open, or which of its keys count.
proof fn blames_after_move<K: Key + Copy + Owned, P: Key + Copy + Owned>(
  before: Damper<K, P>,
  moved: Damper<K, P>,
  after: Damper<K, P>,
  key: K,
  name: P,
  state: State,
) {
  require moved.policy == before.policy,
    moved.keeps_last_waves(before),
    moved.keeps_other_keys(before, key),
    moved.parents.keeps_waves(before.parents, name),
    identical(moved.parent_account(name), before.parent_account(name))
  require after.blames_by_quorum(moved, key, name, state)

  claim after.blames_by_quorum(before, key, name, state)

  last_wave = before.last_wave(key, state)
  prove moved.parents.can_join(name, state, last_wave, after.now, after.policy)
    == before.parents.can_join(name, state, last_wave, after.now, after.policy)
  prove moved.counting_keys(name, state, after.now).with_key(key)
    == before.counting_keys(name, state, after.now).with_key(key)
}

// Once the siblings are refunded, a change that began a wave has done all that `begins_wave` says.
proof fn refunds_complete_wave<K: Key + Copy + Owned, P: Key + Copy + Owned>(
  before: Damper<K, P>,
  flipped: Damper<K, P>,
  after: Damper<K, P>,
  key: K,
  state: State,
  wave: WaveNumber,
  siblings: [K],
) {
  require flipped.policy == before.policy, after.policy == before.policy, after.now == flipped.now
  require wave == flipped.parents.newest_wave,
    wave > before.parents.newest_wave,
    flipped.last_wave(key, state) == wave,
    flipped.remembers_waves(before),
    flipped.keeps_other_keys(before, key),
    identical(flipped.account(key), before.account(key))
  require flipped.parent(key) is some(name)
    and identical(
      flipped.parent_account(name),
      before.parent_account(name).charged(flipped.now, flipped.policy),
    )
    and flipped.keeps_parent_accounts(before, but: name)
  require not siblings.has(key),
    flipped.can_refund_each(siblings, state),
    after.refunded(flipped, siblings, state, wave)

  claim after.parent(key) is some(name) and after.begins_wave(before, key, name, state)
  claim after.remembers_waves(before) and after.keeps_down_times(before, but: key)

  prove every other in siblings {
    before.is_counting(other, state, after.now)
      and identical(flipped.account_without(other, state), before.account_without(other, state))
  }

  prove every other: K {
    other == key or (after.last_wave(other, state) == wave) == siblings.has(other)
  }
}
