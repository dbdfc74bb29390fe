// Withholds the recovery of keys that keep going down and coming back, such as links or servers.
//
// A damper reads no clock and starts no timer. Pass the time to each call, publish the changes that
// it returns, and call `advance` at the next release time that it names.

pub module

import ./src/account as accounts { Account }
import ./src/entry as entries { Entry, Phase }
import ./src/parents { Parents }
import ./src/policy as policies
import ./src/schedule { Place, Schedule, Wait }
import ./src/waves { Verdict }

pub type Penalty = accounts.Penalty
pub type Policy = policies.Policy
pub type PolicyError = policies.PolicyError
pub type State = entries.State

pub data Change<K> { key: K, state: State }

pub data Update<K> {
  // The changes to publish now. Each is returned only once.
  changes: List<Change<K>>,

  // When to call `advance`, or none if no key is withheld. It replaces any earlier answer.
  next_release: MonotonicTime?,
}

// `penalty` is the key's own. `release_at` is none unless the key is withheld.
pub data Status { reported: State, published: State, penalty: Penalty, release_at: MonotonicTime? }

// K is the type of the keys, and P is the type of their parents.
pub type Damper<K: Key + Copy + Owned, P: Key + Copy + Owned> {
  pub readonly policy: Policy,

  // The latest time that `report` or `advance` has been given.
  now: MonotonicTime,
  keys: Map<K, Entry<P>>,
  parents: Parents<K, P>,
  schedule: Schedule<K, P>,
}
  // A parent has just the keys that were last reported under it.
  claim every name: P {
    every key: K { @parents.has(name, key) == (@keys.get(key)?.parent == name) }
  }

  // The schedule has just the withheld keys, and each waits for just what it should.
  claim every key: K {
    @schedule.place(key)
      == if @keys.get(key) is some(entry) { place_for(entry, @parents, @policy) } else { none }
  }
  claim every _, entry in @keys { entry.changed_at <= @now }
  claim every pub method { @policy == old @policy }

pub fn Damper.new(policy: Policy = Policy {}) -> Damper<K, P> fails PolicyError {
  claim if succeeds { result.policy == policy }

  policies.check(policy)
  now = MonotonicTime.distant_past()
  Damper { policy, now, keys: Map(), parents: Parents.new(), schedule: Schedule.new() }
}

// Records a key's state, and returns what to publish, including any releases that are due.
//
// A key's first report is published and costs nothing. Repeating its state has no effect on it, so
// it's safe to report every poll. Naming another parent, or none, moves the key with its own
// penalty. A time that's earlier than one already given counts as that one.
pub fn Damper.report(edit self, key: K, parent: P?, state: State, now: MonotonicTime) -> Update<K> {
  claim @now == max(old @now, now) and @reported(key) == state
  claim every other: K {
    other == key or @reported(other) == (old self).reported(other)
  }

  claim if state == :down { @published(key) == :down }
  claim lists_the_news(result.changes, old self, self)
  claim @keeps_max_hold(now, result.next_release)
  claim every other: K {
    if (old self).published(other) == :down and @published(other) == :up { @may_recover(other) }
  }

  claim @withholds_only_if_needed() and @is_first_release(result.next_release)

  // A change is charged to its key or to a wave, and never to both. Any other report is free.
  claim @charges_report(old self, key, parent, state)
  claim @shows_one_payer(old self, key, parent)

  // Only a key's own change restarts its quiet time.
  claim every other: K {
    if @reported(other) == (old self).reported(other) {
      @quiet_since(other) == (old self).quiet_since(other)
    } else {
      @quiet_since(other) == max(old @now, now)
    }
  }

  @now = max(@now, now)

  // The report is recorded before anything is released, so that an overdue recovery isn't
  // published by the same call that says the key is down.
  before = @published(key)
  @record(key, parent, state)
  var changes = List<Change<K>>()
  if @published(key) != before { changes.push(Change { key, state }) }
  changes.append(@release_due())
  Update { changes, next_release: @next_release() }
}

// Releases the keys that are due by `now`, earliest first.
pub fn Damper.advance(edit self, now: MonotonicTime) -> Update<K> {
  claim @now == max(old @now, now)
  claim every key: K { @reported(key) == (old self).reported(key) }
  claim every key: K { @quiet_since(key) == (old self).quiet_since(key) }
  claim lists_the_news(result.changes, old self, self)
  claim @keeps_max_hold(now, result.next_release)
  claim every change in result.changes { @may_recover(change.key) }
  claim @withholds_only_if_needed() and @is_first_release(result.next_release)

  // It releases just the keys that are due, and the others keep their times.
  claim @released_on_time(old self)
  claim @charges_nobody(old self)

  @now = max(@now, now)
  changes = @release_due()
  Update { changes, next_release: @next_release() }
}

// When the next key will be released if nothing more is reported, or none if no key is withheld.
pub fn Damper.next_release(self) -> MonotonicTime? {
  claim @is_first_release(result)

  @schedule.first()?.time
}

// The state that was last returned for a key, or none if the key is unknown.
pub fn Damper.published(self, key: K) -> State? { (try @keys.get(key)).phase.published }

// Describes a key as of the latest `report` or `advance`, or returns none if it's unknown.
pub fn Damper.status(self, key: K) -> Status? {
  claim never panics
  claim result?.reported == @reported(key) and result?.published == @published(key)
  claim result?.release_at == @release_time(key)
  claim if result is some(status) {
    identical(status.penalty, @account(key).penalty_at(@now, @policy))
      and status.penalty.is_holding == @account(key).is_held(@now)
  }

  entry = try @keys.get(key)
  Status {
    reported: entry.phase.reported,
    published: entry.phase.published,
    penalty: entry.account(@policy).penalty_at(@now, @policy),
    release_at: if entry.phase == :withheld {
      wait_for(entry, @parents, @policy).ends_at()
    } else {
      none
    },
  }
}

// A parent's penalty as of the latest `report` or `advance`, or none if it has no keys.
pub fn Damper.parent_penalty(self, parent: P) -> Penalty? {
  claim every key: K {
    if @parent(key) == parent { result is not none }
  }

  claim if result is some(penalty) {
    identical(penalty, @parent_account(parent).penalty_at(@now, @policy))
      and penalty.is_holding == @parent_account(parent).is_held(@now)
  }

  (try @parents.account(parent)).penalty_at(@now, @policy)
}

// Drops a key that no longer exists, along with any recovery that's withheld, and returns false if
// it was unknown. Other keys' release times stay as they were.
pub fn Damper.forget(edit self, key: K) -> ignorable Bool {
  claim result == ((old self).published(key) is not none) and @published(key) is none
  claim @keeps_other_keys(old self, key)

  claim every other: K {
    other == key or @release_time(other) == (old self).release_time(other)
  }

  claim @keeps_parent_accounts(old self, but: none)

  entry = @keys.swap_remove(key) else return false
  @schedule.remove(key, entry.parent)
  @parents.leave(key, entry.parent)
  true
}

fn Damper.record(edit self, key: K, parent: P?, state: State) {
  claim @reported(key) == state
  claim @published(key) == state or @published(key) == (old self).published(key)
  claim if (old self).published(key) == :down { @published(key) == :down }
  claim @quiet_since(key)
    == if (old self).reported(key) == state { (old self).quiet_since(key) } else { @now }
  claim every other: K {
    other == key or @standing(other) == (old self).standing(other)
  }

  claim @charges_report(old self, key, parent, state)

  if not @keys.has(key) {
    @keys[key] = Entry.new(parent, state, @now)
    @parents.join(key, parent)
    return
  }

  if @keys[key].parent != parent { @move(key, parent) }
  spec moved = self
  if @keys[key].phase.reported != state { @flip(key, state) }
  proof if moved.reported(key) != state {
    charges_after_move(old self, moved, self, key, parent, state)
  }
}

// Records a change, and charges it to either the key or its parent.
fn Damper.flip(edit self, key: K, state: State) {
  require @keys.has(key) and @keys[key].phase.reported != state

  claim @keys.has(key) and @quiet_since(key) == @now
  claim @keys[key].phase == if state == :up { :withheld } else { :down }
  claim every other: K {
    other == key or @standing(other) == (old self).standing(other)
  }

  claim every other: K { @parent(other) == (old self).parent(other) }
  claim every name: P {
    (@parents.account(name) is none) == ((old @parents).account(name) is none)
  }

  claim @charges_change(old self, key, @parent(key), state)

  verdict = @judge(key, state)
  @turn(key, is_charged: verdict is :alone)
  if verdict is :began(siblings) { @refund(siblings, state) }
  prove if verdict is :alone { @charges_key(old self, key) }
  prove if verdict is :joined and @parent(key) is some(name) {
    @joins_wave(old self, key, name, state)
  }

  prove if verdict is :began(_) and @parent(key) is some(name) {
    @begins_wave(old self, key, name, state)
  }
}

fn Damper.judge(edit self, key: K, state: State) -> Verdict<K> {
  proved require @keys.has(key)

  parent = @keys[key].parent
  verdict = @parents.judge(key, parent, state, @now, @policy)
  if verdict is :began(_) { @schedule.hold_parent(parent, @parents.cools_at(parent)) }
  verdict
}

// Turns a key to its other state.
fn Damper.turn(edit self, key: K, is_charged: Bool) {
  proved require @keys.has(key)

  claim @keys.has(key) and @quiet_since(key) == @now and @parent(key) == (old self).parent(key)
  claim @keys[key].phase == if (old self).reported(key) == :down { :withheld } else { :down }
  claim identical(@account(key), (old self).account(key).charged_if(is_charged, @now, @policy))
  claim @keeps_other_keys(old self, key)

  edit entry = @keys[key]
  entry.flip(is_charged, @now, @policy)
  reschedule(edit @schedule, key, entry, @parents, @policy)
}

fn Damper.refund(edit self, siblings: [K], state: State) {
  claim @refunded(old self, siblings, state)

  for index, sibling in siblings {
    invariant @refunded(old self, siblings[..index], state)

    @refund_key(sibling, state)
  }
}

fn Damper.refund_key(edit self, key: K, state: State) {
  claim @standing(key) == (old self).standing(key) and @parent(key) == (old self).parent(key)
  claim identical(@account(key), (old self).account_without(key, state))
  claim identical(@account_without(key, state), (old self).account_without(key, state))
  claim @keeps_other_keys(old self, key)

  edit entry = @keys[key]
  entry.refund(state)
  reschedule(edit @schedule, key, entry, @parents, @policy)
}

// Brings the schedule up to date with a key. Every recovery goes through the schedule, and one that
// nothing holds leaves it in the same call.
fn reschedule<K: Key + Copy + Owned, P: Key + Copy + Owned>(
  edit schedule: Schedule<K, P>,
  key: K,
  entry: Entry<P>,
  parents: Parents<K, P>,
  policy: Policy,
) {
  proved require if entry.parent is some(name) { parents.account(name) is not none }
  proved require if schedule.place(key) is some(place) { place.parent == entry.parent }
  proved require every other: K {
    if schedule.place(other) is some(place) {
      place.wait.parent_cools_at == parents.held_until(place.parent)
    }
  }

  claim schedule.place(key) == place_for(entry, parents, policy)
  claim every other: K {
    other == key or schedule.place(other) == (old schedule).place(other)
  }

  if entry.phase == :withheld {
    schedule.put(key, entry.parent, wait_for(entry, parents, policy))
  } else {
    schedule.remove(key, entry.parent)
  }
}

fn wait_for<K: Key + Copy + Owned, P: Key + Copy + Owned>(
  entry: Entry<P>,
  parents: Parents<K, P>,
  policy: Policy,
) -> Wait {
  proved require if entry.parent is some(name) { parents.account(name) is not none }

  Wait {
    key_cools_at: max(entry.account(policy).held_until, entry.changed_at),
    parent_cools_at: parents.cools_at(entry.parent),
    deadline: entry.changed_at + policy.max_hold,
  }
}

fn Damper.release_due(edit self) -> List<Change<K>> {
  claim every key: K { @reported(key) == (old self).reported(key) }
  claim every change in result { change.state == :up }
  claim lists_the_news(result, old self, self)
  claim every key: K { @quiet_since(key) == (old self).quiet_since(key) }
  claim @released_on_time(old self)
  claim every change in result { @may_recover(change.key) }
  claim every key: K {
    identical(@account(key), (old self).account(key)) and @parent(key) == (old self).parent(key)
  }

  var changes = List<Change<K>>()
  while @schedule.first() is some(timer) and timer.time <= @now {
    invariant every key: K { @reported(key) == (old self).reported(key) }
    invariant every change in changes { change.state == :up }
    invariant lists_the_news(changes, old self, self)
    invariant every key: K { @quiet_since(key) == (old self).quiet_since(key) }
    invariant every key: K {
      @release_time(key) == (old self).release_time(key)
        or (@release_time(key) is none
          and (old self).release_time(key) is some(time)
          and time <= @now)
    }

    invariant every key: K {
      identical(@account(key), (old self).account(key)) and @parent(key) == (old self).parent(key)
    }

    edit entry = @keys[timer.key]
    entry.release()
    @schedule.remove(timer.key, entry.parent)
    changes.push(Change { key: timer.key, state: :up })
  }

  changes
}

fn Damper.move(edit self, key: K, parent: P?) {
  proved require @keys.has(key) and @keys[key].parent != parent

  claim every other: K { @standing(other) == (old self).standing(other) }
  claim @parent(key) == parent and @charges_nobody(old self)
  claim @keeps_other_keys(old self, key)

  claim every name: P {
    (old self).parent(key) == name or @parents.keeps_waves(old @parents, name)
  }

  edit entry = @keys[key]
  @schedule.remove(key, entry.parent)
  @parents.leave(key, entry.parent)
  entry.parent = parent
  @parents.join(key, parent)
  prove every other: K {
    if @schedule.place(other) is some(place) {
      @parents.held_until(place.parent) == (old @parents).held_until(place.parent)
    }
  }

  reschedule(edit @schedule, key, entry, @parents, @policy)
}

// The claims above are written in terms of these definitions, which are never compiled.

pub spec fn Damper.reported(self, key: K) -> State? { (try @keys.get(key)).phase.reported }
pub spec fn Damper.quiet_since(self, key: K) -> MonotonicTime? { @keys.get(key)?.changed_at }

spec fn Damper.parent(self, key: K) -> P? { (try @keys.get(key)).parent }

// What a key or a parent is charged with, which is nothing if it's unknown.
spec fn Damper.account(self, key: K) -> Account { @keys.get(key)?.owed(@policy) else Account.new() }

spec fn Damper.parent_account(self, name: P) -> Account {
  @parents.account(name) else Account.new()
}

spec fn Damper.account_without(self, key: K, state: State) -> Account {
  @keys.get(key)?.account_without(state, @policy) else Account.new()
}

spec fn Damper.keeps_other_keys(self, before: Damper<K, P>, key: K) -> Bool {
  every other: K {
    other == key or identical(@keys.get(other), before.keys.get(other))
  }
}

spec fn Damper.keeps_other_accounts(self, before: Damper<K, P>, key: K) -> Bool {
  every other: K {
    other == key or identical(@account(other), before.account(other))
  }
}

// A parent that has lost its last key is gone, along with its account.
spec fn Damper.keeps_parent_accounts(self, before: Damper<K, P>, but: P?) -> Bool {
  every name: P {
    if but != name and @parents.account(name) is some(account) {
      identical(account, before.parent_account(name))
    }
  }
}

spec fn Damper.charges_nobody(self, before: Damper<K, P>) -> Bool {
  (every key: K { identical(@account(key), before.account(key)) })
    and @keeps_parent_accounts(before, but: none)
}

spec fn Damper.charges_report(
  self,
  before: Damper<K, P>,
  key: K,
  parent: P?,
  state: State,
) -> Bool {
  @parent(key) == parent
    and if before.reported(key) is some(was) and was != state {
      @charges_change(before, key, parent, state)
    } else {
      @charges_nobody(before)
    }
}

spec fn Damper.charges_change(
  self,
  before: Damper<K, P>,
  key: K,
  parent: P?,
  state: State,
) -> Bool {
  @charges_key(before, key)
    or parent is some(name)
      and (@joins_wave(before, key, name, state) or @begins_wave(before, key, name, state))
}

// The key pays once, and nobody else does.
spec fn Damper.charges_key(self, before: Damper<K, P>, key: K) -> Bool {
  identical(@account(key), before.account(key).charged(@now, @policy))
    and @keeps_other_accounts(before, key)
    and @keeps_parent_accounts(before, but: none)
}

// The key enters a wave that its parent has already paid for.
spec fn Damper.joins_wave(self, before: Damper<K, P>, key: K, name: P, state: State) -> Bool {
  @parents.wave_has(name, key, state)
    and not before.parents.wave_has(name, key, state)
    and @charges_nobody(before)
}

// The parent pays once, the key doesn't, and each sibling in the wave gets its charge back.
spec fn Damper.begins_wave(self, before: Damper<K, P>, key: K, name: P, state: State) -> Bool {
  identical(@parent_account(name), before.parent_account(name).charged(@now, @policy))
    and @keeps_parent_accounts(before, but: name)
    and @parents.wave_has(name, key, state)
    and every other: K {
      is_refunded = other != key and @parents.wave_has(name, other, state)
      identical(
        @account(other),
        if is_refunded { before.account_without(other, state) } else { before.account(other) },
      )
    }
}

// Compares what `status` and `parent_penalty` show with what they would have shown by now without
// the report. At most one of the two differs, and by one charge.
pub spec fn Damper.shows_one_payer(self, before: Damper<K, P>, key: K, parent: P?) -> Bool {
  own = @status(key)?.penalty else return false
  own_before = before.account(key).penalty_at(@now, @policy)
  key_is_spared = identical(own, own_before)
  (key_is_spared or own.follows_charge(own_before, @now, @policy)) and every name: P {
    if @parent_penalty(name) is some(shared) {
      shared_before = before.parent_account(name).penalty_at(@now, @policy)
      identical(shared, shared_before)
        or (parent == name
          and key_is_spared
          and shared.follows_charge(shared_before, @now, @policy))
    }
  }
}

// A withheld key is due when it and its parent have both cooled, or `max_hold` after its last
// change if that's sooner. This is worked out without the schedule.
pub spec fn Damper.release_time(self, key: K) -> MonotonicTime? {
  entry = try @keys.get(key)
  if entry.phase.published == entry.phase.reported { return none }
  cooled = max(entry.owed(@policy).held_until, @parents.held_until(entry.parent))
  min(max(cooled, entry.changed_at), entry.changed_at + @policy.max_hold)
}

// Some key is due at this time and none is due sooner, or it's none and no key is withheld.
pub spec fn Damper.is_first_release(self, next: MonotonicTime?) -> Bool {
  (next is none or any key: K { @release_time(key) == next }) and every key: K {
    if @release_time(key) is some(time) { next is some(first) and first <= time }
  }
}

// The keys that were due by now are no longer withheld, and nothing else has changed for the
// others.
pub spec fn Damper.released_on_time(self, before: Damper<K, P>) -> Bool {
  every key: K {
    @release_time(key)
      == if before.release_time(key) is some(time) and time > @now { some(time) } else { none }
  }
}

// Each key that may recover is published in its latest state.
pub spec fn Damper.withholds_only_if_needed(self) -> Bool {
  every key: K {
    if @may_recover(key) { @published(key) == @reported(key) }
  }
}

// These keys pay nothing for their latest change to this state, and nothing else has changed.
spec fn Damper.refunded(self, before: Damper<K, P>, siblings: [K], state: State) -> Bool {
  every key: K {
    @standing(key) == before.standing(key)
      and @parent(key) == before.parent(key)
      and identical(@account_without(key, state), before.account_without(key, state))
      and identical(
        @account(key),
        if siblings.has(key) { before.account_without(key, state) } else { before.account(key) },
      )
  }
}

// The parts of a key that refunds, moves and its siblings' changes leave alone.
spec fn Damper.standing(self, key: K) -> (Phase, MonotonicTime)? {
  entry = try @keys.get(key)
  (entry.phase, entry.changed_at)
}

// Where the schedule should have a key, or none if it isn't withheld.
spec fn place_for<K: Key + Copy + Owned, P: Key + Copy + Owned>(
  entry: Entry<P>,
  parents: Parents<K, P>,
  policy: Policy,
) -> Place<P>? {
  if entry.phase != :withheld { return none }
  wait = Wait {
    key_cools_at: max(entry.owed(policy).held_until, entry.changed_at),
    parent_cools_at: parents.held_until(entry.parent),
    deadline: entry.changed_at + policy.max_hold,
  }

  Place { parent: entry.parent, wait }
}

// The key has been quiet for `max_hold`, or neither it nor its parent is holding.
pub spec fn Damper.may_recover(self, key: K) -> Bool {
  entry = @keys.get(key) else return false
  if entry.changed_at + @policy.max_hold <= @now { return true }
  not entry.owed(@policy).is_held(@now)
    and if entry.parent is some(name) and @parents.account(name) is some(shared) {
      not shared.is_held(@now)
    }
}

// A key that isn't published in its latest state has a release to come, which is no later than
// `max_hold` after its last change. So no key that has been quiet for that long is withheld.
pub spec fn Damper.keeps_max_hold(self, now: MonotonicTime, next_release: MonotonicTime?) -> Bool {
  every key: K {
    if @quiet_since(key) is some(since) and @published(key) != @reported(key) {
      next_release is some(time) and now < time <= since + @policy.max_hold
    }
  }
}

// The changes name each key whose published state differs, once and in its latest state.
pub spec fn lists_the_news<K: Key + Copy + Owned, P: Key + Copy + Owned>(
  changes: [Change<K>],
  before: Damper<K, P>,
  after: Damper<K, P>,
) -> Bool {
  (every change in changes {
    after.reported(change.key) == change.state
      and after.published(change.key) == change.state
      and before.published(change.key) != change.state
  })
    and (every key: K {
      after.published(key) == before.published(key) or any change in changes { change.key == key }
    })
    and every i in 0..changes.size {
      every j in 0..i { changes[i].key != changes[j].key }
    }
}

// A move costs nothing, so a change that follows one is charged as if there had been none.
proof fn charges_after_move<K: Key + Copy + Owned, P: Key + Copy + Owned>(
  before: Damper<K, P>,
  moved: Damper<K, P>,
  after: Damper<K, P>,
  key: K,
  parent: P?,
  state: State,
) {
  require moved.policy == before.policy,
    moved.charges_nobody(before),
    moved.keeps_other_keys(before, key)
  require if parent is some(name) {
    moved.parents.account(name) is not none and moved.parents.keeps_waves(before.parents, name)
  }

  require every name: P {
    (after.parents.account(name) is none) == (moved.parents.account(name) is none)
  }

  require after.charges_change(moved, key, parent, state)

  claim after.charges_change(before, key, parent, state)

  prove if after.charges_key(moved, key) { after.charges_key(before, key) }

  if parent is some(name) {
    prove if after.joins_wave(moved, key, name, state) {
      after.joins_wave(before, key, name, state)
    }

    prove if after.begins_wave(moved, key, name, state) {
      after.begins_wave(before, key, name, state)
    }
  }
}
