// Withholds the recovery of keys that keep going down and coming back, such as links or servers.
//
// A damper reads no clock and starts no timer. Pass the time to each call, publish the changes that
// it returns, and call `advance` at the next release time that it names. All of the times have to
// come from one monotonic clock.

pub module

// This file has the public calls and their claims. Its parts have the private steps, the words that
// the claims are written in, and the lemmas for their proofs.
part src/recording, src/releasing, src/terms, src/payer_terms, src/lemmas

// A panic, or a call that never ends, would lose a fall, so each call below claims that it doesn't
// panic. Write a check that rests on a claim as a `panic`, and not as an index, a `require` or a
// `proved require` on a pub function. Otherwise every importer would have to prove that claim too.
must only panic explicitly
must terminate

import ./src/account as accounts { Account, no_penalty }
import ./src/entry { Entry, Phase }
import ./src/open_waves { WaveNumber }
import ./src/parents { Parents }
import ./src/policy as policies
import ./src/room { out_of_room }
import ./src/schedule { Place, Schedule, Wait }
import ./src/service { Post, Service, post_under }
import ./src/state as states
import ./src/timers { Timer }
import ./src/waves { Verdict }

pub type Penalty = accounts.Penalty
pub type Policy = policies.Policy
pub type PolicyError = policies.PolicyError
pub type State = states.State

pub data Change<K> { key: K, state: State }

pub data Update<K> {
  // The changes to publish now. Each is returned only once.
  changes: List<Change<K>>,

  // When to call `advance`, or none if no key is withheld. It replaces any earlier answer.
  next_release: MonotonicTime?,
}

// `penalty` is the key's own. `release_at` is none unless the key is withheld.
pub data Status { reported: State, published: State, penalty: Penalty, release_at: MonotonicTime? }

// How many keys a parent has in service, and how many have to change together to blame it.
// `is_own` is true if that came from `set_quorum`, and not from the policy.
pub data ParentQuorum { in_service: Size, quorum: Int, is_own: Bool }

// K is the type of the keys, and P is the type of their parents.
pub type Damper<K: Key + Copy + Owned, P: Key + Copy + Owned> {
  pub readonly policy: Policy,

  // The latest time that any call has been given.
  now: MonotonicTime,
  keys: Map<K, Entry<P>>,
  parents: Parents<K, P>,
  schedule: Schedule<K, P>,
  service: Service<K, P>,

  // These aren't in `parents`, since they outlast a parent's keys.
  own_quorums: Map<P, Int>,
}
  claim @policy.is_valid() and @parents.is_valid() and @schedule.is_valid()

  // A parent has just the keys that were last reported under it.
  claim every name: P {
    every key: K { @parents.has(name, key) == (@keys.get(key)?.parent == name) }
  }

  // The schedule has just the withheld keys, and each waits for just what it should.
  claim every key: K {
    @schedule.place(key)
      == if @keys.get(key) is some(entry) { place_for(entry, @parents, @policy) } else { none }
  }
  claim every _, entry in @keys { entry.changed_at <= @now and entry.is_valid(@policy) }

  // A parent's candidate that still counts is the one that its key would be refunded for.
  claim every key, entry in @keys {
    every state: State {
      if @parents.candidate_at(entry.parent, state, key) is some(time)
          and @now - time <= @policy.window {
        entry.candidate_at(state) == time
      }
    }
  }
  claim every _, entry in @keys {
    max(entry.last_wave(:down), entry.last_wave(:up)) <= @parents.newest_wave
  }

  // Each parent's count is of just its keys that are in service.
  claim @service.is_valid() and every key: K {
    @service.post(key)
      == if @keys.get(key) is some(entry) { post_for(entry, @now, @policy) } else { none }
  }
  claim every _, entry in @keys { entry.phase == :down or entry.service_slot is none }
  claim every _, entry in @keys {
    if entry.down_as_of is some(time) { entry.phase == :down and time <= @now }
  }
  claim every _, quorum in @own_quorums { quorum >= 2 }
  claim every pub method { @policy == old @policy }
  claim every pub method except [set_quorum, clear_quorum] {
    identical(@own_quorums, old @own_quorums)
  }

  // This is true of a new damper and between calls, but not while a wave's keys are being refunded.
  claim every pub method {
    if (old self).tracks_every_candidate() { @tracks_every_candidate() }
  }

  // No call leaves a key overdue, which is why a stale report has none to release.
  claim every pub method {
    if (old self).has_nothing_due() { @has_nothing_due() }
  }

pub fn Damper.new(policy: Policy = Policy {}) -> Damper<K, P> fails PolicyError {
  claim never panics
  claim succeeds == policy.is_valid()
  claim if succeeds {
    result.policy == policy
      and result.own_quorums.is_empty()
      and every key: K { result.reported(key) is none }
  }

  claim if succeeds { result.tracks_every_candidate() and result.has_nothing_due() }

  policies.check(policy)
  now = MonotonicTime.distant_past()
  Damper {
    policy,
    now,
    keys: Map(),
    parents: Parents.new(),
    schedule: Schedule.new(),
    service: Service.new(),
    own_quorums: Map(),
  }
}

// Records a key's state, and returns what to publish, including any releases that are due.
//
// A key's first report is published and costs nothing. Nor does repeating its state cost anything,
// so it's safe to report every poll. Naming another parent, or none, moves the key with its own
// penalty, so every report has to name the key's parent.
//
// A report of up is stale if the key is down, and `now` is earlier than that of any report of down
// since it went down. A stale report does just what `advance` would. In every other way, a time
// that's earlier than one already given counts as that one.
pub fn Damper.report(edit self, key: K, parent: P?, state: State, now: MonotonicTime) -> Update<K> {
  spec is_stale = (old self).is_stale(key, state, now)

  claim never panics except [out_of_room]
  claim terminates
  claim @is_right_update(result, old self, now)

  // A stale report changes nothing, and any other is recorded.
  claim if is_stale { @changes_nothing(old self) } else { @reported(key) == state }
  claim is_stale or @down_as_of(key) == (old self).down_after_report(key, state, now)
  claim every other: K {
    other == key or @reported(other) == (old self).reported(other)
  }

  claim every other: K { other == key or @parent(other) == (old self).parent(other) }
  claim if state == :down { @published(key) == :down }

  // A change is charged to its key or to a wave, and never to both. Any other report is free.
  claim is_stale or @charges_report(old self, key, parent, state)
  claim @shows_one_payer(old self, key, parent)
  claim if not is_stale
      and (old self).tracks_every_candidate()
      and parent is some(name)
      and (old self).reported(key) is some(was)
      and was != state {
    @blames_by_quorum(old self, key, name, state)
  }

  // A change joins only a wave that's later than its key's last, so no key is in a wave twice.
  claim @remembers_waves(old self)

  // Only a key's own change restarts its quiet time.
  claim every other: K {
    if @reported(other) == (old self).reported(other) {
      @quiet_since(other) == (old self).quiet_since(other)
    } else {
      @quiet_since(other) == max(old @now, now)
    }
  }

  // Only a key's own fall starts the time for which it stays in service, and only its own times
  // decide which of its reports are stale.
  claim @keeps_down_times(old self, but: key)
  claim is_stale or @fell_at(key) == @fall_after_report(old self, key, state)

  if @is_stale_report(key, state, read_at: now) { return @advance(now) }
  @move_clock(now)

  // The report is recorded before anything is released, so that an overdue recovery isn't
  // published by the same call that says the key is down.
  before = @published(key)
  @record(key, parent, state, read_at: now)
  var changes = List<Change<K>>()
  if @published(key) != before { changes.push(Change { key, state }) }
  changes.append(@release_due())

  // Without this step, the proof of `is_right_update` needs the prover's longest search.
  prove lists_the_news(changes, old self, self)
  Update { changes, next_release: @next_release() }
}

// Releases the keys that are due by `now`, earliest first.
pub fn Damper.advance(edit self, now: MonotonicTime) -> Update<K> {
  claim never panics except [out_of_room]
  claim terminates
  claim @is_right_update(result, old self, now)
  claim @keeps_reports(old self)

  // It releases just the keys that are due, and the others keep their times.
  claim @released_on_time(old self)
  claim @charges_nobody(old self) and @remembers_waves(old self)
  claim if now <= old @now { @changes_nothing(old self) }

  @move_clock(now)
  changes = @release_due()
  Update { changes, next_release: @next_release() }
}

// Clears a parent's points, offenses and hold, as when it has been repaired. Returns the releases
// that `advance` would, and then those of the keys that only this parent was holding. A key that's
// in a hold of its own stays withheld. The parent's keys, waves and own quorum are left as they
// are.
pub fn Damper.pardon(edit self, parent: P, now: MonotonicTime) -> Update<K> {
  claim never panics except [out_of_room]
  claim terminates
  claim @is_right_update(result, old self, now)
  claim @keeps_reports(old self)

  // The parent is left with nothing, and everyone else with what they had.
  claim if @parent_penalty(parent) is some(penalty) {
    penalty.points == 0.0 and penalty.offenses == 0 and not penalty.is_holding
  }

  claim every key: K { identical(@account(key), (old self).account(key)) }
  claim @parents.keeps_all_but_account(old @parents, parent) and @keeps_last_waves(old self)

  // With nothing to pardon, it meets the rest of the claims of `advance` too.
  claim if (old self).parent_account(parent).penalty_at(@now, @policy) == no_penalty
      or (old @parents).account(parent) is none {
    @released_on_time(old self) and @charges_nobody(old self)
  }

  // A pardon never makes a key wait longer.
  claim every key: K {
    if @release_time(key) is some(time) {
      (old self).release_time(key) is some(was) and time <= was
    }
  }

  @move_clock(now)
  var changes = @release_due()

  // With nothing to pardon, the schedule is left alone, so that ties keep their order.
  if @parent_penalty(parent) is some(penalty) and penalty != no_penalty {
    @clear_penalty(parent)
    changes.append(@release_due())
  }

  Update { changes, next_release: @next_release() }
}

// When the next key will be released if nothing more is reported, or none if no key is withheld.
pub fn Damper.next_release(self) -> MonotonicTime? {
  claim never panics
  claim @is_first_release(result)

  @schedule.first()?.time
}

// The state that was last returned for a key, or none if the key is unknown.
pub fn Damper.published(self, key: K) -> State? {
  claim never panics

  (try @keys.get(key)).phase.published
}

// Describes a key as of the latest time given, or returns none if it's unknown.
pub fn Damper.status(self, key: K) -> Status? {
  claim never panics
  claim result?.reported == @reported(key) and result?.published == @published(key)
  claim result?.release_at == @release_time(key)
  claim if result is some(status) {
    identical(status.penalty, @account(key).penalty_at(@now, @policy))
      and status.penalty.is_holding == @account(key).is_held(@now)
  }

  entry = try @keys.get(key)
  Status {
    reported: entry.phase.reported,
    published: entry.phase.published,
    penalty: entry.account().penalty_at(@now, @policy),
    release_at: if entry.phase == :withheld {
      wait_for(entry, @parents, @policy).ends_at()
    } else {
      none
    },
  }
}

// A parent's penalty as of the latest time given, or none if it has no keys.
pub fn Damper.parent_penalty(self, parent: P) -> Penalty? {
  claim never panics
  claim every key: K {
    if @parent(key) == parent { result is not none }
  }

  claim if result is some(penalty) {
    identical(penalty, @parent_account(parent).penalty_at(@now, @policy))
      and penalty.is_holding == @parent_account(parent).is_held(@now)
  }

  (try @parents.account(parent)).penalty_at(@now, @policy)
}

// A parent's quorum as of the latest time given, even if it has no keys.
pub fn Damper.parent_quorum(self, parent: P) -> ParentQuorum {
  claim never panics
  claim result.in_service == @keys_in_service(parent).size()
  claim result.is_own == @own_quorums.has(parent) and result.quorum >= 2
  claim match @own_quorums.get(parent) {
    some(own) => result.quorum == own
    none => @policy.gives_quorum(result.in_service, result.quorum)
  }

  prove @keys_in_service(parent) == @service.keys_of(parent)
  ParentQuorum {
    in_service: @service.count(parent),
    quorum: quorum_of(parent, @own_quorums, @service, @policy),
    is_own: @own_quorums.has(parent),
  }
}

// Gives a parent its own quorum, in place of the policy's or of one that it had, or fails if that's
// less than 2. It lasts until `clear_quorum`, whether or not the parent has keys. It applies from
// the next change, so there's nothing to publish and no release time moves.
pub fn Damper.set_quorum(edit self, parent: P, quorum: Int) fails PolicyError {
  claim never panics
  claim succeeds == (quorum >= 2) and @changes_only_quorum(old self, parent)
  claim @own_quorums.get(parent) == if succeeds { quorum } else { (old @own_quorums).get(parent) }

  if quorum < 2 { fail :quorum }
  @own_quorums[parent] = quorum
}

// Takes back a parent's own quorum, and returns false if it had none.
pub fn Damper.clear_quorum(edit self, parent: P) -> ignorable Bool {
  claim never panics
  claim result == (old @own_quorums).has(parent) and not @own_quorums.has(parent)
  claim @changes_only_quorum(old self, parent)

  @own_quorums.swap_remove(parent) is not none
}

// Drops a key that no longer exists, along with any recovery that's withheld, and returns false if
// it was unknown. Other keys' release times stay as they were.
pub fn Damper.forget(edit self, key: K) -> ignorable Bool {
  claim never panics except [out_of_room]
  claim terminates
  claim result == ((old self).published(key) is not none) and @published(key) is none
  claim @keeps_other_keys(old self, key)

  claim every other: K {
    other == key or @release_time(other) == (old self).release_time(other)
  }

  claim @keeps_parent_accounts(old self, but: none)

  entry = @keys.swap_remove(key) else return false
  @schedule.remove(key, entry.parent)
  @parents.leave(key, entry.parent)
  if entry.is_in_service(@now, @policy) { @service.remove(key, entry.parent, entry.service_slot) }
  true
}
