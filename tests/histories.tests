// Runs whole histories through a damper. After each call, what a listener has heard is checked
// against the rules in NOTES.md, and everything that the damper shows is compared with the model.

import damper { Damper, Penalty, Policy, State, Update }
import random
import ./helpers { at }
import ./model { Balance, Model }

type SmallKey = Int where 0 <= it <= 5
type SmallParent = Int where 0 <= it <= 1
type SmallQuorum = Int where 1 <= it <= 7

// In half-seconds. The clock may step back.
type Ticks = Int where -2 <= it <= 400
type Lag = Int where 0 <= it <= 8

type Step =
  | flip(SmallKey)
  | flip_up_to(SmallKey)
  | report(SmallKey, SmallParent?, State)
  | report_late(SmallKey, SmallParent?, State, Lag)
  | forget(SmallKey)
  | set_quorum(SmallParent, SmallQuorum)
  | clear_quorum(SmallParent)
  | pardon(SmallParent)
  | pass(Ticks)
  | advance
  | wake

// No sum of penalties halves to exactly these levels, so the model's rounding can't decide a tie.
const quick = Policy {
  limit: 2501,
  release_level: 701,
  half_life: 10s,
  max_hold: 50s,
  forgive_after: 90s,
  idle_after: 3s,
}

const policies = [
  quick,
  Policy { ..quick, quorum: 2, window: 0s, max_doublings: 1 },
  Policy { ..quick, limit: 901, max_hold: 3s, window: 5s },
  Policy { ..quick, quorum: 4, max_hold: 1h, forgive_after: 0s },
  Policy { ..quick, max_hold: 0s },
  Policy { ..quick, quorum: 2, share: 60 },
  Policy { ..quick, quorum: 2, share: 100, idle_after: 0s, window: 4s },
]

type Payer = key(Int) | parent(Int)

type Run {
  damper: Damper<Int, Int>,
  model: Model,
  clock: Duration = 0s,
  heard: Map<Int, State> = Map(),

  // Each key's report with the latest time, or the last of those that tie.
  newest: Map<Int, (Duration, State)> = Map(),

  // Those that have shown points over the limit, and haven't since shown the release level.
  hot: Set<Payer> = Set(),
}

fn Run.new(policy: Policy) -> Run { Run { damper: Damper.new(policy), model: Model.new(policy) } }

fn Run.step(edit self, step: Step) {
  match step {
    :flip(key) => @flip(key)
    :flip_up_to(last) => {
      for key in 0..=last { @flip(key) }
    }
    :report(key, parent, state) => @report(key, parent, state)
    :report_late(key, parent, state, lag) => {
      present = replace(edit @clock, max(@clock - lag * 500ms, 0s))
      @report(key, parent, state)
      @clock = present
    }
    :forget(key) => {
      @newest.swap_remove(key)
      expect @damper.forget(key) == (@heard.swap_remove(key) is not none)
      @model.forget(key)
      @compare()
    }
    :set_quorum(parent, quorum) => {
      if quorum < 2 {
        expect @damper.set_quorum(parent, quorum) fails :quorum
      } else {
        @damper.set_quorum(parent, quorum)
        @model.own_quorums[parent] = quorum
      }

      @compare()
    }
    :clear_quorum(parent) => {
      expect @damper.clear_quorum(parent) == (@model.own_quorums.swap_remove(parent) is not none)
      @compare()
    }
    :pardon(parent) => @pardon(parent)
    :pass(ticks) => @clock = max(@clock + ticks * 500ms, 0s)
    :advance => _ = @advance()
    :wake => if @damper.next_release() is some(time) {
      @clock = time - at(1us)
      expect @advance() == 0
      @clock += 1us
      expect @advance() > 0
    }
  }
}

fn Run.flip(edit self, key: Int) {
  match @model.keys.get(key) {
    some(known) => @report(key, known.parent, if known.reported == :up { :down } else { :up })
    none => @report(key, 0, :up)
  }
}

fn Run.report(edit self, key: Int, parent: Int?, state: State) {
  before = @penalties()
  if (@newest.get(key)?.0 else 0s) <= @clock { @newest[key] = (@clock, state) }
  is_stale = @model.is_stale(key, state, @clock.micros())
  @model.report(key, parent, state, @clock.micros())
  update = @damper.report(key, parent, state, at(@clock))
  if is_stale { expect update.changes == [] and @penalties() == before }
  @follow_holds(before)
  @listen(update)
}

// Returns how many keys were released.
fn Run.advance(edit self) -> Int {
  before = @penalties()
  due = Map.of(@model.keys.keys(), key => (key, @model.release_at(key)))
  @model.advance(@clock.micros())
  update = @damper.advance(at(@clock))
  expect update.changes.map(change => due[change.key] else panic("it was withheld")).is_sorted()
  @follow_holds(before)
  @listen(update)
  update.changes.size
}

fn Run.pardon(edit self, parent: Int) {
  var expected = @penalties()
  if edit expected.get(:parent(parent)) is some(penalty) {
    penalty = Penalty { points: 0.0, offenses: 0, is_holding: false }
  }

  overdue = (copy @damper).advance(at(@clock)).changes
  @model.pardon(parent, @clock.micros())
  update = @damper.pardon(parent, at(@clock))
  expect @penalties() == expected and update.changes.first_items(overdue.size) == overdue
  @follow_holds(expected)
  @listen(update)
}

// What each key and parent would show at the clock's time, if nothing were reported.
fn Run.penalties(self) -> Map<Payer, Penalty> {
  var later = copy @damper, penalties = Map<Payer, Penalty>()
  _ = later.advance(at(@clock))
  for id in 0..=5 {
    if later.status(id) is some(status) { penalties[:key(id)] = status.penalty }
    if later.parent_penalty(id) is some(penalty) { penalties[:parent(id)] = penalty }
  }

  penalties
}

// Works out who is hot from the points alone, so that it can't share a mistake about when a hold
// ends with the damper or the model.
fn Run.follow_holds(edit self, before: Map<Payer, Penalty>) {
  policy = @damper.policy
  @hot.retain(payer => before.get(payer) is some(was) and was.points > F64(policy.release_level))
  for payer, penalty in @penalties() {
    // A refund may take a hold back with it, and only the model knows whether it should.
    is_refunded = before.get(payer) is some(was) and penalty.points < was.points
    if is_refunded and not penalty.is_holding { @hot.swap_remove(payer) }

    was_hot = @hot.has(payer)
    if penalty.points > F64(policy.limit) { @hot.add(payer) }
    expect penalty.is_holding == @hot.has(payer)
    if was_hot and not is_refunded { expect penalty.offenses == before[payer].offenses }
  }
}

fn Run.is_quiet(self, key: Int) -> Bool {
  @model.now - @model.keys[key].changed_at >= @damper.policy.max_hold.micros()
}

fn Run.listen(edit self, update: Update<Int>) {
  // This never asks what's stale, so it shares no mistake about that with the model.
  for key, (_, state) in @newest {
    if state == :down { expect @damper.published(key) == :down }
  }

  for change in update.changes {
    known = @model.keys[change.key]
    is_hot = @hot.has(:key(change.key)) or known.parent is some(name) and @hot.has(:parent(name))
    if is_hot and @heard.get(change.key) == :down { expect @is_quiet(change.key) }
    expect change.state == known.reported
    expect @heard.put(change.key, change.state) != change.state
  }

  for key, known in @model.keys {
    if known.reported == :down or @is_quiet(key) { expect @heard.get(key) == known.reported }
  }

  expect update.next_release == @damper.next_release()
  @compare()
}

fn Run.compare(self) {
  var releases = List<MonotonicTime>()
  for key, known in @model.keys {
    status = @damper.status(key) else panic("the damper lost key {key}")
    expect status.reported == known.reported and status.published == known.published
    expect @heard.get(key) == known.published
    expect status.release_at == @model.release_at(key).map(time => at(time * 1us))
    @compare_penalty(status.penalty, @model.key_balance(key))
    if status.release_at is some(time) { releases.push(time) }
  }

  expect @damper.next_release() == releases.min()
  for parent in 0..=1 {
    penalty = @damper.parent_penalty(parent)
    expect (penalty is not none) == @model.keys.any((_, known) => known.parent == parent)
    if penalty is some(found) { @compare_penalty(found, @model.parent_balance(parent)) }
    shown = @damper.parent_quorum(parent)
    expect shown.in_service == @model.in_service(parent) and shown.quorum == @model.quorum(parent)
    expect shown.is_own == @model.own_quorums.has(parent)
  }
}

fn Run.compare_penalty(self, penalty: Penalty, balance: Balance) {
  expect (penalty.points - balance.points).abs() < 0.000_001
  expect penalty.offenses == balance.offenses
  expect penalty.is_holding == (@model.now < balance.held_until)
}

test "short histories keep the rules and agree with the model" (steps: List<Step>) {
  for policy in policies {
    var run = Run.new(policy)
    run.step(:flip_up_to(5))
    for step in steps { run.step(step) }
  }
}

fn random_step(edit rng: random.Rng) -> Step {
  key = rng.below(6)
  match rng.below(40) {
    0..=13 => :flip(key)
    14..=19 => :flip_up_to(key)
    20..=21 => :report(key, SmallParent.of(rng.below(3)), State.all[rng.below(2)])
    22..=24 => :report(key, 0, State.all[rng.below(2)])
    25 => :forget(key)
    26..=33 => :pass(rng.below(10) - 2)
    34..=35 => :pass(rng.below(400))
    36 => :advance
    else => :wake
  }
}

// Here a few keys change many times in each window, so that waves reach far back.
test "busy histories keep the rules and agree with the model" {
  var run = Run.new(each(policies)), rng = random.new(each(0..4))
  for _ in 0..60 {
    key = rng.below(4)
    for _ in 0..rng.below(7) {
      run.step(:flip(key))
      if rng.below(8) == 0 { run.step(:pass(1)) }
    }

    // A key that recovers under another parent makes more waves of falls than of recoveries.
    if rng.below(4) == 0 {
      run.step(:report(key, 1, :up))
      run.step(:report(key, 0, :down))
    }
  }
}

// Generated lists are seldom long enough for a key to offend again and be forgiven.
test "long histories keep the rules and agree with the model" {
  var run = Run.new(each(policies)), rng = random.new(each(0..6))
  for _ in 0..400 { run.step(random_step(edit rng)) }
}

// Here charges pile up under a high quorum, and are still counting when it drops.
test "histories with changing quorums keep the rules and agree with the model" {
  var run = Run.new(each(policies)), rng = random.new(each(0..4))
  for _ in 0..200 {
    run.step(match rng.below(12) {
      0..=1 => :set_quorum(0, rng.below(7) + 1)
      2 => :clear_quorum(0)
      3..=8 => :flip(rng.below(4))
      else => random_step(edit rng)
    })
  }
}

// Here a parent is pardoned in its holds and after them, and while its waves are open.
test "histories with pardons keep the rules and agree with the model" {
  var run = Run.new(each(policies)), rng = random.new(each(0..4))
  for _ in 0..200 {
    run.step(match rng.below(12) {
      0 => :pardon(0)
      1 => :pardon(1)
      2..=4 => :flip_up_to(5)
      else => random_step(edit rng)
    })
  }
}

// Here the reports come from sources that lag by different amounts, and disagree about parents.
test "histories with late reports keep the rules and agree with the model" {
  var run = Run.new(each(policies)), rng = random.new(each(0..4))
  for _ in 0..200 {
    state = State.all[rng.below(2)]
    run.step(match rng.below(12) {
      0..=4 => :report_late(rng.below(4), 0, state, rng.below(9))
      5 => :report_late(rng.below(4), SmallParent.of(rng.below(3)), state, rng.below(9))
      6..=7 => :pass(rng.below(3))
      8 => :pardon(0)
      else => random_step(edit rng)
    })
  }
}

fn each_extreme_policy() -> Policy {
  most = Int.max_value()
  lengths = [1us, Duration.from_ms(most)]
  limit = each(2, most)
  Policy {
    penalty: each(1, most),
    limit,
    release_level: each(1, limit - 1),
    half_life: each(lengths),
    max_hold: each(lengths),
    max_doublings: most,
    forgive_after: each(lengths),
    window: each(lengths),
    share: each(0, 100),
    idle_after: each(lengths),
  }
}

test "the most extreme policies and times still release every key" {
  policy = each_extreme_policy()
  var links = Damper<Int, Int>.new(policy)
  for time in [MonotonicTime.distant_past(), at(0s), MonotonicTime.distant_future() - 1us] {
    for state in [State.up, :down, :up, :down, :up] {
      for key in 0..4 { _ = links.report(key, key / 3, state, time) }
    }

    expect links.advance(time + policy.max_hold).next_release is none
    for key in 0..4 { expect links.published(key) == :up }
  }
}

test "under the most extreme policies and times, a pardon still releases its parent's keys" {
  var links = Damper<Int, Int>.new(each_extreme_policy())
  for key in 0..3 { _ = links.report(key, 0, :up, MonotonicTime.distant_past()) }
  end = MonotonicTime.distant_future()
  for time in [MonotonicTime.distant_past(), at(0s), end - 1us, end] {
    for state in [State.down, :up, :down, :up] {
      for key in 0..3 { _ = links.report(key, 0, state, time) }
    }

    expect links.pardon(0, time).next_release is none
    expect links.parent_penalty(0) == Penalty { points: 0.0, offenses: 0, is_holding: false }
    for key in 0..3 { expect links.published(key) == :up }
  }
}
