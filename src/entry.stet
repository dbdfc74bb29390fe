// What a damper knows about one key.

import ./account { Account }
import ./charges { Charges, account_for, without_last }
import ./open_waves { WaveNumber }
import ./policy { Policy, service_after_fall }
import ./service { ServiceSlot }
import ./state { ByState, State }

// There's no phase in which a key is down but is published as up.
pub table Phase | reported: State | published: State {
  up            | :up             | :up
  withheld      | :up             | :down
  down          | :down           | :down
}

pub type Entry<P: Owned> {
  pub readonly parent: P?,
  pub readonly phase: Phase,
  pub readonly changed_at: MonotonicTime,

  // When the key fell, and how `Service` finds it. It's kept after the key goes out of service, and
  // is none if the key is up, or has only ever been reported down.
  pub readonly service_slot: ServiceSlot? = none,

  // The latest `read_at` of a report of down since the key last went down, or none if it's up.
  // That's the time as the caller gave it, where the other times are by the damper's clock.
  pub readonly down_as_of: MonotonicTime? = none,
  charges: Charges = Charges.new(),

  // The times of the changes that a wave may yet take, oldest first. waves.stet explains the word.
  candidates: ByState<Deque<MonotonicTime>> = ByState { down: Deque(), up: Deque() },

  // The last wave of falls and of recoveries that the key was in, under any parent.
  last_waves: ByState<WaveNumber> = ByState { down: 0, up: 0 },
}

// A key begins in the state of its first report, which is published and isn't charged.
pub fn Entry.new(
  take parent: P?,
  state: State,
  read_at: MonotonicTime,
  now: MonotonicTime,
) -> Entry<P> {
  claim every policy: Policy { result.is_valid(policy) }

  match state {
    :up => Entry { parent, phase: :up, changed_at: now }
    :down => Entry { parent, phase: :down, changed_at: now, down_as_of: read_at }
  }
}

pub fn Entry.account(self) -> Account { @charges.account }

pub fn Entry.last_wave(self, state: State) -> WaveNumber { @last_waves.of(state) }

pub fn Entry.is_in_service(self, now: MonotonicTime, policy: Policy) -> Bool {
  @phase != :down
    or @service_slot is some(slot) and now - slot.fell_at <= service_after_fall(policy)
}

// The time of the change that the next wave would take, if it still counts by then.
pub fn Entry.latest_candidate(self, state: State) -> MonotonicTime? {
  claim result == @candidate_at(state)

  @candidates.of(state).last()
}

// Records a change to the other state, which is charged unless it's in a wave. A recovery is
// withheld until `release` is called. `slot` is what `Service.add` returned for the new state.
pub fn Entry.flip(
  edit self,
  wave: WaveNumber?,
  slot: ServiceSlot?,
  read_at: MonotonicTime,
  now: MonotonicTime,
  policy: Policy,
) {
  spec is_charged = wave is none

  claim if (old self).is_valid(policy) and old @changed_at <= now { @is_valid(policy) }
  claim identical(@account(), (old self).account().charged_if(is_charged, now, policy))
  claim @charges.times == if is_charged { old @charges.times + [now] } else { old @charges.times }

  claim @changed_at == now and @phase == if old @phase == :down { :withheld } else { :down }
  claim every state: State {
    last = (old self).last_wave(state)
    @last_wave(state) == if state == @phase.reported { wave else last } else { last }
  }

  // A charged change is a candidate until its window has passed, whatever the key does after it.
  claim if @parent is not none and is_charged { @candidate_at(@phase.reported) == now }
  claim every state: State {
    if @parent is not none and not (is_charged and state == @phase.reported) {
      if (old self).candidate_at(state) is some(time) and now - time <= policy.window {
        @candidate_at(state) == time
      }
    }
  }

  claim every state: State {
    if not (is_charged and state == @phase.reported) and @candidate_at(state) is some(time) {
      (old self).candidate_at(state) == time
    }
  }

  @phase = if @phase == :down { :withheld } else { :down }
  @changed_at = now
  @service_slot = slot
  @down_as_of = if @phase == :down { read_at } else { none }
  match wave {
    some(number) => @last_waves.of(@phase.reported) = number
    none => @charge(@phase.reported, now, policy)
  }
}

// Records another report of down, whose time is kept if it's the latest so far.
pub fn Entry.repeat_down(edit self, read_at: MonotonicTime) {
  claim every policy: Policy {
    if (old self).is_valid(policy) { @is_valid(policy) }
  }

  claim every state: State { @candidate_at(state) == (old self).candidate_at(state) }

  @down_as_of = max(@down_as_of else read_at, read_at)
}

pub fn Entry.release(edit self) {
  claim every policy: Policy {
    if (old self).is_valid(policy) { @is_valid(policy) }
  }

  claim every state: State { @candidate_at(state) == (old self).candidate_at(state) }

  if @phase != :withheld { panic("only a withheld key is in the schedule") }
  @phase = :up
}

// Puts the latest candidate in a wave, and takes back the charge for it. Returns false if there's
// no such charge.
pub fn Entry.refund(edit self, state: State, wave: WaveNumber, policy: Policy) -> Bool {
  claim if (old self).is_valid(policy)
      and (old self).candidate_at(state) is some(time)
      and @changed_at - time <= policy.window {
    result
      and @is_valid(policy)
      and identical(@account(), (old self).account_without(state, policy))
  }

  // The key keeps its other candidates.
  claim every to: State {
    before = (old self).candidates.of(to).items()
    if result {
      @candidates.of(to).items() == if to == state { before[..before.size - 1] } else { before }
    }
  }

  claim every to: State {
    to == state or @candidate_at(to) == (old self).candidate_at(to)
  }

  claim every to: State {
    @last_wave(to) == if result and to == state { wave } else { (old self).last_wave(to) }
  }

  time = @candidates.of(state).pop_back() else return false
  if not @charges.refund(time, policy) { return false }
  @last_waves.of(state) = wave
  true
}

// The key keeps its charges, and loses its candidates.
pub fn Entry.move(edit self, take parent: P?, slot: ServiceSlot?) {
  claim every policy: Policy {
    if (old self).is_valid(policy) { @is_valid(policy) }
  }

  claim identical(@parent, old parent) and identical(@account(), (old self).account())
  claim every state: State { @candidate_at(state) is none }

  @parent = parent
  @service_slot = slot
  @settle_all()
}

fn Entry.charge(edit self, state: State, now: MonotonicTime, policy: Policy) {
  claim every to: State {
    every time: MonotonicTime {
      if @parent is not none and now - time <= policy.window {
        @candidate_count(to, time)
          == (old self).candidate_count(to, time) + Int(to == state and time == now)
      }
    }
  }

  drop_older_than(edit @candidates.down, policy.window, now)
  drop_older_than(edit @candidates.up, policy.window, now)
  @charges.settle_older_than(policy.window, now)
  @charges.add(now, policy)
  @candidates.of(state).push_back(now)
  if @parent is none { @settle_all() }
}

fn Entry.settle_all(edit self) {
  @candidates.down.clear()
  @candidates.up.clear()
  @charges.settle_all()
}

fn drop_older_than(edit times: Deque<MonotonicTime>, age: Duration, now: MonotonicTime) {
  claim keeps_times_within(times, old times, age, now)
  claim times.is_empty() or times.last() == (old times).last()

  while times.first() is some(oldest) and now - oldest > age {
    decreases times.size

    times.pop_front()
  }
}

// The claims above are written in terms of these definitions, which are never compiled.

// Each candidate that counts has a charge of its own that isn't settled.
pub spec fn Entry.is_valid(self, policy: Policy) -> Bool {
  opaque

  @charges.is_valid(policy) and every time: MonotonicTime {
    if @changed_at - time <= policy.window {
      @candidate_count(:down, time) + @candidate_count(:up, time) <= @charges.unsettled_count(time)
    }
  }
}

// The same as `latest_candidate`, for proofs that have no need to look into the queues.
pub spec fn Entry.candidate_at(self, state: State) -> MonotonicTime? {
  opaque

  @candidates.of(state).items().last()
}

// What the key would be charged with if its latest candidate had cost it nothing.
pub spec fn Entry.account_without(self, state: State, policy: Policy) -> Account {
  opaque

  time = @candidate_at(state) else return @account()
  account_for(without_last(@charges.times, time), policy)
}

spec fn Entry.candidate_count(self, state: State, time: MonotonicTime) -> Int {
  @candidates.of(state).items().count_of(time)
}

spec fn keeps_times_within(
  times: Deque<MonotonicTime>,
  before: Deque<MonotonicTime>,
  age: Duration,
  now: MonotonicTime,
) -> Bool {
  (if before.last() is some(last) and now - last <= age { times.last() == last })
    and every time: MonotonicTime {
      if now - time <= age {
        times.items().count_of(time) == before.items().count_of(time)
      }
    }
}
