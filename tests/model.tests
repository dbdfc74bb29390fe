// A slow damper that shares no code with the real one. It keeps every change with a single payer,
// and works out each answer from that whole history. Its times are microseconds from the start.

import damper { Policy, State }

// `wave` is the wave that the change was charged to, or none if it was charged to its key. `parent`
// is cleared when the key leaves it.
data Event { key: Int, parent: Int?, state: State, time: Int, wave: Int? = none }
data Wave { parent: Int?, state: State, began: Int, last_joined: Int, is_pardoned: Bool = false }

// A report that wasn't stale, with the time that it carried.
data Reading { key: Int, state: State, time: Int }

pub data Known { parent: Int?, reported: State, published: State, changed_at: Int }
pub data Balance { points: F64 = 0.0, offenses: Int = 0, held_until: Int = 0 }

pub type Model {
  policy: Policy,
  pub readonly now: Int = 0,
  pub readonly keys: Map<Int, Known> = Map(),
  pub own_quorums: Map<Int, Int> = Map(),
  events: List<Event> = [],
  waves: List<Wave> = [],
  readings: List<Reading> = [],
}

pub fn Model.new(policy: Policy) -> Model { Model { policy } }

pub fn Model.report(edit self, key: Int, parent: Int?, state: State, time: Int) {
  if @is_stale(key, state, time) { return @advance(time) }
  @readings.push(Reading { key, state, time })
  @now = max(@now, time)
  first = Known { parent, reported: state, published: state, changed_at: @now }
  if @keys.get_or_insert(key, first).parent != parent { @move(key, parent) }
  if @keys[key].reported != state {
    @keys[key] = Known { ..first, published: :down }
    @events.push(Event { key, parent, state, time: @now })
    if parent is some(name) { @blame(key, name, state) }
  }

  @advance(time)
}

pub fn Model.is_stale(self, key: Int, state: State, time: Int) -> Bool {
  own = @readings.filter(reading => reading.key == key)
  went_down = (own.find_last_where(reading => reading.state == :up) else -1) + 1
  state == :up and own[went_down..].any(reading => time < reading.time)
}

pub fn Model.advance(edit self, time: Int) {
  @now = max(@now, time)
  for key in @keys.keys() {
    if @release_at(key) is some(due) and due <= @now { @keys[key].published = :up }
  }
}

// The waves are still there to be joined, but they no longer cost their parent anything.
pub fn Model.pardon(edit self, parent: Int, time: Int) {
  for edit wave in @waves {
    if wave.parent == parent { wave.is_pardoned = true }
  }

  @advance(time)
}

pub fn Model.forget(edit self, key: Int) {
  if @keys.has(key) { @move(key, none) }
  @keys.swap_remove(key)
  @events.retain(event => event.key != key)
  @readings.retain(reading => reading.key != key)
}

pub fn Model.release_at(self, key: Int) -> Int? {
  known = @keys[key]
  if known.published == known.reported { return none }
  parent_cools = known.parent.map(parent => @parent_balance(parent).held_until) else 0
  min(max(@key_balance(key).held_until, parent_cools), known.changed_at + @policy.max_hold.micros())
}

pub fn Model.key_balance(self, key: Int) -> Balance {
  @balance(
    @events.filter(event => event.key == key and event.wave is none).map(event => event.time)
  )
}

pub fn Model.parent_balance(self, parent: Int) -> Balance {
  charged = @waves.filter(wave => wave.parent == parent and not wave.is_pardoned)
  @balance(charged.map(wave => wave.began))
}

// A key's events are its changes, so one that has only ever been reported down has no fall.
pub fn Model.in_service(self, parent: Int) -> Int {
  @keys.count((key, known) => {
    has_recent_fall = @events.any(event => {
      age = (@now - event.time) * 1us
      (event.key, event.state) == (key, State.down)
        and (age <= @policy.idle_after or age <= @policy.window)
    })

    known.parent == parent and (known.reported == :up or has_recent_fall)
  })
}

pub fn Model.quorum(self, parent: Int) -> Int {
  if @own_quorums.get(parent) is some(own) { return own }
  var quorum = @policy.quorum
  while quorum * 100 < @policy.share * @in_service(parent) { quorum += 1 }
  quorum
}

fn Model.move(edit self, key: Int, parent: Int?) {
  @keys[key].parent = parent
  for edit event in @events {
    if event.key == key { event.parent = none }
  }

  for edit wave in @waves {
    if not @keys.any((_, known) => known.parent == wave.parent) { wave.parent = none }
  }
}

// Puts the newest event in a wave, if it belongs in one.
fn Model.blame(edit self, key: Int, parent: Int, state: State) {
  since = @now - @policy.window.micros()
  earlier = @events.filter(event => (event.key, event.state) == (key, state))
  for index in (earlier.filter_map(event => event.wave).max() else -1) + 1..@waves.size {
    wave = @waves[index]
    if (wave.parent, wave.state) == (parent, state) and wave.last_joined >= since {
      @waves[index].last_joined = @now
      @events[@events.size - 1].wave = index
      return
    }
  }

  var together = List<Int>()
  for sibling, _ in @keys {
    latest = @events.find_last_where(event => {
      (event.key, event.parent, event.state) == (sibling, parent, state)
        and event.time >= since
        and event.wave is none
    })

    if latest is some(index) { together.push(index) }
  }

  if together.size < @quorum(parent) { return }
  for index in together { @events[index].wave = @waves.size }
  @waves.push(Wave { parent, state, began: @now, last_joined: @now })
}

fn Model.balance(self, charges: [Int]) -> Balance {
  var balance = Balance {}, previous = 0
  for time in charges {
    @age(edit balance, previous, time)
    previous = time
    balance.points += F64(@policy.penalty)
    begins_hold = time >= balance.held_until and balance.points > F64(@policy.limit)
    if begins_hold { balance.offenses += 1 }
    if begins_hold or time < balance.held_until {
      halvings = (F64(@policy.release_level) / balance.points).ln() / 0.5.ln()
      cooling = (halvings * @half_life(balance.offenses)).ceil().to_int() else panic("it's finite")
      balance.held_until = time + cooling
    }
  }

  @age(edit balance, previous, @now)
  balance
}

fn Model.age(self, edit balance: Balance, from: Int, to: Int) {
  forgiven_at = balance.held_until + @policy.forgive_after.micros()
  var time = from
  if balance.offenses > 0 and forgiven_at <= to {
    balance.points *= 0.5.pow(F64(forgiven_at - time) / @half_life(balance.offenses))
    balance.offenses = 0
    time = forgiven_at
  }

  balance.points *= 0.5.pow(F64(to - time) / @half_life(balance.offenses))
}

fn Model.half_life(self, offenses: Int) -> F64 {
  var half_life = F64(@policy.half_life.micros())
  for repeat in 1..max(offenses, 1) {
    if repeat <= @policy.max_doublings { half_life *= 2.0 }
  }

  half_life
}
