// Counts changes and charges in drawn histories. These tests know nothing of how waves are found,
// so they can't share a mistake about that with the damper or the model.

import damper { Damper, Penalty, Policy, State }
import ./helpers { at }

const key_count = 5

type SmallKey = Int where 0 <= it < key_count
type SmallParent = Int where 0 <= it <= 1
type Quorum = Int where 2 <= it <= 3
type AnyQuorum = Int where 2 <= it <= key_count + 1

// Where the quorum of parent 0 comes from.
type Source = policy | share | own

// In seconds, so it may be inside the window or beyond it.
type Gap = Int where 0 <= it <= 3

type Ledger {
  damper: Damper<Int, Int>,
  clock: Duration = 0s,
  changes: Map<(Int, State), Int> = Map(),

  // How many times any parent has been charged, for changes to each state.
  waves: Map<State, Int> = Map(),
}

// Nothing decays, so points count charges. Each parent has a key that stays, so it's never
// forgotten.
fn Ledger.new(quorum: Int, source: Source) -> Ledger {
  plain = Policy { penalty: 1, half_life: Duration.from_ms(Int.max_value()), idle_after: 0s }
  var damper = Damper<Int, Int>.new(match source {
    :policy => Policy { ..plain, quorum }
    :share => Policy { ..plain, quorum: 2, share: 100 * quorum / (key_count + 1) }
    :own => Policy { ..plain, share: 100 }
  })

  if source == :own { damper.set_quorum(0, quorum) }
  for parent in 0..=1 { _ = damper.report(key_count + parent, parent, :up, at(0s)) }
  for key in 0..key_count { _ = damper.report(key, 0, :up, at(0s)) }
  Ledger { damper }
}

fn charges(penalty: Penalty?) -> Int { penalty?.points.round().to_int() else panic("it's known") }

fn Ledger.parent_charges(self) -> Int {
  charges(@damper.parent_penalty(0)) + charges(@damper.parent_penalty(1))
}

fn Ledger.report(edit self, key: Int, parent: Int?, state: State) {
  if @damper.status(key)?.reported != state { @changes.increment((key, state)) }
  before = @parent_charges()
  _ = @damper.report(key, parent, state, at(@clock))
  @waves.get_or_insert(state, 0) += @parent_charges() - before
}

fn Ledger.change_count(self, key: Int, state: State) -> Int { @changes.get((key, state)) else 0 }
fn Ledger.wave_count(self, state: State) -> Int { @waves.get(state) else 0 }

// How many of a key's changes are more than the parents have paid for.
fn Ledger.beyond_waves(self, key: Int) -> Int {
  State.all.sum(state => max(@change_count(key, state) - @wave_count(state), 0))
}

test "a key gets at most one free change for each that a parent pays for" (
  quorum: Quorum,
  source: Source,
  reports: List<(SmallKey, SmallParent?, State, Gap)>,
) {
  var ledger = Ledger.new(quorum, source)

  // The drawn reports are made three times, so that a way to go unpaid is used again and again.
  for (key, parent, state, gap) in reports + reports + reports {
    ledger.clock += gap * 1s
    ledger.report(key, parent, state)
    expect charges(ledger.damper.status(key)?.penalty) >= ledger.beyond_waves(key)
  }
}

test "in one window, a parent pays for what a quorum have each done, and a key for the rest" (
  quorum: Quorum,
  source: Source,
  turns: List<SmallKey>,
) {
  var ledger = Ledger.new(quorum, source)
  for key in turns {
    ledger.clock += ledger.damper.policy.window / turns.size
    ledger.report(key, 0, if ledger.damper.status(key)?.reported == :up { :down } else { :up })
    for state in State.all {
      counts = List.filled_by(key_count, sibling => ledger.change_count(sibling, state))
      expect ledger.wave_count(state) == counts.sorted()[key_count - quorum]
    }

    for sibling in 0..key_count {
      expect charges(ledger.damper.status(sibling)?.penalty) == ledger.beyond_waves(sibling)
    }
  }
}

test "however its quorum changes, a parent never pays for what one key alone has done" (
  turns: List<(SmallKey, AnyQuorum)>,
) {
  var ledger = Ledger.new(2, :own)
  for (key, quorum) in turns + turns + turns {
    ledger.damper.set_quorum(0, quorum)
    ledger.report(key, 0, if ledger.damper.status(key)?.reported == :up { :down } else { :up })
    for state in State.all {
      counts = List.filled_by(key_count, sibling => ledger.change_count(sibling, state))
      expect ledger.wave_count(state) <= counts.sorted()[key_count - 2]
    }

    for sibling in 0..key_count {
      expect charges(ledger.damper.status(sibling)?.penalty) == ledger.beyond_waves(sibling)
    }
  }
}

test "pardons change nothing about who pays for each change" (
  quorum: Quorum,
  source: Source,
  reports: List<(SmallKey, SmallParent?, State, Gap, SmallParent?)>,
) {
  var plain = Ledger.new(quorum, source), lenient = Ledger.new(quorum, source)
  for (key, parent, state, gap, pardoned) in reports + reports + reports {
    plain.clock += gap * 1s
    lenient.clock = plain.clock
    if pardoned is some(name) { _ = lenient.damper.pardon(name, at(lenient.clock)) }
    plain.report(key, parent, state)
    lenient.report(key, parent, state)
    expect lenient.waves == plain.waves
    for sibling in 0..key_count {
      expect lenient.damper.status(sibling)?.penalty == plain.damper.status(sibling)?.penalty
    }
  }
}
