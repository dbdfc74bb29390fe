// What a damper knows about one key.

import ./account { Account }
import ./open_waves { WaveNumber }
import ./policy { Policy }

pub type State = up | down

// There's no phase in which a key is down but is published as up.
pub table Phase | reported: State | published: State {
  up            | :up             | :up
  withheld      | :up             | :down
  down          | :down           | :down
}

pub type Entry<P: Owned> {
  pub parent: P?,
  pub readonly phase: Phase,
  pub readonly changed_at: MonotonicTime,

  // The first keys of a wave are charged before anyone can tell that it's a wave. So the charges
  // for the latest fall and the latest recovery are kept apart, as their times, where they can be
  // refunded along with any hold or offense that they caused. Earlier charges are settled.
  fall_charge: MonotonicTime? = none,
  recovery_charge: MonotonicTime? = none,
  pub readonly settled: Account = Account.new(),

  // The last wave of falls and of recoveries that the key was in, under any parent.
  fall_wave: WaveNumber = 0,
  recovery_wave: WaveNumber = 0,
}

// A key begins in the state of its first report, which is published and isn't charged.
pub fn Entry.new(take parent: P?, state: State, now: MonotonicTime) -> Entry<P> {
  Entry { parent, phase: if state == :up { :up } else { :down }, changed_at: now }
}

pub fn Entry.last_wave(self, state: State) -> WaveNumber {
  if state == :down { @fall_wave } else { @recovery_wave }
}

// Whether the key is charged for its latest change to this state.
pub spec fn Entry.is_charged_for(self, state: State) -> Bool {
  (if state == :down { @fall_charge } else { @recovery_charge }) is not none
}

// The same as `account`, for proofs that have no need to look into the arithmetic.
pub spec fn Entry.owed(self, policy: Policy) -> Account {
  opaque

  @account(policy)
}

// What the key would be charged with if its latest change to this state had cost it nothing.
pub spec fn Entry.account_without(self, state: State, policy: Policy) -> Account {
  opaque

  other = if state == :down { @recovery_charge } else { @fall_charge }
  if other is some(time) { @settled.charged(time, policy) } else { @settled }
}

// Records a change to the other state, which is charged unless it's in a wave. A recovery is
// withheld until `release` is called.
pub fn Entry.flip(edit self, wave: WaveNumber?, now: MonotonicTime, policy: Policy) {
  spec is_charged = wave is none

  // A charge that was waived or refunded doesn't come back when its turn comes to be settled.
  claim (old self).is_charged_for(@phase.reported) or identical(@settled, old @settled)
  claim @is_charged_for(@phase.reported) == is_charged
  claim @is_charged_for((old @phase).reported) == (old self).is_charged_for((old @phase).reported)

  // The change adds one charge or none, and a refund would take back just that.
  claim identical(@owed(policy), (old self).owed(policy).charged_if(is_charged, now, policy))
  claim identical(@account_without(@phase.reported, policy), (old self).owed(policy))

  // A refund of the change before it would leave this one's charge in place.
  spec earlier = (old @phase).reported
  claim identical(
    @account_without(earlier, policy),
    (old self).account_without(earlier, policy).charged_if(is_charged, now, policy),
  )

  edit charge = if @phase == :down { @recovery_charge } else { @fall_charge }
  if charge is some(time) { @settled.charge(time, policy) }
  charge = now
  @phase = if @phase == :down { :withheld } else { :down }
  @changed_at = now
  if wave is some(number) { @enter_wave(@phase.reported, number) }
}

pub inline fn Entry.release(edit self) {
  claim every policy: Policy { identical(@owed(policy), (old self).owed(policy)) }

  if @phase != :withheld { panic("only a withheld key is in the schedule") }
  @phase = :up
}

// Puts the key's latest change to this state in a wave, and takes back the charge for it.
pub fn Entry.enter_wave(edit self, state: State, wave: WaveNumber) {
  claim every policy: Policy {
    identical(@owed(policy), (old self).account_without(state, policy))
      and identical(@account_without(state, policy), (old self).account_without(state, policy))
  }

  match state {
    :down => {
      @fall_charge = none
      @fall_wave = wave
    }
    :up => {
      @recovery_charge = none
      @recovery_wave = wave
    }
  }
}

// Everything that the key is charged with, settled or not.
pub fn Entry.account(self, policy: Policy) -> Account {
  claim never panics
  claim @is_charged_for(:down) or @is_charged_for(:up) or identical(result, @settled)

  oldest_first = match @phase.reported {
    :down => [@recovery_charge, @fall_charge]
    :up => [@fall_charge, @recovery_charge]
  }

  with_charges(@settled, oldest_first, policy)
}

fn with_charges(take account: Account, charges: [MonotonicTime?; 2], policy: Policy) -> Account {
  for charge in charges {
    if charge is some(time) { account.charge(time, policy) }
  }

  account
}
