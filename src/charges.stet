// A key's account, with enough of its past to take back a recent charge.
//
// A charge can't just be subtracted, since it may have begun a hold and changed how later ones
// decayed. So a refund goes back to the account as it was, and makes the later charges again.

import ./account { Account }
import ./policy { Policy }

data Charge { time: MonotonicTime, before: Account }

pub type Charges {
  pub readonly account: Account,

  // The charges that can still be taken back, oldest first. Earlier ones are settled for good.
  unsettled: Deque<Charge>,

  // The time of each charge that hasn't been refunded, settled or not.
  pub readonly times: ProofOnly<List<MonotonicTime>>,
}

pub fn Charges.new() -> Charges {
  claim every policy: Policy { result.is_valid(policy) }

  Charges { account: Account.new(), unsettled: Deque(), times: proof_only([]) }
}

pub fn Charges.add(edit self, now: MonotonicTime, policy: Policy) {
  claim if (old self).is_valid(policy) { @is_valid(policy) }
  claim @times == old @times + [now] and identical(@account, (old @account).charged(now, policy))
  claim every time: MonotonicTime {
    @unsettled_count(time) == (old self).unsettled_count(time) + Int(time == now)
  }

  @unsettled.push_back(Charge { time: now, before: @account })
  @account.charge(now, policy)
  @times = proof_only(@times + [now])
}

// Takes back a charge that was made at this time, and returns false if there's no unsettled one.
// Those of one instant are all alike, so it takes the last of them, which leaves the fewest to make
// again.
pub fn Charges.refund(edit self, time: MonotonicTime, policy: Policy) -> Bool {
  claim result == ((old self).unsettled_count(time) > 0)
  claim if result and (old self).is_valid(policy) {
    @is_valid(policy) and @times == without_last(old @times, time)
  }

  claim every other: MonotonicTime {
    @unsettled_count(other) == (old self).unsettled_count(other) - Int(result and other == time)
  }

  index = @find_last(time) else return false
  spec settled = @times.size - @unsettled.size
  @account = @unsettled.remove(index).before
  @times = proof_only(without_last(@times, time))
  spec kept = @unsettled.items()
  prove if (old self).is_valid(policy) { @times == (old @times).without(settled + index) }
  for later in index..@unsettled.size {
    invariant @unsettled.size == kept.size
      and every i in 0..kept.size { @unsettled[i].time == kept[i].time }
    invariant every other: MonotonicTime {
      @unsettled_count(other) == kept.count(each => each.time == other)
    }

    invariant if (old self).is_valid(policy) { @is_right_up_to(later, policy) }

    edit charge = @unsettled[later]
    charge.before = @account
    @account.charge(charge.time, policy)
  }

  true
}

pub fn Charges.settle_older_than(edit self, age: Duration, now: MonotonicTime) {
  claim every policy: Policy {
    if (old self).is_valid(policy) { @is_valid(policy) }
  }

  claim every time: MonotonicTime {
    if now - time <= age { @unsettled_count(time) == (old self).unsettled_count(time) }
  }

  while @unsettled.first() is some(oldest) and now - oldest.time > age {
    decreases @unsettled.size
    invariant every policy: Policy {
      if (old self).is_valid(policy) { @is_valid(policy) }
    }

    @unsettled.pop_front()
  }
}

pub fn Charges.settle_all(edit self) {
  claim every policy: Policy {
    if (old self).is_valid(policy) { @is_valid(policy) }
  }

  @unsettled.clear()
}

fn Charges.find_last(self, time: MonotonicTime) -> Int? {
  claim if result is some(index) { 0 <= index < @unsettled.size }
  claim if result is some(index) { @unsettled[index].time == time }
  claim every later in (result else -1) + 1..@unsettled.size { @unsettled[later].time != time }

  for index in reverse 0..@unsettled.size {
    if @unsettled[index].time == time { return index }
  }

  none
}

// The claims above are written in terms of these definitions, which are never compiled.

// What a new account comes to if it's charged at just these times.
pub spec fn account_for(times: [MonotonicTime], policy: Policy) -> Account {
  last = times.last() else return Account.new()
  account_for(times[..times.size - 1], policy).charged(last, policy)
}

pub spec fn without_last(times: [MonotonicTime], time: MonotonicTime) -> [MonotonicTime] {
  if times.find_last_where(each => each == time) is some(index) {
    times.without(index)
  } else {
    times
  }
}

pub spec fn Charges.unsettled_count(self, time: MonotonicTime) -> Int {
  @unsettled.items().count(each => each.time == time)
}

pub spec fn Charges.is_valid(self, policy: Policy) -> Bool {
  opaque

  claim if result { identical(@account, account_for(@times, policy)) }

  @is_right_up_to(@unsettled.size, policy)
}

// The unsettled charges are the last ones in `times`, and this many of them have been made.
spec fn Charges.is_right_up_to(self, count: Int, policy: Policy) -> Bool {
  settled = @times.size - @unsettled.size
  settled >= 0
    and 0 <= count <= @unsettled.size
    and identical(@account, account_for(@times[..settled + count], policy))
    and (every i in 0..@unsettled.size { @unsettled[i].time == @times[settled + i] })
    and every i in 0..count {
      identical(@unsettled[i].before, account_for(@times[..settled + i], policy))
    }
}
