// The words that the damper's claims use to say who pays for a change. Like those in terms.stet,
// they're never compiled.

part of damper

// Who a report charges.

// Compares what `status` and `parent_penalty` show with what they would have shown by now without
// the report. At most one of the two differs, and by one charge.
pub spec fn Damper.shows_one_payer(self, before: Damper<K, P>, key: K, parent: P?) -> Bool {
  own = @status(key)?.penalty else return false
  own_before = before.account(key).penalty_at(@now, @policy)
  key_is_spared = identical(own, own_before)
  (key_is_spared or own.follows_charge(own_before, @now, @policy)) and every name: P {
    if @parent_penalty(name) is some(shared) {
      shared_before = before.parent_account(name).penalty_at(@now, @policy)
      identical(shared, shared_before)
        or (parent == name
          and key_is_spared
          and shared.follows_charge(shared_before, @now, @policy))
    }
  }
}

spec fn Damper.charges_report(
  self,
  before: Damper<K, P>,
  key: K,
  parent: P?,
  state: State,
) -> Bool {
  @parent(key) == parent
    and if before.reported(key) is some(was) and was != state {
      @charges_change(before, key, parent, state)
    } else {
      @charges_nobody(before)
    }
}

spec fn Damper.charges_change(
  self,
  before: Damper<K, P>,
  key: K,
  parent: P?,
  state: State,
) -> Bool {
  @charges_key(before, key)
    or parent is some(name)
      and (@joins_wave(before, key, name, state) or @begins_wave(before, key, name, state))
}

// The key pays once, and nobody else does.
spec fn Damper.charges_key(self, before: Damper<K, P>, key: K) -> Bool {
  identical(@account(key), before.account(key).charged(@now, @policy))
    and @keeps_other_accounts(before, key)
    and @keeps_parent_accounts(before, but: none)
}

// The key enters a wave that its parent has already paid for, and that's later than its last.
spec fn Damper.joins_wave(self, before: Damper<K, P>, key: K, name: P, state: State) -> Bool {
  before.parents.has_wave(name, state, @last_wave(key, state))
    and @last_wave(key, state) > before.last_wave(key, state)
    and @charges_nobody(before)
}

// The parent pays once, the key doesn't, and each sibling in the wave gets its charge back.
spec fn Damper.begins_wave(self, before: Damper<K, P>, key: K, name: P, state: State) -> Bool {
  wave = @parents.newest_wave
  identical(@parent_account(name), before.parent_account(name).charged(@now, @policy))
    and @keeps_parent_accounts(before, but: name)
    and wave > before.parents.newest_wave
    and @last_wave(key, state) == wave
    and every other: K {
      is_refunded = other != key and @last_wave(other, state) == wave
      if is_refunded {
        before.is_counting(other, state, @now)
          and identical(@account(other), before.account_without(other, state))
      } else {
        identical(@account(other), before.account(other))
      }
    }
}

// The parent is charged just when the change joins no open wave and, counting it, at least the
// parent's quorum of keys have a change to this state that counts toward a wave.
spec fn Damper.blames_by_quorum(self, before: Damper<K, P>, key: K, name: P, state: State) -> Bool {
  can_join = before.parents.can_join(name, state, before.last_wave(key, state), @now, @policy)
  counting = before.counting_keys(name, state, @now).with_key(key)
  is_due = not can_join and counting.size() >= @parent_quorum(name).quorum
  identical(@parent_account(name), before.parent_account(name).charged_if(is_due, @now, @policy))
}

// Which changes count toward a wave. waves.stet says what a candidate is.

// The key has a change to this state that counts toward a wave, going by its own candidates.
spec fn Damper.is_counting(self, key: K, state: State, now: MonotonicTime) -> Bool {
  @keys.get(key)?.candidate_at(state) is some(time) and now - time <= @policy.window
}

// This is worked out from the keys' own charges, and not from what their parent remembers.
spec fn Damper.counting_keys(self, name: P, state: State, now: MonotonicTime) -> SpecSet<K> {
  opaque

  claim every key: K {
    result.has(key) == (@parent(key) == name and @is_counting(key, state, now))
  }

  @all_keys().filter(key => @parent(key) == name and @is_counting(key, state, now))
}

// If a key's latest candidate counts, its parent has it too.
spec fn Damper.tracks_every_candidate(self) -> Bool {
  every key: K {
    every state: State { @tracks_candidate(key, state) }
  }
}

spec fn Damper.tracks_candidate(self, key: K, state: State) -> Bool {
  if @parent(key) is not none and @is_counting(key, state, @now) {
    @parents.candidate_at(@parent(key), state, key) == @keys.get(key)?.candidate_at(state)
  }
}

// The same, apart from these keys' changes to this state, which a wave has taken.
spec fn Damper.tracks_candidates_but(self, taken: [K], state: State) -> Bool {
  every key: K {
    every to: State {
      (to == state and taken.has(key)) or @tracks_candidate(key, to)
    }
  }
}

// Who is refunded when a wave begins.

// A wave has taken that candidate from the key's parent, and the key has yet to be refunded.
spec fn Damper.can_refund(self, key: K, state: State) -> Bool {
  @is_counting(key, state, @now) and @parents.candidate_at(@parent(key), state, key) is none
}

spec fn Damper.can_refund_each(self, keys: [K], state: State) -> Bool {
  every i in 0..keys.size {
    @can_refund(keys[i], state) and every j in 0..i { keys[i] != keys[j] }
  }
}

// One change by each of these keys is in the wave, and costs it nothing. Nothing else has changed.
spec fn Damper.refunded(
  self,
  before: Damper<K, P>,
  siblings: [K],
  state: State,
  wave: WaveNumber,
) -> Bool {
  @keeps_parents(before) and every key: K {
    @standing(key) == before.standing(key)
      and @parent(key) == before.parent(key)
      and @keeps_down_times_of(before, key)
      and (siblings.has(key) or identical(@keys.get(key), before.keys.get(key)))
      and identical(
        @account(key),
        if siblings.has(key) { before.account_without(key, state) } else { before.account(key) },
      )
      and every to: State {
        @last_wave(key, to)
          == if to == state and siblings.has(key) { wave } else { before.last_wave(key, to) }
      }
  }
}

// What a key would be charged with if its latest candidate had cost it nothing.
spec fn Damper.account_without(self, key: K, state: State) -> Account {
  @keys.get(key)?.account_without(state, @policy) else Account.new()
}
