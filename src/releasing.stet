// The private steps by which a damper keeps time, and releases the keys that it has withheld.

part of damper

// Brings the damper's time up to `now`, unless it's already later, and takes the keys that have
// been down for too long out of service.
fn Damper.move_clock(edit self, now: MonotonicTime) {
  claim never panics
  claim @now == max(old @now, now)

  @now = max(@now, now)
  @service.remove_idle(@now, policies.service_after_fall(@policy))
}

// Releases each key that's due, earliest first, and returns those recoveries.
fn Damper.release_due(edit self) -> List<Change<K>> {
  claim never panics except [out_of_room]
  claim terminates
  claim every key: K { @reported(key) == (old self).reported(key) }
  claim every change in result { change.state == :up }
  claim lists_the_news(result, old self, self)
  claim every key: K { @quiet_since(key) == (old self).quiet_since(key) }
  claim @released_on_time(old self)
  claim every change in result { @may_recover(change.key) }
  claim @keeps_last_waves(old self) and @keeps_down_times(old self, but: none)
  claim every key: K {
    identical(@account(key), (old self).account(key)) and @parent(key) == (old self).parent(key)
  }

  claim if (old self).tracks_every_candidate() { @tracks_every_candidate() }
  claim if (old self).has_nothing_due() { identical(self, old self) }

  var changes = List<Change<K>>()
  while @first_release() is some(timer) and timer.time <= @now {
    decreases @schedule.size()
    invariant if (old self).has_nothing_due() { identical(self, old self) }
    invariant every key: K { @reported(key) == (old self).reported(key) }
    invariant every change in changes { change.state == :up }
    invariant lists_the_news(changes, old self, self)
    invariant every key: K { @quiet_since(key) == (old self).quiet_since(key) }
    invariant every key: K {
      @release_time(key) == (old self).release_time(key)
        or (@release_time(key) is none
          and (old self).release_time(key) is some(time)
          and time <= @now)
    }

    invariant every key: K {
      identical(@account(key), (old self).account(key)) and @parent(key) == (old self).parent(key)
    }

    @release(timer.key)
    changes.push(Change { key: timer.key, state: :up })
  }

  changes
}

// Inside the loop of `release_due`, the prover can't see that this call doesn't panic.
fn Damper.first_release(self) -> Timer<K>? {
  claim never panics

  @schedule.first()
}

// Marks a withheld key as published, and takes it out of the schedule.
fn Damper.release(edit self, key: K) {
  proved require @release_time(key) is not none

  claim never panics except [out_of_room]
  claim @standing(key) is some((:up, since)) and (old self).standing(key) == (Phase.withheld, since)
  claim identical(@account(key), (old self).account(key)) and @parent(key) == (old self).parent(key)
  claim @keeps_other_keys(old self, key) and @schedule.size() < (old @schedule).size()
  claim @keeps_last_waves(old self) and @keeps_down_times(old self, but: none)
  claim if (old self).tracks_every_candidate() { @tracks_every_candidate() }

  edit entry = known(edit @keys, key)
  entry.release()
  @schedule.remove(key, entry.parent)
}

// Ends a parent's hold along with its points and offenses. The keys that only it was holding become
// due.
fn Damper.clear_penalty(edit self, parent: P) {
  proved require @parents.account(parent) is not none

  claim never panics except [out_of_room]
  claim @parents.account(parent)?.penalty_at(@now, @policy) == no_penalty
  claim @parents.held_until(parent) == MonotonicTime.distant_past()
  claim @parents.keeps_all_but_account(old @parents, parent)
  claim if (old self).tracks_every_candidate() { @tracks_every_candidate() }

  @parents.pardon(parent, @now)
  @schedule.hold_parent(parent, @parents.cools_at(parent))
}

// Brings the schedule up to date with a key. Every recovery goes through the schedule, and one that
// nothing holds leaves it in the same call.
fn reschedule<K: Key + Copy + Owned, P: Key + Copy + Owned>(
  edit schedule: Schedule<K, P>,
  key: K,
  entry: Entry<P>,
  parents: Parents<K, P>,
  policy: Policy,
) {
  proved require if entry.parent is some(name) { parents.account(name) is not none }
  proved require schedule.fits(key, entry.parent)
  proved require every other: K {
    if schedule.place(other) is some(place) {
      place.wait.parent_cools_at == parents.held_until(place.parent)
    }
  }

  claim never panics except [out_of_room]
  claim schedule.is_valid() and schedule.place(key) == place_for(entry, parents, policy)
  claim every other: K {
    other == key or schedule.place(other) == (old schedule).place(other)
  }

  if entry.phase == :withheld {
    schedule.put(key, entry.parent, wait_for(entry, parents, policy))
  } else {
    schedule.remove(key, entry.parent)
  }
}

// What a withheld key is waiting for.
fn wait_for<K: Key + Copy + Owned, P: Key + Copy + Owned>(
  entry: Entry<P>,
  parents: Parents<K, P>,
  policy: Policy,
) -> Wait {
  proved require if entry.parent is some(name) { parents.account(name) is not none }

  Wait {
    key_cools_at: max(entry.account().held_until, entry.changed_at),
    parent_cools_at: parents.cools_at(entry.parent),
    deadline: entry.changed_at + policy.max_hold,
  }
}
