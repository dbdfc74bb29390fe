// The lemmas that recording.stet uses to prove who pays for a change. They're never compiled.

part of damper

// A move costs nothing, so a change that follows one is charged as if there had been none.
proof fn charges_after_move<K: Key + Copy + Owned, P: Key + Copy + Owned>(
  before: Damper<K, P>,
  moved: Damper<K, P>,
  after: Damper<K, P>,
  key: K,
  parent: P?,
  state: State,
) {
  require moved.policy == before.policy,
    moved.parents.newest_wave == before.parents.newest_wave,
    moved.charges_nobody(before),
    moved.keeps_last_waves(before),
    moved.keeps_other_keys(before, key)
  require if parent is some(name) {
    moved.parents.account(name) is not none and moved.parents.keeps_waves(before.parents, name)
  }

  require every name: P {
    (after.parents.account(name) is none) == (moved.parents.account(name) is none)
  }

  require after.charges_change(moved, key, parent, state)

  claim after.charges_change(before, key, parent, state)

  prove if after.charges_key(moved, key) { after.charges_key(before, key) }

  if parent is some(name) {
    prove if after.joins_wave(moved, key, name, state) {
      after.joins_wave(before, key, name, state)
    }

    prove if after.begins_wave(moved, key, name, state) {
      after.begins_wave(before, key, name, state)
    }
  }
}

// Nor does a move change which of the new parent's waves are open, or which of its keys count.
proof fn blames_after_move<K: Key + Copy + Owned, P: Key + Copy + Owned>(
  before: Damper<K, P>,
  moved: Damper<K, P>,
  after: Damper<K, P>,
  key: K,
  name: P,
  state: State,
) {
  require moved.policy == before.policy,
    moved.keeps_last_waves(before),
    moved.keeps_other_keys(before, key),
    moved.parents.keeps_waves(before.parents, name),
    identical(moved.parent_account(name), before.parent_account(name))
  require after.blames_by_quorum(moved, key, name, state)

  claim after.blames_by_quorum(before, key, name, state)

  last_wave = before.last_wave(key, state)
  prove moved.parents.can_join(name, state, last_wave, after.now, after.policy)
    == before.parents.can_join(name, state, last_wave, after.now, after.policy)
  prove moved.counting_keys(name, state, after.now).with_key(key)
    == before.counting_keys(name, state, after.now).with_key(key)
}

// A parent that tracks every candidate finds just the keys that count by their own candidates.
proof fn parent_counts_the_same_keys<K: Key + Copy + Owned, P: Key + Copy + Owned>(
  damper: Damper<K, P>,
  name: P,
  state: State,
) {
  require damper.tracks_every_candidate()

  claim damper.counting_keys(name, state, damper.now)
    == damper.parents.counting_keys(name, state, damper.now, damper.policy)
}

// If a key that changes keeps its own candidates tracked, the only ones that its parent loses are
// those that a new wave takes.
proof fn flip_tracks_candidates<K: Key + Copy + Owned, P: Key + Copy + Owned>(
  before: Damper<K, P>,
  after: Damper<K, P>,
  key: K,
  state: State,
  verdict: Verdict<K>,
) {
  require after.now == before.now,
    after.policy == before.policy,
    after.keeps_other_keys(before, key)
  require before.tracks_every_candidate(), every to: State { after.tracks_candidate(key, to) }
  require every name: P? {
    every to: State {
      every other: K {
        if other != key
            and before.parents.candidate_at(name, to, other) is some(time)
            and after.now - time <= after.policy.window {
          after.parents.candidate_at(name, to, other) == time
            or (to == state and verdict is :began(_, siblings) and siblings.has(other))
        }
      }
    }
  }

  claim if verdict is :began(_, siblings) {
    after.tracks_candidates_but(siblings, state)
  } else {
    after.tracks_every_candidate()
  }
}

// Once the siblings are refunded, a change that began a wave has done all that `begins_wave` says.
proof fn refunds_complete_wave<K: Key + Copy + Owned, P: Key + Copy + Owned>(
  before: Damper<K, P>,
  flipped: Damper<K, P>,
  after: Damper<K, P>,
  key: K,
  state: State,
  wave: WaveNumber,
  siblings: [K],
) {
  require flipped.policy == before.policy, after.policy == before.policy, after.now == flipped.now
  require wave == flipped.parents.newest_wave,
    wave > before.parents.newest_wave,
    flipped.last_wave(key, state) == wave,
    flipped.remembers_waves(before),
    flipped.keeps_other_keys(before, key),
    identical(flipped.account(key), before.account(key))
  require flipped.parent(key) is some(name)
    and identical(
      flipped.parent_account(name),
      before.parent_account(name).charged(flipped.now, flipped.policy),
    )
    and flipped.keeps_parent_accounts(before, but: name)
  require not siblings.has(key),
    flipped.can_refund_each(siblings, state),
    after.refunded(flipped, siblings, state, wave)

  claim after.parent(key) is some(name) and after.begins_wave(before, key, name, state)
  claim after.remembers_waves(before) and after.keeps_down_times(before, but: key)

  prove every other in siblings {
    before.is_counting(other, state, after.now)
      and identical(flipped.account_without(other, state), before.account_without(other, state))
  }

  prove every other: K {
    other == key or (after.last_wave(other, state) == wave) == siblings.has(other)
  }
}
