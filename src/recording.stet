// The private steps by which a damper records a report, and decides who pays for it.
//
// A report's `read_at` is the time that the caller gave. It only decides which reports are stale,
// and everything else goes by `@now`, which may be later.

part of damper

// Whether a report says up, though a later reading has found its key down. The claims have their
// own `is_stale`, so that a slip here can't change them too.
fn Damper.is_stale_report(self, key: K, state: State, read_at: MonotonicTime) -> Bool {
  state == :up and @keys.get(key)?.down_as_of is some(latest) and read_at < latest
}

// Records a report that isn't stale, which is a key's first, a change or a repeat. If it names
// another parent, the key moves first. A recovery is left withheld, for `release_due` to publish.
fn Damper.record(edit self, key: K, parent: P?, state: State, read_at: MonotonicTime) {
  proved require read_at <= @now

  claim never panics except [out_of_room]
  claim @reported(key) == state
  claim @published(key) == state or @published(key) == (old self).published(key)
  claim if (old self).published(key) == :down { @published(key) == :down }
  claim @quiet_since(key)
    == if (old self).reported(key) == state { (old self).quiet_since(key) } else { @now }
  claim every other: K {
    other == key or @standing(other) == (old self).standing(other)
  }

  claim every other: K { other == key or @parent(other) == (old self).parent(other) }
  claim @charges_report(old self, key, parent, state) and @remembers_waves(old self)
  claim @keeps_down_times(old self, but: key)
  claim @fell_at(key) == @fall_after_report(old self, key, state)
  claim @down_as_of(key) == (old self).down_after_report(key, state, read_at)
  claim if (old self).tracks_every_candidate() { @tracks_every_candidate() }
  claim if (old self).tracks_every_candidate()
      and parent is some(name)
      and (old self).reported(key) is some(was)
      and was != state {
    @blames_by_quorum(old self, key, name, state)
  }

  entry = @keys.get(key) else return @add_key(key, parent, state, read_at)
  is_change = entry.phase.reported != state
  if entry.parent != parent { @move(key, parent) }
  if is_change {
    spec moved = self
    @record_change(key, state, read_at)
    proof charges_after_move(old self, moved, self, key, parent, state)
    proof if (old self).tracks_every_candidate() and parent is some(name) {
      blames_after_move(old self, moved, self, key, name, state)
    }
  } else if state == :down {
    @repeat_down(key, read_at)
  }
}

// Records a key's first report, which is published as it is and costs nothing.
fn Damper.add_key(edit self, key: K, parent: P?, state: State, read_at: MonotonicTime) {
  proved require not @keys.has(key) and read_at <= @now

  claim never panics except [out_of_room]

  @keys[key] = Entry.new(parent, state, read_at, @now)
  @parents.join(key, parent)
  if state == :up { _ = @service.add(key, parent, fell_at: none) }
}

// Records a report of down for a key that's already down. It costs nothing, but may make more
// reports stale.
fn Damper.repeat_down(edit self, key: K, read_at: MonotonicTime) {
  proved require @reported(key) == :down and read_at <= @now

  claim never panics
  claim @down_as_of(key) == (old self).down_after_report(key, :down, read_at)
  claim @keeps_other_keys(old self, key) and @keeps_last_waves(old self)
  claim every other: K {
    @standing(other) == (old self).standing(other)
      and @parent(other) == (old self).parent(other)
      and @fell_at(other) == (old self).fell_at(other)
      and identical(@account(other), (old self).account(other))
  }

  claim if (old self).tracks_every_candidate() { @tracks_every_candidate() }

  known(edit @keys, key).repeat_down(read_at)
}

// Puts a key under another parent, or none. It keeps its own penalty and its time in service, and
// loses its candidates.
fn Damper.move(edit self, key: K, parent: P?) {
  proved require @keys.has(key) and @keys[key].parent != parent

  claim never panics except [out_of_room]
  claim every other: K { @standing(other) == (old self).standing(other) }
  claim @parent(key) == parent and @charges_nobody(old self) and @keeps_last_waves(old self)
  claim @keeps_other_keys(old self, key) and @keeps_down_times_of(old self, key)

  claim every name: P {
    (old self).parent(key) == name or @parents.keeps_waves(old @parents, name)
  }

  claim if (old self).tracks_every_candidate() { @tracks_every_candidate() }

  former = known(@keys, key).parent
  leave(edit @parents, key, former)
  @schedule.remove(key, former)
  edit entry = known(edit @keys, key)
  var slot = entry.service_slot
  if entry.is_in_service(@now, @policy) {
    @service.remove(key, former, slot)
    slot = @service.add(key, parent, fell_at: slot?.fell_at)
  }

  entry.move(parent, slot)
  prove if parent is some(name) { not @parents.has(name, key) }
  @parents.join(key, parent)
  prove every state: State { @parents.candidate_at(parent, state, key) is none }
  prove @parents.adds_no_candidate(old @parents, but: none)

  reschedule(edit @schedule, key, entry, @parents, @policy)
}

// Inside `move` itself, the prover can't see that this call doesn't panic.
fn leave<K: Key + Copy + Owned, P: Key + Copy + Owned>(
  edit parents: Parents<K, P>,
  key: K,
  parent: P?,
) {
  proved require parents.fits(key, parent)
  claim never panics

  parents.leave(key, parent)
}

// Records a change, and if it begins a wave, refunds the siblings that are in it.
fn Damper.record_change(edit self, key: K, state: State, read_at: MonotonicTime) {
  proved require @keys.has(key) and @keys[key].phase.reported != state and read_at <= @now

  claim never panics except [out_of_room]
  claim @keys.has(key) and @quiet_since(key) == @now
  claim @keys[key].phase == if state == :up { :withheld } else { :down }
  claim every other: K {
    other == key or @standing(other) == (old self).standing(other)
  }

  claim every other: K { @parent(other) == (old self).parent(other) }
  claim every name: P {
    (@parents.account(name) is none) == ((old @parents).account(name) is none)
  }

  claim @charges_change(old self, key, @parent(key), state) and @remembers_waves(old self)
  claim @keeps_down_times(old self, but: key)
  claim @fell_at(key) == if state == :down { @now } else { none }
  claim @down_as_of(key) == if state == :down { read_at } else { none }
  claim if (old self).tracks_every_candidate() { @tracks_every_candidate() }
  claim if (old self).tracks_every_candidate() and @parent(key) is some(name) {
    @blames_by_quorum(old self, key, name, state)
  }

  verdict = @flip(key, state, read_at)
  if verdict is :began(wave, siblings) {
    spec flipped = self
    @refund(siblings, state, wave)
    proof refunds_complete_wave(old self, flipped, self, key, state, wave, siblings)
  }
}

// Puts a key in its other state, and has its parent judge the change. The key is charged if the
// change is in no wave, and the parent if it begins one.
fn Damper.flip(edit self, key: K, state: State, read_at: MonotonicTime) -> Verdict<K> {
  proved require @keys.has(key) and @keys[key].phase.reported != state and read_at <= @now

  claim never panics except [out_of_room]
  claim @keys.has(key) and @quiet_since(key) == @now and @parent(key) == (old self).parent(key)
  claim @keys[key].phase == if state == :up { :withheld } else { :down }
  claim identical(
    @account(key),
    (old self).account(key).charged_if(result is :alone, @now, @policy),
  )
  claim @remembers_waves(old self)
  claim if result is :alone { @charges_key(old self, key) }
  claim if result is :joined(_) {
    @parent(key) is some(name) and @joins_wave(old self, key, name, state)
  }

  claim every to: State {
    last = (old self).last_wave(key, to)
    @last_wave(key, to) == if to == state { result.wave() else last } else { last }
  }

  claim @fell_at(key) == if state == :down { @now } else { none }
  claim @down_as_of(key) == if state == :down { read_at } else { none }
  claim @keeps_other_keys(old self, key)
  claim if result is :began(_, siblings) {
    not siblings.has(key) and @can_refund_each(siblings, state)
  }

  claim if result is :began(wave, _) {
    wave == @parents.newest_wave
      and wave > (old @parents).newest_wave
      and @parent(key) is some(name)
      and identical(@parent_account(name), (old self).parent_account(name).charged(@now, @policy))
      and @keeps_parent_accounts(old self, but: name)
  }

  claim if (old self).tracks_every_candidate() {
    if result is :began(_, siblings) {
      @tracks_candidates_but(siblings, state)
    } else {
      @tracks_every_candidate()
    }
  }

  claim if (old self).tracks_every_candidate() and @parent(key) is some(name) {
    @blames_by_quorum(old self, key, name, state)
  }

  proof if @tracks_every_candidate() and @parent(key) is some(name) {
    parent_counts_the_same_keys(self, name, state)
  }

  // The change is judged by its parent's quorum with the key in its new state, and so in service.
  edit entry = known(edit @keys, key)
  if entry.is_in_service(@now, @policy) { @service.remove(key, entry.parent, entry.service_slot) }
  slot = @service.add(key, entry.parent, fell_at: if state == :down { @now } else { none })
  quorum = quorum_of(entry.parent, @own_quorums, @service, @policy)
  verdict = @parents.judge(key, entry.parent, state, entry.last_wave(state), quorum, @now, @policy)
  if verdict is :began(_, _) {
    @schedule.hold_parent(entry.parent, @parents.cools_at(entry.parent))
  }

  entry.flip(verdict.wave(), slot, read_at, @now, @policy)
  prove @service.post(key) == post_for(entry, @now, @policy)
  prove every other: K {
    other == key or @service.post(other) == (old @service).post(other)
  }

  reschedule(edit @schedule, key, entry, @parents, @policy)

  // Without this step and this lemma, the proof that every candidate is still tracked is too long
  // for the search that an importer's `stet add` makes.
  prove every to: State {
    if (old self).tracks_candidate(key, to) { @tracks_candidate(key, to) }
  }

  proof if (old self).tracks_every_candidate() {
    flip_tracks_candidates(old self, self, key, state, verdict)
  }

  verdict
}

// A parent's own quorum, or else the policy's for its keys in service. A key that has no parent is
// in no wave, whatever this returns for it.
fn quorum_of<K: Key + Copy + Owned, P: Key + Copy + Owned>(
  parent: P?,
  own_quorums: Map<P, Int>,
  service: Service<K, P>,
  policy: Policy,
) -> Int {
  proved require policy.is_valid()

  claim never panics

  name = parent else return policy.quorum
  own_quorums.get(name) else policies.quorum_for(policy, service.count(name))
}

// Takes back the charge for the change that a new wave has taken from each of these keys.
fn Damper.refund(edit self, siblings: [K], state: State, wave: WaveNumber) {
  proved require wave <= @parents.newest_wave and @can_refund_each(siblings, state)

  claim never panics except [out_of_room]
  claim @refunded(old self, siblings, state, wave)
  claim if (old self).tracks_candidates_but(siblings, state) { @tracks_every_candidate() }

  for index, sibling in siblings {
    invariant @refunded(old self, siblings[..index], state, wave)
    invariant every later in index..siblings.size { @can_refund(siblings[later], state) }
    invariant if (old self).tracks_candidates_but(siblings, state) {
      @tracks_candidates_but(siblings[index..], state)
    }

    @refund_key(sibling, state, wave)
  }
}

// Refunds a key's latest candidate, and gives its parent the one before it.
fn Damper.refund_key(edit self, key: K, state: State, wave: WaveNumber) {
  proved require @can_refund(key, state) and wave <= @parents.newest_wave

  claim never panics except [out_of_room]
  claim @standing(key) == (old self).standing(key) and @parent(key) == (old self).parent(key)
  claim identical(@account(key), (old self).account_without(key, state))
  claim every to: State {
    @last_wave(key, to) == if to == state { wave } else { (old self).last_wave(key, to) }
  }

  claim @keeps_other_keys(old self, key) and @keeps_parents(old self)
  claim @parents.adds_no_candidate(old @parents, but: (key, state))
  claim @keeps_down_times_of(old self, key)
  claim @tracks_candidate(key, state)
  claim every other: K {
    every to: State {
      if (old self).tracks_candidate(other, to) { @tracks_candidate(other, to) }
    }
  }

  edit entry = known(edit @keys, key)
  if not entry.refund(state, wave, @policy) {
    panic("a key that counts toward a wave has a charge")
  }

  if entry.latest_candidate(state) is some(time) {
    @parents.set_candidate(key, entry.parent, state, time)
  }

  reschedule(edit @schedule, key, entry, @parents, @policy)
}

// The entry of a key that has been reported.
fn known<K: Key, P: Owned>(keys: Map<K, Entry<P>>, key: K) -> edit Entry<P> {
  keys.get(key) else panic("only a key that was reported is changed, refunded or released")
}
