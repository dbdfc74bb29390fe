// How many keys each parent has in service. Each call takes a key's parent as it was reported, so
// it may be none.
//
// The keys that are down share one queue, whatever their parents. So as time passes, every count is
// kept up to date without a visit to each parent, and reading one takes no work. The queue isn't a
// Timers, since copying and hashing each key there made a change take about 60% longer.

import sorted { SortedMap }
import ./room { out_of_room, put_in }

// A fallen key's place in the queue. The serial number tells apart keys that fell at the same time.
pub data ServiceSlot { fell_at: MonotonicTime, serial: Int }

pub ServiceSlot is Ordered

pub type Service<K: Key + Copy + Owned, P: Key + Copy + Owned> {
  // A parent that has no key in service is removed.
  counts: Map<P, Size>,
  queue: SortedMap<ServiceSlot, P>,
  next_serial: Int,

  // Where each key is in service, and which key each slot was given to.
  posts: ProofOnly<SpecMap<K, Post<P>>>,
  owners: ProofOnly<SpecMap<ServiceSlot, K>>,
}
  claim @queue.is_valid()

pub fn Service.new() -> Service<K, P> {
  claim result.is_valid() and every key: K { result.post(key) is none }

  Service {
    counts: Map(),
    queue: SortedMap.new(),
    next_serial: 0,
    posts: proof_only(SpecMap<K, Post<P>>()),
    owners: proof_only(SpecMap<ServiceSlot, K>()),
  }
}

pub fn Service.count(self, parent: P) -> Size {
  claim if @is_valid() { result == @keys_of(parent).size() }

  @counts.get(parent) else 0
}

// Puts a key in service. `fell_at` is none if it's up, and then so is the result.
pub fn Service.add(edit self, key: K, parent: P?, fell_at: MonotonicTime?) -> ServiceSlot? {
  claim never panics except [out_of_room]
  claim result?.fell_at == fell_at
  claim if (old self).is_valid() and (old self).post(key) is none { @is_valid() }
  claim @post(key) == if parent is none { (old self).post(key) } else { post_under(parent, result) }
  claim every other: K { other == key or @post(other) == (old self).post(other) }

  slot = fell_at.map(time => ServiceSlot { fell_at: time, serial: @next_serial })
  @next_serial = @next_serial.checked_add(1) else out_of_room()
  name = parent else return slot
  edit count = @counts.get_or_insert(name, 0)
  count = Size.of(count + 1) else out_of_room()
  if slot is some(queued) {
    put_in(edit @queue, queued, name)
    @owners = proof_only(@owners.with_entry(queued, key))
  }

  @posts = proof_only(@posts.with_entry(key, Post { parent: name, slot }))
  prove if (old self).post(key) is none {
    every each: P {
      before = (old self).keys_of(each)
      @keys_of(each) == if each == name { before.with_key(key) } else { before }
    }
  }

  slot
}

// Takes a key out of service. `slot` is what `add` returned for it.
pub fn Service.remove(edit self, key: K, parent: P?, slot: ServiceSlot?) {
  claim never panics
  claim if (old self).is_valid() and (old self).post(key) == post_under(parent, slot) {
    @is_valid() and @post(key) is none
  }

  claim every other: K { other == key or @post(other) == (old self).post(other) }

  name = parent else return
  if slot is some(queued) { _ = @queue.remove(queued) }
  @count_out(name)
  @posts = proof_only(@posts.without(key))
  proof one_key_leaves(old self, self, key)
}

// Removes each key that has been down for longer than `limit`.
pub fn Service.remove_idle(edit self, now: MonotonicTime, limit: Duration) {
  claim never panics
  claim if (old self).is_valid() {
    @is_valid() and every key: K {
      @post(key) == if (old self).is_idle(key, now, limit) { none } else { (old self).post(key) }
    }
  }

  // `stet add` would warn importers that a `while` may not end, though it's proved to.
  count = @queue.size
  for done in 0..count {
    invariant @queue.size <= count - done
    invariant if (old self).is_valid() {
      @is_valid() and every key: K {
        @post(key) == (old self).post(key)
          or (@post(key) is none and (old self).is_idle(key, now, limit))
      }
    }

    oldest = @queue.first() else return
    if now - oldest.key.fell_at <= limit { return }
    @remove_owner(oldest.key)
  }
}

// Takes the key that has this slot out of service. Only the proofs know which key that is.
fn Service.remove_owner(edit self, slot: ServiceSlot) {
  claim never panics
  claim if (old @queue).has(slot) { @queue.size < old @queue.size }
  claim if (old self).is_valid() {
    @is_valid() and every key: K {
      @post(key) == if (old self).post(key)?.slot == slot { none } else { (old self).post(key) }
    }
  }

  parent = @queue.remove(slot) else return
  @count_out(parent)
  @posts = proof_only(if @owners.get(slot) is some(key) { @posts.without(key) } else { @posts })
  proof if @owners.get(slot) is some(key) { one_key_leaves(old self, self, key) }
}

fn Service.count_out(edit self, parent: P) {
  if edit @counts.get(parent) is some(count) and count > 1 {
    count -= 1
  } else {
    @counts.swap_remove(parent)
  }
}

// The claims above are written in terms of these definitions, which are never compiled.

pub data Post<P> { parent: P, slot: ServiceSlot? }

pub spec fn post_under<P: Key + Copy + Owned>(parent: P?, slot: ServiceSlot?) -> Post<P>? {
  Post { parent: try parent, slot }
}

// Where a key is in service, or none if it isn't.
pub spec fn Service.post(self, key: K) -> Post<P>? { @posts.get(key) }

pub spec fn Service.keys_of(self, parent: P) -> SpecSet<K> {
  opaque

  claim every key: K { result.has(key) == (@post(key)?.parent == parent) }

  SpecSet.of(@posts.keys()).filter(key => @post(key)?.parent == parent)
}

spec fn Service.is_idle(self, key: K, now: MonotonicTime, limit: Duration) -> Bool {
  @post(key) is some(post) and post.slot is some(slot) and now - slot.fell_at > limit
}

// Each count is right, and the queue has just the slots of the keys that are in service.
pub spec fn Service.is_valid(self) -> Bool {
  opaque

  (every parent: P { (@counts.get(parent) else 0) == @keys_of(parent).size() })
    and (every key: K {
      if @post(key) is some(post) and post.slot is some(slot) {
        slot.serial < @next_serial and @queue.has(slot) and @owners.get(slot) == key
      }
    })
    and every entry in @queue.entries() {
      @owners.get(entry.key) is some(key)
        and @post(key) == Post { parent: entry.value, slot: entry.key }
    }
}

proof fn one_key_leaves<K: Key + Copy + Owned, P: Key + Copy + Owned>(
  before: Service<K, P>,
  after: Service<K, P>,
  key: K,
) {
  require every other: K {
    after.post(other) == if other == key { none } else { before.post(other) }
  }

  claim every parent: P {
    after.keys_of(parent).size()
      == before.keys_of(parent).size() - Int(before.post(key)?.parent == parent)
  }

  prove every parent: P { after.keys_of(parent) == before.keys_of(parent).without(key) }
}
