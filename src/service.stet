// How many keys each parent has in service. Each call takes a key's parent as it was reported, so
// it may be none.
//
// The keys that are down share one queue, whatever their parents. So as time passes, every count is
// kept up to date without a visit to each parent, and reading one takes no work. The queue isn't a
// Timers, since copying and hashing each key there made a change take about 60% longer.

import sorted { SortedMap }
import ./room { out_of_room, put_in }

// A time and a serial number, by which a key can find its fall in the queue.
pub type Fall = (MonotonicTime, Int)

pub type Service<K: Key + Copy + Owned, P: Key + Copy + Owned> {
  // A parent that has no key in service is removed.
  counts: Map<P, Size>,
  falls: SortedMap<Fall, P>,
  next_serial: Int,

  // Where each key is in service, and which key each fall was given to.
  posts: ProofOnly<SpecMap<K, Post<P>>>,
  owners: ProofOnly<SpecMap<Fall, K>>,
}
  claim @falls.is_valid()

pub fn Service.new() -> Service<K, P> {
  claim result.is_valid() and every key: K { result.post(key) is none }

  Service {
    counts: Map(),
    falls: SortedMap.new(),
    next_serial: 0,
    posts: proof_only(SpecMap<K, Post<P>>()),
    owners: proof_only(SpecMap<Fall, K>()),
  }
}

pub fn Service.count(self, parent: P) -> Size {
  claim if @is_valid() { result == @keys_of(parent).size() }

  @counts.get(parent) else 0
}

// Puts a key in service. `fell_at` is none if it's up, and then so is the result.
pub fn Service.add(edit self, key: K, parent: P?, fell_at: MonotonicTime?) -> Fall? {
  claim never panics except [out_of_room]
  claim result?.0 == fell_at
  claim if (old self).is_valid() and (old self).post(key) is none { @is_valid() }
  claim @post(key) == if parent is none { (old self).post(key) } else { post_under(parent, result) }
  claim every other: K { other == key or @post(other) == (old self).post(other) }

  fall = fell_at.map(time => (time, @next_serial))
  @next_serial = @next_serial.checked_add(1) else out_of_room()
  name = parent else return fall
  edit count = @counts.get_or_insert(name, 0)
  count = Size.of(count + 1) else out_of_room()
  if fall is some(queued) {
    put_in(edit @falls, queued, name)
    @owners = proof_only(@owners.with_entry(queued, key))
  }

  @posts = proof_only(@posts.with_entry(key, Post { parent: name, fall }))
  prove if (old self).post(key) is none {
    every each: P {
      before = (old self).keys_of(each)
      @keys_of(each) == if each == name { before.with_key(key) } else { before }
    }
  }

  fall
}

// Takes a key out of service. `fall` is what `add` returned for it.
pub fn Service.remove(edit self, key: K, parent: P?, fall: Fall?) {
  claim never panics
  claim if (old self).is_valid() and (old self).post(key) == post_under(parent, fall) {
    @is_valid() and @post(key) is none
  }

  claim every other: K { other == key or @post(other) == (old self).post(other) }

  name = parent else return
  if fall is some(queued) { _ = @falls.remove(queued) }
  @count_out(name)
  @posts = proof_only(@posts.without(key))
  proof one_key_leaves(old self, self, key)
}

// Removes each key that has been down for longer than `limit`.
pub fn Service.remove_idle(edit self, now: MonotonicTime, limit: Duration) {
  claim never panics
  claim if (old self).is_valid() {
    @is_valid() and every key: K {
      @post(key) == if (old self).is_idle(key, now, limit) { none } else { (old self).post(key) }
    }
  }

  count = @falls.size
  for done in 0..count {
    invariant @falls.size <= count - done
    invariant if (old self).is_valid() {
      @is_valid() and every key: K {
        @post(key) == (old self).post(key)
          or (@post(key) is none and (old self).is_idle(key, now, limit))
      }
    }

    oldest = @falls.first() else return
    if now - oldest.key.0 <= limit { return }
    @remove_owner(oldest.key)
  }
}

// Takes the key that has this fall out of service. Only the proofs know which key that is.
fn Service.remove_owner(edit self, fall: Fall) {
  claim never panics
  claim if (old @falls).has(fall) { @falls.size < old @falls.size }
  claim if (old self).is_valid() {
    @is_valid() and every key: K {
      @post(key) == if (old self).post(key)?.fall == fall { none } else { (old self).post(key) }
    }
  }

  parent = @falls.remove(fall) else return
  @count_out(parent)
  @posts = proof_only(if @owners.get(fall) is some(key) { @posts.without(key) } else { @posts })
  proof if @owners.get(fall) is some(key) { one_key_leaves(old self, self, key) }
}

fn Service.count_out(edit self, parent: P) {
  if edit @counts.get(parent) is some(count) and count > 1 {
    count -= 1
  } else {
    @counts.swap_remove(parent)
  }
}

// The claims above are written in terms of these definitions, which are never compiled.

pub data Post<P> { parent: P, fall: Fall? }

pub spec fn post_under<P: Key + Copy + Owned>(parent: P?, fall: Fall?) -> Post<P>? {
  Post { parent: try parent, fall }
}

// Where a key is in service, or none if it isn't.
pub spec fn Service.post(self, key: K) -> Post<P>? { @posts.get(key) }

pub spec fn Service.keys_of(self, parent: P) -> SpecSet<K> {
  opaque

  claim every key: K { result.has(key) == (@post(key)?.parent == parent) }

  SpecSet.of(@posts.keys()).filter(key => @post(key)?.parent == parent)
}

spec fn Service.is_idle(self, key: K, now: MonotonicTime, limit: Duration) -> Bool {
  @post(key) is some(post) and post.fall is some((time, _)) and now - time > limit
}

// Each count is right, and the queue has just the falls of the keys that are in service.
pub spec fn Service.is_valid(self) -> Bool {
  opaque

  (every parent: P { (@counts.get(parent) else 0) == @keys_of(parent).size() })
    and (every key: K {
      if @post(key) is some(post) and post.fall is some(fall) {
        fall.1 < @next_serial and @falls.has(fall) and @owners.get(fall) == key
      }
    })
    and every entry in @falls.entries() {
      @owners.get(entry.key) is some(key)
        and @post(key) == Post { parent: entry.value, fall: entry.key }
    }
}

proof fn one_key_leaves<K: Key + Copy + Owned, P: Key + Copy + Owned>(
  before: Service<K, P>,
  after: Service<K, P>,
  key: K,
) {
  require every other: K {
    after.post(other) == if other == key { none } else { before.post(other) }
  }

  claim every parent: P {
    after.keys_of(parent).size()
      == before.keys_of(parent).size() - Int(before.post(key)?.parent == parent)
  }

  prove every parent: P { after.keys_of(parent) == before.keys_of(parent).without(key) }
}
