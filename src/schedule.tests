type Small = Int where 0 <= it <= 5
type Step = put(Small, Small, Small) | remove(Small) | hold_parent(Small, Small)

fn at(seconds: Int) -> MonotonicTime { Clock.monotonic() + seconds * 1s }

fn parent_of(key: Int) -> Int? {
  if key < 2 { none } else { key % 2 }
}

test "the first key is one whose wait ends soonest" (steps: List<Step>) {
  var schedule = Schedule<Int, Int>.new()
  var waits = Map<Int, (Int, Int)>(), holds = Map<Int?, Int>()
  for step in steps {
    match step {
      :put(key, cools, deadline) => {
        parent_cools_at = at(holds.get_or_insert(parent_of(key), 0))
        wait = Wait { key_cools_at: at(cools), parent_cools_at, deadline: at(deadline) }
        schedule.put(key, parent_of(key), wait)
        waits[key] = (cools, deadline)
      }
      :remove(key) => {
        schedule.remove(key, parent_of(key))
        waits.swap_remove(key)
      }
      :hold_parent(key, until) => {
        schedule.hold_parent(parent_of(key), at(until))
        holds[parent_of(key)] = until
      }
    }

    ends = waits.map((key, wait) => {
      Timer { key, time: at(min(max(wait.0, holds[parent_of(key)]), wait.1)) }
    })

    expect schedule.first()?.time == ends.map(end => end.time).min()
    if schedule.first() is some(first) { expect ends.has(first) }
    expect schedule.lines.size == Set.of(waits.keys().map(parent_of)).size
  }
}
