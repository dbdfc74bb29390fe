type Small = Int where 0 <= it <= 3
type Step = set(Small, Small) | cancel(Small) | keep_since(Small)

test "timers agree with a list that's searched from the start" (steps: List<Step>) {
  start = Clock.monotonic()
  var timers = Timers<Int>.new(), model = List<Timer<Int>>()
  for step in steps {
    match step {
      :set(key, seconds) => {
        timers.set(key, start + seconds * 1s)
        model.retain(timer => timer.key != key)
        model.push(Timer { key, time: start + seconds * 1s })
      }
      :cancel(key) => {
        timers.cancel(key)
        model.retain(timer => timer.key != key)
      }
      :keep_since(seconds) => {
        timers.cancel_older_than(1s, start + seconds * 1s + 1s)
        model.retain(timer => timer.time >= start + seconds * 1s)
      }
    }

    expect timers.first() == model.min_by(timer => timer.time)
    expect timers.keys() == model.sorted_by(timer => timer.time).map(timer => timer.key)
    expect timers.queue.size == model.size
    for key in 0..=3 {
      expect timers.get(key) == model.first_where(timer => timer.key == key)?.time
    }
  }
}
