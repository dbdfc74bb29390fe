// Gives the verdict on each of these keys and times, with a quorum of 3 and a window of 2s.
fn verdicts(changes: [(Int, Duration)]) -> List<Verdict<Int>> {
  var waves = Waves<Int>.new(), last_waves = Map<Int, WaveNumber>(), found = List<Verdict<Int>>()
  for (key, time) in changes {
    new_wave = (last_waves.values().max() else 0) + 1
    last_wave = last_waves.get(key) else 0
    verdict = waves.observe(key, last_wave, new_wave, 3, Clock.monotonic() + time, Policy {})
    if verdict.wave() is some(wave) { last_waves[key] = wave }
    if verdict is :began(wave, siblings) {
      for sibling in siblings { last_waves[sibling] = wave }
    }

    found.push(verdict)
  }

  found
}

test "a wave needs a quorum within the window" {
  expect verdicts([(1, 0s), (2, 1s), (3, 2s)]) == [:alone, :alone, :began(1, [1, 2])]
  expect verdicts([(1, 0s), (2, 1s), (3, 2s + 1us)]) == [:alone, :alone, :alone]
}

test "the window slides" {
  expect verdicts([(1, 0s), (2, 2s), (3, 3s), (4, 4s)]).last() == :began(1, [2, 3])
}

test "one key doesn't make a quorum by changing often" {
  expect verdicts([(1, 0s), (1, 0s), (2, 0s), (1, 0s)]).all(verdict => verdict == :alone)
}

test "a wave stays open while keys keep joining" {
  found = verdicts([(1, 0s), (2, 0s), (3, 0s), (4, 2s), (5, 4s), (6, 6s + 1us)])
  expect found[3..] == [:joined(1), :joined(1), :alone]
}

test "a key can't join a wave twice, but a quorum of them begins another" {
  found = verdicts([(1, 0s), (2, 0s), (3, 0s), (3, 1s), (2, 1s), (1, 1s)])
  expect found[3..] == [:alone, :alone, :began(2, [3, 2])]
}

test "a late key joins each wave that's still open, oldest first" {
  both: List<(Int, Duration)> = [(1, 0s), (2, 0s), (3, 0s), (1, 1s), (2, 1s), (3, 1s)]
  expect verdicts(both + [(4, 2s), (4, 2s), (4, 2s)])[6..] == [:joined(1), :joined(2), :alone]
  expect verdicts(both + [(4, 2s + 1us), (4, 3s)])[6..] == [:joined(2), :alone]
}

test "a key that has left doesn't count toward a quorum" {
  var waves = Waves<Int>.new()
  for key in [1, 2] {
    _ = waves.observe(key, 0, 1, 3, Clock.monotonic(), Policy {})
  }

  waves.remove(1)
  expect waves.observe(3, 0, 1, 3, Clock.monotonic(), Policy {}) == :alone
}
