// Times each kind of call on the built package, under settings that change how much a parent has to
// remember. Each run should take about as long as one with the default policy. If a call visited
// its key's siblings, or its parent's waves, the run would take a hundred times that.

import damper { Damper, Policy, State }

const key_count = 50_000

type Job = outages | moves | forgetting | flapping

fn time(job: Job, policy: Policy) -> Duration {
  var servers = Damper<Text, Text>.new(policy)
  start = Clock.monotonic()
  names = List.filled_by(key_count, key => "server-{key}")
  for state in [State.up, :down, :up] {
    for name in names { _ = servers.report(name, "zone", state, start) }
  }

  // Each step is a little later than the last, so that windows slide.
  for step, name in names {
    now = start + step * 50us
    match job {
      :outages => for state in [State.down, :up] { _ = servers.report(name, "zone", state, now) }
      :moves => _ = servers.report(name, "spare", :up, now)
      :forgetting => servers.forget(name)
      :flapping => for state in [State.down, :up] {
        for flapper in names[..3] { _ = servers.report(flapper, "zone", state, now) }
      }
    }
  }

  Clock.monotonic() - start
}

fn main() -> u8 {
  limit = time(:outages, Policy {}) * 20 + 1s
  for job in Job.all {
    for (quorum, share) in [
      (3, 0),
      (key_count / 2, 0),
      (key_count, 0),
      (Int.max_value(), 0),
      (3, 50),
    ] {
      for window in [0s, 2s, 1h] {
        taken = time(job, Policy { quorum, share, window })
        if taken <= limit { continue }
        Console.print("{job} took {taken} with quorum {quorum}, share {share} and window {window}")
        Console.print("The limit is {limit}.")
        return 1
      }
    }
  }

  0
}
