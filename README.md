# damper

A Stet package that stops flapping links, devices or servers from causing churn. You report each key's state, and it returns the changes worth publishing and the next time that a key will be released.

- Each change adds a penalty that decays. A key that's over the limit has its recovery withheld until it cools. Going down is never withheld.
- A key that's held again and again cools more slowly each time, until it has behaved for a while.
- When siblings change together, their parent is charged once in their place. A parent that's over the limit withholds the recovery of any of its keys.
- A key that stays quiet is released within `max_hold`, whatever its siblings do. That doesn't end its hold or its parent's, so until both have cooled, its next recovery is withheld too.

## Using it

    stet add PATH/TO/THIS/FOLDER flap/damper

```stet
import flap/damper { Damper, Policy, State }
import tasks

fn main() {
  // The two types are those of the keys and of their parents.
  var ports = Damper<Text, Text>.new(Policy { half_life: 1s, max_hold: 5s })

  for state in [State.up, :down, :up, :down, :up, :down, :up] {
    update = ports.report("sw1/eth0", "sw1", state, Clock.monotonic())
    for change in update.changes { Console.print("{change.key} is {change.state}") }
  }

  while ports.next_release() is some(time) {
    if tasks.sleep(time - Clock.monotonic()) is not :woke { return }
    update = ports.advance(Clock.monotonic())
    for change in update.changes { Console.print("{change.key} is {change.state}") }
  }
}
```

That prints up, down, up and down at once, and the last up three seconds later. demo/main.stet also shows a repeat offender and a blamed switch. Build it with `stet build demo/main.stet -o tmp/demo`.

| Call | What it does |
|-|-|
| `Damper.new(policy)` | Makes a damper, or fails with a `PolicyError` that names a bad setting. |
| `report(key, parent, state, now)` | Records `:up` or `:down`, and returns an `Update`. `parent` may be `none`. |
| `advance(now)` | Releases the keys that are due, and returns an `Update`. |
| `next_release()` | Says when to call `advance`. Each `Update` has this too. |
| `published(key)`, `status(key)`, `parent_penalty(parent)` | Show what was published, and who is charged with what. |
| `forget(key)` | Drops a key. Keys are kept until you do. |

Publish every change in every `Update`, since a report on one key may release others, and reset your timer after each. Keys have to be unique across parents. The package reads no clock and keeps everything in memory. A change takes logarithmic time in the number of keys, plus time in proportion to `quorum`.

| `Policy` | Default | Meaning |
|-|-|-|
| `penalty` | 1000 | The points for each change, down or up. |
| `limit` | 2500 | A hold begins above this. |
| `release_level` | 750 | A hold ends when the points have decayed to this, however long that takes. |
| `half_life` | 1m | How long the points take to halve. |
| `max_hold` | 10m | The longest that a key is withheld after its own last change. |
| `max_doublings` | 3 | Each hold after the first doubles the half-life, at most this many times. |
| `forgive_after` | 1h | This long after a hold ends, the half-life is back to normal. |
| `quorum` | 3 | How many siblings have to change to the same state to blame their parent. Raise it if a parent has so many keys that this happens by chance. |
| `window` | 2s | How close together those changes have to be. |

## What's proved

These are proved for Text keys and parents, for every call that returns.

- After a key is reported down, it's published as down.
- An `Update` lists exactly the keys whose published state changed, once each and in their latest state.
- After `report` or `advance`, no key that has been quiet for `max_hold` is withheld. If a key is withheld, `next_release` is in the future, and no later than `max_hold` after that key's last change.
- While a key or its parent is holding, the key's recovery is published only once it has been quiet for `max_hold`. When a hold begins and ends is only tested.
- When a change begins or joins a parent's wave, no key that enters the wave is left paying for its change, and when the key pays, no parent does. Finding which changes make up a wave, and adding up the charges that remain, are only tested.

## What's only tested

- Decay, longer half-lives and forgiveness, and that a key is released just when `next_release` says. Generated histories are compared with a slow model that keeps one payer for each change.
- That a hold begins above the limit, lasts until the points have cooled, and is one offense. The same histories check that against the points that are shown, as well as against the model.
- That calls return. Indexes, counts and the schedule's consistency are checked at run time. The tests include extreme policies and times, and a parent with 100,000 keys.
