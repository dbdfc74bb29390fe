# damper

A Stet package that stops flapping links, devices or servers from causing churn. You report each key's state, and it returns the changes worth publishing and the next time that a key will be released.

- Each change adds a penalty that decays. A key that's over the limit has its recovery withheld until it cools. Going down is never withheld.
- A key that's held again and again cools more slowly each time, until it has behaved for a while.
- When siblings change together, their parent is charged once in their place. A parent that's over the limit withholds the recovery of any of its keys.
- A key that stays quiet is released within `max_hold`, whatever its siblings do. That doesn't end its hold or its parent's, so until both have cooled, its next recovery is withheld too.

## Using it

    stet add PATH/TO/THIS/FOLDER flap/damper

The first `stet add` and build of a program that imports this package is slow, and can take about two minutes, because Stet proves that the package doesn't crash. It caches that work, so a repeat can take under a second.

```stet
import flap/damper { Damper, Policy, State }
import tasks

fn main() {
  // The two types are those of the keys and of their parents.
  var ports = Damper<Text, Text>.new(Policy { half_life: 1s, max_hold: 5s })

  for state in [State.up, :down, :up, :down, :up, :down, :up] {
    update = ports.report("sw1/eth0", "sw1", state, Clock.monotonic())
    for change in update.changes { Console.print("{change.key} is {change.state}") }
  }

  while ports.next_release() is some(time) {
    if tasks.sleep(time - Clock.monotonic()) is not :woke { return }
    update = ports.advance(Clock.monotonic())
    for change in update.changes { Console.print("{change.key} is {change.state}") }
  }
}
```

That prints up, down, up and down at once, and the last up three seconds later. demo/main.stet also shows a repeat offender and a blamed switch. Build it with `stet build demo/main.stet -o tmp/demo`.

| Call | What it does |
|-|-|
| `Damper.new(policy)` | Makes a damper, or fails with a `PolicyError` that names a bad setting. |
| `report(key, parent, state, now)` | Records `:up` or `:down`, and returns an `Update`. `parent` may be `none`. |
| `advance(now)` | Releases the keys that are due, and returns an `Update`. |
| `next_release()` | Says when to call `advance`. Each `Update` has this too. |
| `published(key)`, `status(key)`, `parent_penalty(parent)` | Show what was published, and who is charged with what. |
| `forget(key)` | Drops a key. Keys are kept until you do. |

Publish every change in every `Update`, since a report on one key may release others, and reset your timer after each. Keys have to be unique across parents. The package reads no clock and keeps everything in memory.

All times must come from one monotonic clock. A time that's far in the future is accepted, since it looks like a long quiet spell, and every hold that would have ended by then ends at once. The damper's clock then stands still until yours catches up. Meanwhile no points decay, no hold ends and `max_hold` doesn't start to run. So after one time that's a day ahead, a key that flaps is withheld for that whole day, and then for its hold or `max_hold`. No window passes either, so all of that day's changes can make waves together, and are kept in memory.

A change takes logarithmic time on average, whatever the policy, and a key needs memory for the most changes that it has made in one `window`. One kind of history costs more. A refund has to work through the key's charges that are later than the refunded one, and they pile up if waves keep taking its falls and not its recoveries, or the reverse. That happens when its siblings keep falling under its parent and recovering under another. The work then grows with the square of the number of such waves in one window, so 10,000 took 5 s. Charges that have the same time as the refunded one add nothing to that.

| `Policy` | Default | Meaning |
|-|-|-|
| `penalty` | 1000 | The points for each change, down or up. |
| `limit` | 2500 | A hold begins above this. |
| `release_level` | 750 | A hold ends when the points have decayed to this, however long that takes. |
| `half_life` | 1m | How long the points take to halve. |
| `max_hold` | 10m | The longest that a key is withheld after its own last change. |
| `max_doublings` | 3 | Each hold after the first doubles the half-life, at most this many times. |
| `forgive_after` | 1h | This long after a hold ends, the half-life is back to normal. |
| `quorum` | 3 | How many siblings have to change to the same state to blame their parent. Raise it if a parent has so many keys that this happens by chance. |
| `window` | 2s | How close together those changes have to be. |

## What's proved

These are proved for Text keys and parents, and for every policy that `Damper.new` accepts. Other types run the same code, but aren't covered by the proofs. The claims are on the calls in damper.stet and in proved.stet, and src/terms.stet defines their words.

- **Falls.** After a key is reported down, it's published as down.
- **News.** An `Update` lists exactly the keys whose published state changed, once each and in their latest state.
- **Quiet keys.** After `report` or `advance`, no key that has been quiet for `max_hold` is withheld.
- **Recoveries.** A recovery is published once neither the key nor its parent is holding, or once the key has been quiet for `max_hold`. That's at the first `report` or `advance` when either is true, and never sooner.
- **Waking.** `next_release` is the earliest time that a withheld key is due, and the one in an `Update` is in the future. An `advance` at that time or later releases a key, and an earlier one releases none. Forgetting a key changes no other key's time.
- **Holds.** A charge adds `penalty` to the points that are shown. It begins a hold, and counts an offense, just when it leaves them above `limit` and there was no hold already. The exception is the clock's last instant, when nothing is held. A hold's end is worked out from the points and the learned half-life, with no cutoff. That the points are at `release_level` by then is only tested.
- **One payer.** A report changes what `status` shows of its key's penalty, or what `parent_penalty` shows for its parent, but never both, and by one charge at most. Each change is charged to its key or is in its parent's wave. When a wave begins, the parent pays once, and each sibling in it is refunded. No key is in a wave twice, even if it moves. Nothing else charges or refunds anyone. That waves are found when they should be is only tested, so a damper that never blamed a parent would meet these claims.
- **Refunds.** Each sibling that's refunded had a charge inside `window`, and loses just that one, however many it has had since. Its points, hold and offenses are then exactly what its other charges come to, each at its own time.
- **No crash.** Every call ends, and none panics, unless memory runs out or a count reaches its limit. The limits are set at 2^48 keys, and 2^63 timers or waves in one damper's life, but no claim says how high they are.

`stet add` still mentions 9 calls of `panic`. One of the package's eight is for those counts. The other seven check its own bookkeeping at run time, and are proved never to fire.

## What's only tested

- Decay, and when offenses are forgiven. The proofs compare the points before and after a charge, and take the decay up to then as the code gives it.
- That a hold ends in the microsecond when the points reach `release_level`, and that nothing is shown above `limit` without a hold. The prover can't follow `exp2` and `log2`.
- That waves are found as NOTES.md says over a whole history, as keys move and are forgotten. That includes a key's earlier changes counting toward further waves, and the order of reports not changing who pays. One step of it, for one parent and one state, is proved.
- That keys are released earliest first.
- Speed and memory. test/load.stet runs a parent with 100,000 keys, test/scaling.stet tries high quorums and long windows, and test/bursts.stet refunds 100,000 changes by one key. Another test has a key flap for three days.

Generated histories are compared with a slow model that keeps one payer for each change, and their holds are also checked against the points that are shown. Others just count changes and charges, to check that every change is paid for, and that inside one window each key and its parent pay for exactly their share. There are also tests of extreme policies and times. slow/import.sh, which the gate doesn't run, adds the package to a new program with its own key types, and releases that.
