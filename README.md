# damper

A link, device or server that keeps coming and going can cause more churn than one that stays down. This Stet package calms that. You report the state of each *key*, such as a port, and name its *parent*, such as the port's switch. The package returns the changes that are worth publishing.

Each change adds points to a penalty that decays. A key that goes over the limit is in a *hold*, and its recovery is *withheld* until it has cooled, or has been quiet for long enough. Going down is never withheld. Each hold is an *offense*, and a repeat offender cools more slowly until it has behaved for a while.

When enough siblings change together, that's a *wave*, and their parent is charged once in their place. A parent that's in a hold withholds the recovery of any of its keys.

## Reporting, publishing and waking

Add the package to your program:

    stet add PATH/TO/THIS/FOLDER flap/damper

The first `stet add` and build can take about two minutes, because Stet proves that the package doesn't crash. It caches that work.

```stet
import flap/damper { Damper, Policy, State }
import tasks

fn main() {
  // The two types are those of the keys and of their parents.
  var ports = Damper<Text, Text>.new(Policy { half_life: 1s, max_hold: 5s })

  for state in [State.up, :down, :up, :down, :up, :down, :up] {
    update = ports.report("sw1/eth0", "sw1", state, Clock.monotonic())
    for change in update.changes { Console.print("{change.key} is {change.state}") }
  }

  while ports.next_release() is some(time) {
    if tasks.sleep(time - Clock.monotonic()) is not :woke { return }
    update = ports.advance(Clock.monotonic())
    for change in update.changes { Console.print("{change.key} is {change.state}") }
  }
}
```

That prints up, down, up and down at once, and the last up three seconds later. Your program has the same three jobs:

1. **Report each reading** with `report(key, parent, state, now)`. A key's first report is published at once and costs nothing, even if its parent is in a hold. Repeating a state is free and delays no release, so you can report every poll. Keys have to be unique across parents, and `parent` is `none` for a key that has none.
2. **Publish every change in every `Update`,** since a report on one key may release others.
3. **Call `advance(now)` at the next release time.** Each `Update` has that time, as does `next_release()`, so reset your timer after each. The package reads no clock, and all of the times that you give it must come from one monotonic clock.

**Every report has to name the key's parent.** `none` doesn't mean "unknown". Like another parent's name, it moves the key, which keeps its own penalty but leaves its old parent's hold, and may be published at once. When a parent's last key leaves, its penalty goes too, and reporting the keys under it again doesn't bring that back. So if a source doesn't know a key's parent, look it up before you report.

demo/main.stet also shows a repeat offender and a blamed switch. Build it with `stet build demo/main.stet -o tmp/demo`.

## Settings

`Damper.new` takes a `Policy`, and fails with a `PolicyError` that names any bad setting.

| `Policy` | Default | Meaning |
|-|-|-|
| `penalty` | 1000 | The points for each change, down or up. |
| `limit` | 2500 | A hold begins above this. |
| `release_level` | 750 | A hold ends when the points have decayed to this, however long that takes. |
| `half_life` | 1m | How long the points take to halve. |
| `max_hold` | 10m | The longest that a key is withheld after its own last change. |
| `max_doublings` | 3 | Each hold after the first doubles the half-life, at most this many times. |
| `forgive_after` | 1h | This long after a hold ends, the half-life is back to normal. |
| `quorum` | 3 | How many siblings have to change to the same state to blame their parent, unless `share` asks for more. |
| `share` | 0 | The percentage of a parent's keys in service that have to change, from 0 to 100. It's rounded up to whole keys. |
| `window` | 2s | How close together those changes have to be. |
| `idle_after` | 10m | How long a key stays in service after it falls, unless `window` is longer. |

A key that stays quiet is released within `max_hold`, whatever its siblings do. That doesn't end its hold or its parent's, so until both have cooled, its next recovery is withheld too.

A change that's charged to its key *counts toward* a wave for the length of `window`. A wave begins when a quorum of siblings each have one that counts, and those charges are then *refunded*. Late siblings join the wave for free, as long as each comes within `window` of the last.

### Parents of mixed sizes

Among 2,000 lines, three often change together by chance, but a `quorum` that's high enough for them would never blame an 8-port router. So set a `share`, and give any parent that it doesn't suit [its own quorum](#giving-a-parent-its-own-quorum).

```stet
import flap/damper { Damper, Policy }

fn main() {
  var ports = Damper<Text, Text>.new(Policy { share: 25 })

  // This node's lines fail by the card, and a card has 64.
  ports.set_quorum("node2", 64)

  for (parent, size) in [("router", 8), ("switch", 48), ("node1", 2000), ("node2", 2000)] {
    for port in 1..=size { _ = ports.report("{parent}/{port}", parent, :up, Clock.monotonic()) }
    shown = ports.parent_quorum(parent)
    Console.print("{parent} is blamed if {shown.quorum} of {shown.in_service} change together")
  }
}
```

That prints quorums of 3, 12, 500 and 64.

The share is of the keys that are *in service*, so unused ports don't count. A key is in service while it's reported up, withheld or not, and for `idle_after` or `window` after its latest fall, whichever is longer. One that has only ever been reported down isn't. So when all of a parent's keys have been down for longer than that, its share comes to nothing, and grows again as they recover.

A high quorum has two costs:
- **If keys change too slowly to meet it inside `window`, each pays for itself,** and the parent is never blamed. Above, node1 needs 500 changes in 2 s, so a reboot that's reported at 100 lines a second is charged to its lines. Lengthen `window`, or give that parent a lower quorum.
- **When a parent's hold begins on a recovery, the keys that were reported before its quorum was met are already published,** and aren't taken back. For node1, that's 499 lines. A lower quorum lets fewer through.

## Other calls

### Looking at a key or a parent

These calls answer as of the latest time that you've given.

| Call | What it returns |
|-|-|
| `published(key)` | The state that was last published. |
| `status(key)` | The reported and published states, the key's own penalty and its release time. |
| `parent_penalty(parent)` | The parent's points and offenses, and whether it's in a hold. |
| `parent_quorum(parent)` | How many keys are `in_service`, the `quorum`, and whether that `is_own`. The parent needn't have keys. |

### Pardoning a repaired parent

`pardon(parent, now)` clears a parent's points, offenses and hold. Its `Update` has any releases that were already due, and then the keys that only this parent was withholding. With no keys or nothing to pardon, it's just an `advance`.

**A pardon can release nothing,** even if the parent caused every outage. Ports that recover too far apart for a wave pay for their own recoveries, and earn holds of their own, which a pardon leaves alone. `status` shows whether a key is in one. To bring such a key back at once, `forget` it and report it again.

**A pardon covers one level.** Pardoning a rack brings back its switches, but not their ports. To bring those back, pardon each switch too.

### Giving a parent its own quorum

`set_quorum(parent, quorum)` overrides both `share` and `quorum` for one parent, or replaces the quorum that you gave it before. A number below 2 fails with `PolicyError.quorum`, and changes nothing. The quorum applies from the next change, so there's nothing to publish and no timer to reset.

It lasts whether or not the parent has keys, until you call `clear_quorum(parent)`. That does nothing and returns false if the parent had none.

### Forgetting a key

A key is kept until you call `forget(key)`, which publishes nothing. If you report the key again, it's new. A parent's penalty is forgotten with its last key.

## Limits

### Late reports

Give each report the time when its reading was taken. Then if a trap says that a port is down at 10 s, and a slow poll then says that it was up at 9 s, the port stays down.

That poll is *stale*. A report of up is stale if its key is reported down, and its time is earlier than that of any report of down since the key last went down, including a first report and repeats. Only the key's own times matter, as you gave them, and equal times go by the order of the calls. A stale report isn't an error. It does just what an `advance` would, so it doesn't change, charge or move its key.

In every other way, a time that's earlier than one already given counts as that one, and a key's latest state is that of its last report that wasn't stale. So watch for these:
- **A late fall is still published,** even if it's older than the key's recovery. The key stays down until it's reported up again.
- **A late backlog is charged as if it had all just happened.** Outages that were hours apart can then earn a hold. To avoid that, report just each key's newest reading.

### Times in the far future

**One time that's far ahead stops the damper's clock until yours catches up.** It's accepted, since it looks like a long quiet spell, and every hold that would have ended by then ends at once. After that no points decay, no hold ends and `max_hold` doesn't start to run. So after a time that's a day ahead, a key that flaps is withheld for that whole day, and then for its hold or `max_hold`. No window passes either, so all of that day's changes can make waves together, and are kept in memory.

**If that time came with a report of down, the key's recoveries are stale until then,** or until you `forget` it. They aren't withheld, so neither `max_hold` nor a pardon brings the key back.

### Speed and memory

Everything is kept in memory, and a key needs room for the most changes that it has made in one `window`. A change takes logarithmic time on average, whatever the policy. So does a pardon for each key that it releases, however many keys the parent has. When many keys go out of service together, the next `report`, `advance` or `pardon` does the work for all of them.

**Refunds are slow if waves keep taking a key's falls and not its recoveries,** or the reverse, since each refund works through the key's charges that have later times. That happens when its siblings keep falling under its parent and recovering under another, or when the quorum keeps being lowered for one state and raised for the other. The work grows with the square of the number of such waves in one window, and 10,000 took 5 s.

## What's proved

**What you publish is right.** An `Update` lists exactly the keys whose published state changed, once each and in their latest state. A key whose newest report says down is published as down, in whatever order its reports came. A stale report changes nothing, and every other report is recorded.

**Releases come on time.** A recovery is published by the first `report`, `advance` or `pardon` at which neither the key nor its parent is in a hold, or the key has been quiet for `max_hold`, and never sooner. If you sleep until `next_release`, you miss no release and don't wake for nothing.

**Each change has one payer.** It's charged to its key or is in its parent's wave, never both, and no key is in a wave twice. A parent is charged just when a change has no open wave to join and meets its quorum. A refund leaves a key with exactly what its other charges come to. A charge adds `penalty`, and begins a hold and an offense just when it leaves the points above `limit` with no hold already.

**Quorums, pardons and forgetting do just their jobs.** The count of keys in service and the quorum are as described above, and setting or clearing a quorum changes nothing else. A pardon clears its parent, changes nobody else's penalty and puts off no release. Forgetting a key moves no other key's release.

**No call crashes or runs forever,** unless memory runs out or a count reaches its limit. `stet add` still mentions 10 calls of `panic`, of which nine are in this package. One is for those counts, and the other eight are proved never to fire.

The proofs have these limits:
- They cover Text keys and parents, under every policy that `Damper.new` accepts. Other types run the same code, but aren't covered.
- They go by the latest time that any call has been given, except in deciding which report is newest or stale. So after a time in the far future, a key can be withheld for longer than `max_hold` by your clock. At the clock's last instant, nothing is held.
- A key that's forgotten and reported again is a new key, and a parent that loses its last key loses its penalty and its waves.
- Who pays is proved for one report at a time, from the damper's records of open waves and of changes that count.
- The limits on counts are set at 2^48 keys, and 2^63 timers, changes or waves in one damper's life, but no claim says how high they are.

The claims are on the calls in damper.stet and in proved.stet. src/terms.stet and src/payer_terms.stet define their words.

## What's only tested

- Decay and forgiveness are only tested, since the prover can't follow `exp2` and `log2`. It's proved that a hold's end is worked out from the points and the learned half-life, with no cutoff. Only tests show that the points reach `release_level` in that microsecond, that nothing is shown above `limit` without a hold, and that a pardoned parent's next hold is a first offense with the normal half-life.
- Only tests follow waves over a whole history, as keys move and are forgotten. They show that the damper loses none of its records too soon, that a sibling which changes in time for a wave never pays for that change, that a key's earlier changes count toward further waves, and that the order of reports doesn't change who pays.
- The order within an `Update` is only tested. Releases come earliest first, and a pardon lists those that were already due as `advance` would, before its own.
- Speed and memory are only tested. The programs in test/ time reports, refunds and pardons with up to 100,000 keys, high quorums and long windows, and another test has a key flap for three days.

The tests in tests/ compare generated histories with a slow model, count that every change is paid for, and try extreme policies and times. slow/import.sh adds the package to a new program with its own key types, and releases that. `stet test` doesn't run it, so run it after you change a claim or a proof.
