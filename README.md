# damper

A Stet package that stops flapping links, devices or servers from causing churn. You report each key's state, and it returns the changes worth publishing and the next time that a key will be released.

- Each change adds a penalty that decays. A key that's over the limit has its recovery withheld until it cools. Going down is never withheld.
- A key that's held again and again cools more slowly each time, until it has behaved for a while.
- When enough siblings change together, their parent is charged once in their place. A parent that's over the limit withholds the recovery of any of its keys, until it cools or you pardon it.
- A key that stays quiet is released within `max_hold`, whatever its siblings do. That doesn't end its hold or its parent's, so until both have cooled, its next recovery is withheld too.

## Using it

    stet add PATH/TO/THIS/FOLDER flap/damper

The first `stet add` and build of a program that imports this package is slow, and can take about two minutes, because Stet proves that the package doesn't crash. It caches that work, so a repeat can take under a second.

```stet
import flap/damper { Damper, Policy, State }
import tasks

fn main() {
  // The two types are those of the keys and of their parents.
  var ports = Damper<Text, Text>.new(Policy { half_life: 1s, max_hold: 5s })

  for state in [State.up, :down, :up, :down, :up, :down, :up] {
    update = ports.report("sw1/eth0", "sw1", state, Clock.monotonic())
    for change in update.changes { Console.print("{change.key} is {change.state}") }
  }

  while ports.next_release() is some(time) {
    if tasks.sleep(time - Clock.monotonic()) is not :woke { return }
    update = ports.advance(Clock.monotonic())
    for change in update.changes { Console.print("{change.key} is {change.state}") }
  }
}
```

That prints up, down, up and down at once, and the last up three seconds later. demo/main.stet also shows a repeat offender and a blamed switch. Build it with `stet build demo/main.stet -o tmp/demo`.

| Call | What it does |
|-|-|
| `Damper.new(policy)` | Makes a damper, or fails with a `PolicyError` that names a bad setting. |
| `report(key, parent, state, now)` | Records `:up` or `:down`, unless the report is [stale](#late-reports), and returns an `Update`. `parent` is `none` for a key that has no parent. |
| `advance(now)` | Releases the keys that are due, and returns an `Update`. |
| `pardon(parent, now)` | Clears a repaired parent's points, offenses and hold, and returns an `Update` with the keys that it was withholding, after any that were already due. A key that's in a hold of its own [stays withheld](#what-a-pardon-leaves-withheld). With no keys or nothing to pardon, it's just an `advance`. |
| `next_release()` | Says when to call `advance`. Each `Update` has this too. |
| `published(key)`, `status(key)`, `parent_penalty(parent)` | Show what was published, and who is charged with what. |
| `parent_quorum(parent)` | Shows how many keys a parent has `in_service`, its `quorum`, and whether that `is_own`, as of the latest time given. The parent needn't have keys. |
| `set_quorum(parent, quorum)` | Gives a parent its own quorum, or replaces it. Less than 2 fails with `PolicyError.quorum`, and changes nothing. |
| `clear_quorum(parent)` | Takes back a parent's own quorum, and returns false if it had none. |
| `forget(key)` | Drops a key. Keys are kept until you do. |

Publish every change in every `Update`, since a report on one key may release others, and reset your timer after each. Keys have to be unique across parents. The package reads no clock and keeps everything in memory.

**Every report has to name the key's parent.** `none` doesn't mean "unknown". Like another parent's name, it moves the key, which leaves its old parent's hold and may be published at once. When a parent's last key leaves, its penalty goes too, and reporting the keys under it again doesn't bring that back. So if a source doesn't know a key's parent, look it up before you report.

All times must come from one monotonic clock. A time that's far in the future is accepted, since it looks like a long quiet spell, and every hold that would have ended by then ends at once. The damper's clock then stands still until yours catches up. Meanwhile no points decay, no hold ends and `max_hold` doesn't start to run. So after one time that's a day ahead, a key that flaps is withheld for that whole day, and then for its hold or `max_hold`. No window passes either, so all of that day's changes can make waves together, and are kept in memory.

A change takes logarithmic time on average, whatever the policy. So does a pardon, for each key that it releases, however many keys the parent has. When many keys go out of service together, the next `report`, `advance` or `pardon` does the work for all of them. A key needs memory for the most changes that it has made in one `window`. One kind of history costs more. A refund has to work through the key's charges that are later than the refunded one, and they pile up if waves keep taking its falls and not its recoveries, or the reverse. That happens when its siblings keep falling under its parent and recovering under another, or when the quorum keeps being lowered for one and raised for the other. The work then grows with the square of the number of such waves in one window, so 10,000 took 5 s. Charges that have the same time as the refunded one add nothing to that.

| `Policy` | Default | Meaning |
|-|-|-|
| `penalty` | 1000 | The points for each change, down or up. |
| `limit` | 2500 | A hold begins above this. |
| `release_level` | 750 | A hold ends when the points have decayed to this, however long that takes. |
| `half_life` | 1m | How long the points take to halve. |
| `max_hold` | 10m | The longest that a key is withheld after its own last change. |
| `max_doublings` | 3 | Each hold after the first doubles the half-life, at most this many times. |
| `forgive_after` | 1h | This long after a hold ends, the half-life is back to normal. |
| `quorum` | 3 | How many siblings have to change to the same state to blame their parent, unless `share` asks for more. |
| `share` | 0 | The percentage of a parent's keys in service that have to change, from 0 to 100. It's rounded up to whole keys. |
| `window` | 2s | How close together those changes have to be. |
| `idle_after` | 10m | How long a key stays in service after it falls, unless `window` is longer. |

## Late reports

Give each report the time when its reading was taken. Then if a trap says that a port is down at 10 s, and a slow poll then says that it was up at 9 s, the port stays down.

A report of up is *stale* if its key is reported down, and its time is earlier than that of any report of down since the key last went down. That includes the fall itself, a first report of down, and repeats. The times are compared as you gave them, and other keys' times don't matter. Equal times go by the order of the calls. A stale report isn't an error, and does just what an `advance` would. It doesn't change, charge or move its key, and it's in no wave. Forgetting a key forgets its times.

In every other way, a time that's earlier than one already given counts as that one. So the rule has limits:
- **A late fall is still published,** even if it's older than the key's recovery, since a report of down is never stale. The key stays down until it's reported up again.
- **A late backlog is charged as if it had all just happened.** Outages that were hours apart can then earn a hold. To avoid that, report just each key's newest reading.
- **After a report of down with a time in the far future, that key's recoveries are stale until then,** or until it's forgotten. They aren't withheld, so neither `max_hold` nor a pardon brings the key back.

## What a pardon leaves withheld

**A pardon can release nothing,** even if the parent caused every outage. Ports that recover too far apart for a wave pay for their own recoveries, and earn holds of their own, which a pardon leaves alone. `status` shows whether a key is in one. To bring such a key back at once, `forget` it and report it again.

**A pardon covers one level.** Pardoning a rack brings back its switches, but not their ports. To bring those back, pardon each switch too.

## Parents of mixed sizes

Among 2,000 lines, three often change together by chance, but a `quorum` that's high enough for them would never blame an 8-port router. So set a `share`, and give any parent that it doesn't suit its own quorum.

```stet
import flap/damper { Damper, Policy }

fn main() {
  var ports = Damper<Text, Text>.new(Policy { share: 25 })

  // This node's lines fail by the card, and a card has 64.
  ports.set_quorum("node2", 64)

  for (parent, size) in [("router", 8), ("switch", 48), ("node1", 2000), ("node2", 2000)] {
    for port in 1..=size { _ = ports.report("{parent}/{port}", parent, :up, Clock.monotonic()) }
    shown = ports.parent_quorum(parent)
    Console.print("{parent} is blamed if {shown.quorum} of {shown.in_service} change together")
  }
}
```

That prints quorums of 3, 12, 500 and 64.

**If a large parent's keys change too slowly for its quorum to be met inside `window`, each pays for itself,** and the parent is never blamed. With the default window, node1 needs 500 changes in 2 s, so a reboot that's reported at 100 lines a second is charged to its lines. If your reports come that slowly, lengthen `window`, or give that parent a lower quorum of its own.

**When a parent's hold begins on a recovery, the keys that were reported before its quorum was met are already published,** and aren't taken back. With a `share` of 25 and 2,000 lines, that's 499 of them. A lower quorum lets fewer through.

Unused ports don't count. A key is in service while it's reported up, withheld or not, and for `idle_after` or `window` after its latest fall, whichever is longer. One that has only ever been reported down isn't. So when all of a parent's keys have been down for longer than that, its share comes to nothing, and grows again as they recover.

A parent's own quorum overrides both `share` and `quorum`. You can give it before the parent has keys, and it's kept until you call `clear_quorum`, even after the last of them has gone. A new quorum applies from the next change, so there's nothing to publish and no timer to reset.

## What's proved

These are proved for Text keys and parents, and for every policy that `Damper.new` accepts. Other types run the same code, but aren't covered by the proofs. The claims are on the calls in damper.stet and in proved.stet, and src/terms.stet defines their words.

A *wave* is a group of siblings' changes to the same state, which their parent pays for once. A key's change *counts toward* a wave while it's charged to that key and is inside `window`, unless the key has since moved. If a wave then begins and takes that change, the key is *refunded*. A wave stays *open* for late siblings to join, as long as each comes within `window` of the last.

Three limits apply throughout:
- Time is the latest that any call has been given, except in Late reports. After a time that's far in the future, a key can be withheld for longer than `max_hold` by your clock.
- A key that's forgotten and reported again is a new key, and a parent that loses its last key loses its penalty and its waves.
- One payer, Blame and Refunds are proved for one report at a time, from the damper's records of open waves and of changes that count. That it never loses one of those records too soon is only tested. So is the rule that a sibling which changes in time for a wave never pays for that change.

- **Falls.** After a key is reported down, it's published as down.
- **Late reports.** If a key's report with the latest time says down, the key is published as down, in whatever order its reports came. Of those with equal times, the last one reported counts. A stale report publishes nothing, and changes nothing for any key or parent. Every other report is recorded, with its state and its parent.
- **News.** An `Update` lists exactly the keys whose published state changed, once each and in their latest state, which is that of their last report that wasn't stale.
- **Quiet keys.** After `report`, `advance` or `pardon`, no key that has been quiet for `max_hold` is withheld.
- **Recoveries.** A recovery is published once neither the key nor its parent is holding, or once the key has been quiet for `max_hold`. That's at the first `report`, `advance` or `pardon` when either is true, and never sooner.
- **Waking.** `next_release` is the earliest time that a withheld key is due, and the one in an `Update` is in the future. An `advance` at that time or later releases a key, and an earlier one releases none. Forgetting a key changes no other key's time.
- **Holds.** A charge adds `penalty` to the points that are shown. It begins a hold, and counts an offense, just when it leaves them above `limit` and there was no hold already. The exception is the clock's last instant, when nothing is held. A hold's end is worked out from the points and the learned half-life, with no cutoff. That the points are at `release_level` by then is only tested.
- **One payer.** Each change is charged to its key or is in its parent's wave, and never both. So a report adds one charge at most, to what `status` shows for its key or to what `parent_penalty` shows for its parent. When a wave begins, the parent pays once, and each sibling in it is refunded. No key is in a wave twice, even if it moves. Nothing else charges or refunds anyone.
- **Blame.** A parent is charged just when a change has no open wave to join, and at least a quorum of its keys, including this one, have a change to that state which counts toward a wave. The quorum is the one that `parent_quorum` shows after that report.
- **Quorums.** `parent_quorum` counts exactly the parent's keys that are in service, and only a key's own fall starts the time for which it stays so. The quorum is the parent's own if it has one. Otherwise it's the least number that's at least `quorum` and at least `share` percent of that count.
- **Changing a quorum.** `set_quorum` fails just when it's given less than 2, and then changes nothing. It and `clear_quorum` change that parent's own quorum and nothing else, and no other call changes one. An `advance` charges and refunds nobody, and moves no release time, however many keys go out of service.
- **Refunds.** Each sibling that's refunded had a charge inside `window`, and loses just that one, however many it has had since. Its points, hold and offenses are then exactly what its other charges come to, each at its own time.
- **Pardons.** After `pardon`, a parent that has keys shows no points, no offenses and no hold. No key's points, offenses or hold change, and no other parent's. Every parent keeps its keys, its open waves and the changes that count toward a wave. No key's release is put off. With no keys or nothing to pardon, it releases the same keys as `advance`, and the others keep their times. That they come in the same order is only tested.
- **No crash.** Every call ends, and none panics, unless memory runs out or a count reaches its limit. The limits are set at 2^48 keys, and 2^63 timers, changes or waves in one damper's life, but no claim says how high they are.

`stet add` still mentions 10 calls of `panic`, of which nine are in this package's own code. One of those is for the counts above. The other eight check its own bookkeeping at run time, and are proved never to fire.

## What's only tested

- Decay, and when offenses are forgiven. The proofs compare the points before and after a charge, and take the decay up to then as the code gives it.
- That a hold ends in the microsecond when the points reach `release_level`, and that nothing is shown above `limit` without a hold. The prover can't follow `exp2` and `log2`.
- That waves are found as NOTES.md says over a whole history, as keys move and are forgotten. That includes a key's earlier changes counting toward further waves, and the order of reports not changing who pays.
- That keys are released earliest first, and that a pardon lists those that were already due before its own.
- That a pardoned parent's next hold is a first offense with the normal half-life, which rests on decay.
- Speed and memory. test/load.stet runs a parent with 100,000 keys, test/scaling.stet tries high quorums and long windows, test/bursts.stet refunds 100,000 changes by one key, test/service.stet has 100,000 keys go out of service together, and test/pardons.stet pardons a parent with 100,000 keys. Another test has a key flap for three days.

Generated histories, which include late reports, are compared with a slow model that keeps one payer for each change, and their holds are also checked against the points that are shown. Others just count changes and charges, to check that every change is paid for, and that inside one window each key and its parent pay for exactly what they should, wherever the quorum comes from, and that pardons don't change who pays. There are also tests of extreme policies and times. slow/import.sh, which the gate doesn't run, adds the package to a new program with its own key types, and releases that.
