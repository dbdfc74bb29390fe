# Notes

## Open questions
None.

## Rules that must always hold
1. When my key goes down, listeners know at once. Only a recovery is ever withheld.
2. A key that stays quiet is released within the maximum holding time, in its latest state.
3. A change that's charged to a parent is never also charged to its child, however many changes that child has made inside the window.
4. What I'm given to publish is true and is news: it's the key's latest state, and not what I last published for it.
5. If I sleep until the next release time, I miss no release, and I don't wake for nothing.
6. While a key or its parent hasn't cooled after going over the limit, the key's recovery is published only once it has been quiet for the maximum holding time. A parent that's pardoned counts as cooled.
7. If a parent's keys and its quorum stay the same, and all of their changes come inside one window, the order of the reports doesn't change who pays. The parent pays for as many falls as a quorum of its keys have each had, and each key pays only for its falls beyond that number. The same goes for recoveries.
8. A parent is charged just when a change joins no open wave and, counting it, at least the parent's quorum of different keys have a change to that state which counts toward a wave.
9. Giving or taking back a quorum, or a key going out of service, by itself charges nobody, refunds nobody, publishes nothing and moves no release time.
10. After a pardon, the parent has no points, no offenses and no hold.
11. A pardon charges nobody, and changes no key's points or offenses, and no other parent's.
12. If the report with the latest time that I gave for a key says down, the key is published as down, in whatever order its reports came. Of those with equal times, the last one reported counts.
13. A stale report changes nothing for any key or parent, and no other report is ever ignored.

## Other rules
- A key's latest state is that of its last report that wasn't stale. README.md says which are stale.
- A key's first report is published at once and costs nothing, even under a parent that's over the limit.
- Repeating a key's state costs nothing, and doesn't restart its quiet time.
- Except in deciding whether a report is stale, a time that's earlier than one already given counts as that one, since refusing it could lose a fall.
- A time that's far in the future is accepted, and the damper's clock then stands still until the caller's catches up.
- A report is recorded before overdue keys are released. So if `advance` is late, a key that has since fallen, or whose parent has since been blamed, isn't published as up first.
- A fall isn't published again when the recovery before it was withheld, since listeners were last told "down".
- Points have no ceiling. A hold lasts until they've decayed to `release_level`, or a parent's until it's pardoned, and is shown as holding until then.
- `max_hold` runs from a key's own last change, whatever its siblings do. It ends neither the key's hold nor its parent's, so a later recovery during that hold is withheld again.
- A past offender that keeps dropping can stay withheld for good, however short its drops are, if it never cools and is never quiet for `max_hold`.
- A charge during a hold lengthens it, and isn't a new offense. Forgiveness counts from when the hold ends.
- A hold that's too long for the clock lasts to the end of time. At that last instant nothing is held.
- A hold counts as an offense even if the key stays down all through it. Parents learn and are forgiven as keys are.
- A parent's quorum is `share` percent of its keys in service, rounded up, or `quorum` if that's more.
- A key is in service while it's reported up, withheld or not, and after its latest fall for `idle_after` or `window`, whichever is longer, the last instant included. One that has only ever been reported down isn't, and repeating "down" prolongs nothing.
- A key is in service only for its present parent, and a move doesn't restart its time, even a move from no parent. Going out of service needs no wake-up, and the key is still kept.
- A parent's own quorum overrides both `share` and `quorum`, and lasts until it's taken back, whether or not the parent has keys. One that's less than 2 is refused with the same error as the policy's, and changes nothing. Taking back one that was never given does nothing.
- A change is judged by its parent's quorum at that report's time, once the report has moved its key and set its state.
- A wave begins only at a change, and one change begins one wave at most. The parent pays one penalty for it, however many keys are in it.
- If a quorum has dropped, more keys than it needs may be counting. The next wave takes one change from each of them, and each is refunded. Until then each pays for itself.
- Raising a quorum undoes no wave, closes none that's open, and ends no hold.
- A parent has a penalty but no state, and withholds only its own keys. A switch can also be reported as a key, under its rack, and then has a separate penalty in each role.
- Each change that's charged to its key counts toward a wave until `window` has passed, the last instant included, even if the key has changed again since.
- A wave that begins takes one change from each of its keys: the latest to that state which is inside `window` and in no wave. The key's other changes go on counting toward further waves, even if it's the key that began this one.
- The first keys of a wave are charged until the quorum is reached, and then refunded. That leaves a key as if the change had cost nothing, in its points, holds and offenses. Its other charges keep their own times, and its quiet time doesn't change.
- A refund can leave a key with another offense and a later release, if without that charge its hold would have ended and a new one begun.
- A recovery that has been published is never taken back, even if it turns out to be in the wave that takes the parent over the limit.
- A wave stays open while each new key joins within `window` of the last, even if later waves have begun.
- A change joins the oldest open wave that began after the last one that its key was in, under any parent. So a key joins each wave only once, even if it moves, and its further changes are its own unless they make a new wave.
- A report that names another parent, or none, moves the key, however late it is, unless it's stale. The key keeps its own penalty, and leaves its old parent's hold behind.
- Once a key has moved or been forgotten, its earlier changes count toward no new wave, even if it comes back.
- A parent's penalty is forgotten when its last key moves or is forgotten. Forgetting a key publishes nothing.
- A pardon releases each of the parent's withheld keys that has no hold of its own, and the others stay withheld. Its update lists the releases that were already due first, and then those.
- A pardoned parent's later charges start from nothing, so its next hold is a first offense, with the normal half-life.
- A pardon leaves waves as they are. One that's open can still be joined for free, changes that count toward a wave go on counting, and what the parent had paid for isn't charged back to its keys.
- A pardoned parent keeps its keys and its own quorum. If it's also reported as a key, it keeps its penalty in that role.
- Pardoning a parent that has no keys, or nothing to pardon, does just what an advance would.
