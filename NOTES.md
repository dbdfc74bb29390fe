# Notes

## Rules that must always hold
1. When my key goes down, listeners know at once. Only a recovery is ever withheld.
2. A key that stays quiet is released within the maximum holding time, in its latest state.
3. A change that's charged to a parent is never also charged to its child, however many changes that child has made inside the window.
4. What I'm given to publish is true and is news: it's the key's latest state, and not what I last published for it.
5. If I sleep until the next release time, I miss no release, and I don't wake for nothing.
6. While a key or its parent hasn't cooled after going over the limit, the key's recovery is published only once it has been quiet for the maximum holding time. A parent that's pardoned counts as cooled.
7. If a parent's keys and its quorum stay the same, and all of their changes come inside one window, the order of the reports doesn't change who pays. The parent pays for as many falls as a quorum of its keys have each had, and each key pays only for its falls beyond that number. The same goes for recoveries.
8. A parent is charged just when a change joins no open wave and, counting it, at least the parent's quorum of different keys have a change to that state which counts toward a wave.
9. Giving or taking back a quorum, or a key going out of service, by itself charges nobody, refunds nobody, publishes nothing and moves no release time.
10. After a pardon, the parent has no points, no offenses and no hold.
11. A pardon charges nobody, and changes no key's points or offenses, and no other parent's.
12. If the report with the latest time that I gave for a key says down, the key is published as down, in whatever order its reports came. Of those with equal times, the last one reported counts.
13. A stale report changes nothing for any key or parent, and no other report is ever ignored.

## Other rules

### Publishing
- A report is recorded before overdue keys are released. So if `advance` is late, a key that has since fallen, or whose parent has since been blamed, isn't published as up first.
- A fall isn't published again when the recovery before it was withheld, since listeners were last told "down".

### Holds
- A hold counts as an offense even if the key stays down all through it. A charge during a hold lengthens it, and isn't a new offense. Parents learn and are forgiven as keys are.
- Points have no ceiling, and a hold is shown until it ends, even after `max_hold` has released the key. One that's too long for the clock lasts to the end of time.
- A past offender that keeps dropping can stay withheld for good, however short its drops are, if it never cools and is never quiet for `max_hold`.

### Parents
- A parent has a penalty but no state, and withholds only its own keys. A switch can also be reported as a key, under its rack, and then has a separate penalty in each role.
- A report that names another parent moves the key however late it is, unless it's stale. Once a key has moved or been forgotten, its earlier changes count toward no new wave, even if it comes back.
- A key is in service only for its present parent. Its time after a fall includes the last instant, and neither a move nor repeating "down" restarts it. Going out of service needs no wake-up.
- A pardon clears only the parent's penalty as a parent, and its later charges start from nothing. Its open waves can still be joined for free, and the changes that count toward a wave go on counting.

### Waves
- A change is judged by its parent's quorum at that report's time, once the report has moved its key and set its state. Raising a quorum closes no wave that's open.
- A change joins the oldest open wave that began after the last one that its key was in, under any parent. So a key joins each wave only once, even if it moves. A wave can stay open after later ones have begun.
- A change that joins no wave counts toward one until the last instant of `window`, even if its key has changed again since.
- A wave begins only at a change, and one change begins one wave at most. It takes the latest change that counts from each key that has one, even if the quorum has dropped and fewer would do. Each key's other changes go on counting, even those of the key that began the wave.
- A refund leaves a key's points, holds and offenses as if that change had cost nothing. Its other charges keep their times, and its quiet time doesn't change. That can add an offense and put off a release, if without the charge its hold would have ended and a new one begun.
