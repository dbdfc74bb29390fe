# Reviews

The owner has since settled every case below. A late report of up no longer undoes a fall, and the other answers stand. README.md and NOTES.md give the rules.

## 2027-01-07, at a13c4cf

**I found no bug.**

### What I tried
All of it ran in a new program that imports the package.
- 2,000 drawn histories of 300 calls, against a separate model of NOTES.md. They had up to 12 keys and 3 parents, varied policies, moves, forgetting, own quorums, pardons, ties, a clock that steps back, and times on and just past the end of a window or a hold. Every update, penalty, quorum and next release agreed, and releases came earliest first.
- 100,000 to 400,000 keys, under one parent, seven, or one for every four keys. They were pardoned, moved and forgotten while withheld. I also made 2 million changes among 50 keys in one window, and dropped a quorum with 400,000 charges counting. The time grew about in line with the size, and no run took 3 s.
- Empty and non-ASCII names, tuples as keys, and optional or `()` parents, where `some(none)` is rightly not "no parent".
- Both of README.md's examples, which print what it says.

### For the owner to decide
Each of these follows README.md or NOTES.md, but could hurt a user. All have the default policy, and ports that were first reported up at 0 s.

1. **A pardon can release nothing, though the switch caused every outage.** This is NOTES.md's open question, and it doesn't take a port with a fault of its own. Four ports fall together at 10, 30, 50 and 70 s, and each time come back 3, 6, 9 and 12 s later. The switch pays for the falls, and is held. The recoveries are too far apart for a wave, so each port pays for those, and is held too. A pardon at 90 s publishes nothing, and the ports wait until 190.8 to 199.8 s. The ticket says "Its withheld keys come back at once". A pardon also releases nothing after the ticket's bad spell on a two-port switch, which can't meet the quorum. Should a pardon release these keys, or should there be a pardon for a key?
2. **One time in the far future suspends `max_hold`.** After `advance` to 24 h, a port falls at 10 and 30 s and recovers at 20 and 40 s. Its release is at 86,545 s, and not within 10 minutes. After `advance(MonotonicTime.distant_future())`, which a caller might use to flush the withheld keys, nothing is ever damped again: 1,000 of 1,000 changes were published. An earlier ticket chose to accept such times. Should README.md warn against that flush?
3. **A past offender can stay withheld for good, though it's nearly always up.** A port earns four offenses, and then drops for 1 s every 9 minutes. In 24 hours it's never published as up, since its hold never ends and it's never quiet for `max_hold`. A port with no past has all 160 of the same recoveries published. Is that the memory that you want?
4. **Refunds can take quadratic time,** as README.md says. One port has N outages, 2 µs apart, and two siblings then fall under its parent and recover under none N times, all in one window. N of 5,000, 10,000 and 20,000 took 1.6, 6 and 25 s. I found no history that does this without moves or changes of quorum.

## 2027-01-07, at 60ffe39

**I found no bug.** I looked where the review above didn't.

### What I tried
- 1,000 drawn histories of 300 steps, each replayed with one thing changed that shouldn't matter: the clock's origin, near either end of time; a wake-up at every release, while a copy of the damper was being changed; or optional, variant and list keys, with Bool, variant and list parents. The answers were the same, apart from rounding in the points (1 in 10^14) when the clock starts at `distant_past()`.
- Memory, as 3 million keys and 375,000 parents came and went, with 1,000 keys at a time. It peaked at 13 MB, as it did for 30,000. 200,000 withheld keys took 80 MB under one parent, and 365 MB under one each.
- Time, for 400,000 rounds of reads, repeats and changes of quorum beside a key with 400,000 changes counting, for Int keys that are multiples of 2^32, and for siblings that are forgotten and reported again 100,000 times in one window. I also made 2 million changes in a window of an hour, with a few keys making most of them. None took a second.
- 32 tasks that share a damper on the real clock, with times that arrive out of order. No fall went unpublished, no change was repeated, and every key ended up published as up.
- slow/import.sh, which passes, and the demo.

### For the owner to decide
Each of these follows README.md or NOTES.md, but could hurt a user. Keys were first reported up at 0 s under the default policy, unless it says otherwise.

1. **A late report can undo a fall.** A port is reported down with the time 10 s. Then a slow poll reports it up, with the time 9 s. It's published as up, though the newest reading says down, and stays so until it's reported again. Old times also turn a backlog into flapping. After any call at 1 h, a port's outages from 600 to 610 s and from 2,400 to 2,410 s earn 4000 points and a hold of 145 s. Without that call they earn no hold. Should a recovery that's older than its key's last fall be ignored, or should README.md say to report in order?
2. **Repeating "up" with no parent gets around a parent's hold, and can erase it.** After the ticket's bad spell, each of the four ports is reported up at 41 s with the parent `none`, as by a second source that doesn't know the switch. Each is published at once, and not at 170.6 s. When they're reported under the switch again at 42 s, it has no points and no offenses. `none` is a move, and not "unknown", but README.md says only that "`parent` may be `none`". Should it warn of that?
3. **Under a `share`, a hold that begins on a recovery lets nearly that share of the keys through.** With `share: 25`, 2,000 lines are first reported down at 0 s, and all recover at 10 s, fall at 20 s and recover at 30 s. The first 499 reported are published as up, and the other 1,501, with the same history, wait until 140.4 s. Under the default quorum only two get through. Should the section on mixed sizes name this cost?
4. **Pardoning a rack doesn't bring back its ports.** Three switches are keys under a rack, and each is the parent of four ports. The rack's fault gives them all the ticket's bad spell, so the rack and each switch as a parent have 3391.7 points. Pardoning the rack at 50 s publishes the three switches, and their 12 ports wait until 170.6 s. Should README.md say to pardon each level?
5. **A refund can put off a release, and add an offense.** With `penalty: 2000`, a port falls and recovers at 10 s, and is held until 154.9 s. It falls at 154 s and recovers at 155 s, which leaves one offense and a release at 314.3 s. Two siblings fall at 155.5 s, so its fall is refunded. Now its first hold ended before that recovery, which begins a second. It has two offenses, and a release at 379.9 s. Should a refund ever leave a key worse off?
