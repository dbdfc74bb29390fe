# Reviews

## 2027-01-07, at a13c4cf

**I found no bug.**

### What I tried
All of it ran in a new program that imports the package.
- 2,000 drawn histories of 300 calls, against a separate model of NOTES.md. They had up to 12 keys and 3 parents, varied policies, moves, forgetting, own quorums, pardons, ties, a clock that steps back, and times on and just past the end of a window or a hold. Every update, penalty, quorum and next release agreed, and releases came earliest first.
- 100,000 to 400,000 keys, under one parent, seven, or one for every four keys. They were pardoned, moved and forgotten while withheld. I also made 2 million changes among 50 keys in one window, and dropped a quorum with 400,000 charges counting. The time grew about in line with the size, and no run took 3 s.
- Empty and non-ASCII names, tuples as keys, and optional or `()` parents, where `some(none)` is rightly not "no parent".
- Both of README.md's examples, which print what it says.

### For the owner to decide
Each of these follows README.md or NOTES.md, but could hurt a user. All have the default policy, and ports that were first reported up at 0 s.

1. **A pardon can release nothing, though the switch caused every outage.** This is NOTES.md's open question, and it doesn't take a port with a fault of its own. Four ports fall together at 10, 30, 50 and 70 s, and each time come back 3, 6, 9 and 12 s later. The switch pays for the falls, and is held. The recoveries are too far apart for a wave, so each port pays for those, and is held too. A pardon at 90 s publishes nothing, and the ports wait until 190.8 to 199.8 s. The ticket says "Its withheld keys come back at once". A pardon also releases nothing after the ticket's bad spell on a two-port switch, which can't meet the quorum. Should a pardon release these keys, or should there be a pardon for a key?
2. **One time in the far future suspends `max_hold`.** After `advance` to 24 h, a port falls at 10 and 30 s and recovers at 20 and 40 s. Its release is at 86,545 s, and not within 10 minutes. After `advance(MonotonicTime.distant_future())`, which a caller might use to flush the withheld keys, nothing is ever damped again: 1,000 of 1,000 changes were published. An earlier ticket chose to accept such times. Should README.md warn against that flush?
3. **A past offender can stay withheld for good, though it's nearly always up.** A port earns four offenses, and then drops for 1 s every 9 minutes. In 24 hours it's never published as up, since its hold never ends and it's never quiet for `max_hold`. A port with no past has all 160 of the same recoveries published. Is that the memory that you want?
4. **Refunds can take quadratic time,** as README.md says. One port has N outages, 2 µs apart, and two siblings then fall under its parent and recover under none N times, all in one window. N of 5,000, 10,000 and 20,000 took 1.6, 6 and 25 s. I found no history that does this without moves or changes of quorum.
