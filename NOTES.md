# Notes

## Rules that must always hold
A net is queued as *ordinary* or as *traced*, and either kind may ask for a *second look*: a retest of a pair that failed in the sweep. SPEC.md describes only ordinary nets that don't ask.

A *group* is a set of pads that passes link, directly or through other pads, in the sweep or in retests. A pad with no pass is a group by itself.

### Every net
1. No retest runs before the sweep has ended.
2. Every queued net is reported, once.
3. No net is retested more often than its limit, or once 50 of its retests in a row have given no reading. Every retest counts, whatever its reading, and so does a second look.
4. A retest uses two pads of its own net, in a pair that the sweep didn't try, unless it's a second look on a net that asked for one. Pads 1 and 2 are the same pair as pads 2 and 1.
5. A pair is retested again only if no retest of it has given a reading, and each other pair that the retest may take has been retested too.
6. A fault in the tester, or a canceled measurement, is neither a pass nor a failure. So no net is confirmed open without a reading from a retest. Nor is a net cleared without one, unless it's traced and the sweep's own passes link all of its pads.
7. A net that's neither clean nor confirmed open is unresolved, for the first of these reasons that's true of it:
   1. No untried pair: the sweep tried every pair of its pads.
   2. No spanning pair: it's traced and its trace is finished, or it's ordinary, two or more different pairs failed in the sweep, and no untried pair spans a failure.
   3. Limit reached: it had as many retests as its limit allows, which may be 0.
   4. No readings: its last 50 retests gave none.

### An ordinary net
8. It's clean exactly when one of its retests passed. Its first pass or failure ends its retests.
9. It's confirmed open exactly when one of its retests failed, on a different pair from one that failed in the sweep.
10. It gets a second look exactly when it asks, the sweep tried every pair and just one pair failed, since one pass mustn't excuse several failures. Its retests then take that pair.

### A traced net
11. It's clean exactly when passes link all of its pads. So if nothing passes across a break, a broken net is never clean.
12. Two groups are *shown apart* when two different pairs between them have failed, at least one in a retest, even if that was before the groups grew. The net is confirmed open exactly when two of its reported groups are shown apart, or when its trace is finished and two or more of its failed retests each join two different reported groups. If it's finished and asked for a second look, the first of those never holds without the second.
13. Each of its pads is in exactly one reported group, and two pads share a group exactly when passes link them.
14. A pair is *worth measuring* if it joins two groups with fewer than two failed retests between them, and hasn't failed, in the sweep or in a retest. When no such pair is left on a net that asks for a second look, a pair that failed in the sweep is worth measuring, if it joins two such groups and no retest of it has given a reading. Retests take those pairs until none is left or rule 3 stops them. The trace is *finished* if none is left, even if that took its last allowed retest.
15. If it asks for a second look, it's clean if all of its retests pass and its limit is at least one less than its number of pads.

## Other rules
- A pad that's listed twice is one pad. A pair that's listed twice, or fails again in a second look, is one failed pair. A pair that both passed and failed counts as failed, and also as linking its pads.
- A pair *spans* a failure if it has one pad in the group of each end. A failure is *disproved* if the sweep's passes link its ends, and spanning it counts only on a net whose failures are all disproved.
- A retest of an ordinary net may take any untried pair that spans a failure. If there's none and just one pair failed, the net keeps to the untried pairs that have a pad of that failure, even after they've all given no reading. It takes other untried pairs only if there's no such pair.
- Of the pairs that a retest may take, it prefers these, in this order. The counts of a pair's two pads are added, and other ties go the same way on every run.
  1. One that hasn't been retested.
  2. One whose pads were in the fewest retests with no reading.
  3. On a traced net, one between two groups that already have a failed pair between them.
  4. One whose pads were in the fewest failed pairs, in the sweep or in retests, even if passes have linked those pairs' pads.
