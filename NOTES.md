# Notes

## Open questions about the spec
- If an ordinary net has one failed pair and nothing spans it, may a retest take a pair with neither of its pads, once all the pairs that keep one have given no reading? Today it repeats those instead, since a pass elsewhere would clear the net without probing either end of its failure.

## Rules that must always hold
A net is queued as *ordinary* or as *traced*, and either kind may ask for a *second look*: a retest of a pair that failed in the sweep. SPEC.md describes only ordinary nets that don't ask.

### Every net
1. No retest runs before the sweep has ended.
2. No net is retested more often than its limit. Every retest counts, whatever its reading. Nor is it retested once 50 of its retests in a row have given no reading.
3. A retest uses two pads of its own net, in a pair that the sweep didn't try. The one exception is a second look, on a net that asked for it. So a swept pair is retested only if it failed there, and never again once a retest of it has given a reading. Nor is any pair retested twice while another that the retest may take has never been retested. Pads 1 and 2 are the same pair as pads 2 and 1.
4. Every queued net is reported, once. Both kinds share one queue, its order and its refusals.
5. A fault in the tester, or a canceled measurement, is neither a pass nor a failure. So a broken tester, a canceled program or a limit of 0 never gets a net confirmed open without a reading from a retest. Nor does it get one cleared, unless the net is traced and the sweep's own passes link all of its pads.

### An ordinary net
6. It's confirmed open exactly when one of its retests failed, on a different pair from one that failed in the sweep. Failures in the sweep never confirm an open by themselves, however many there are.
7. If it passes a retest it's reported clean, and its retests end there. No other ordinary net is clean. This holds even though it can clear a broken net, which README.md warns of.
8. If it asks for a second look, the sweep tried every pair and just one pair failed, its retests take that pair. No other ordinary net gets a second look, since one pass mustn't excuse several failures.
9. If it's neither clean nor confirmed open, as when a second look fails, it's unresolved, for the first of these reasons that's true of it:
   1. No untried pair: the sweep tried every pair of its pads.
   2. No spanning pair: two or more different pairs failed in the sweep, and no untried pair spans a failure.
   3. Limit reached: every retest that the limit allowed gave no reading, or the limit was 0.
   4. No readings: its last 50 retests gave none.

### A traced net
A *group* is a set of pads that passes link, directly or through other pads, in the sweep or in retests. A pad with no pass is a group by itself. Two groups are *shown apart* when two different pairs between them have failed, at least one in a retest. Failures still count after their groups grow.

10. It's clean exactly when passes link all of its pads. So if nothing passes across a break, a broken net is never clean, whatever false opens it had and whichever pairs were swept.
11. It's confirmed open exactly when two of its reported groups are shown apart, even if the trace isn't finished, or when it's finished and two or more of its failed retests each join two different reported groups. If it's finished and asked for a second look, the first of those never holds without the second.
12. Each of its pads is in exactly one reported group, and two pads share a group exactly when passes link them.
13. A pair is *worth measuring* if it joins two groups with fewer than two failed retests between them, and hasn't failed, in the sweep or in a retest. When no such pair is left on a net that asks for a second look, a pair that failed in the sweep is worth measuring, if it joins two such groups and no retest of it has given a reading. Retests go on, through passes and failures, until rule 2 stops them, or until no pair is worth measuring and the trace is *finished*.
14. If it asks for a second look, it's clean if all of its retests pass and its limit is at least one less than its number of pads.
15. If it's neither clean nor confirmed open, it's unresolved, for the first of these reasons that's true of it:
    1. No untried pair: the sweep tried every pair of its pads.
    2. No spanning pair: the trace is finished.
    3. Limit reached.
    4. No readings: its last 50 retests gave none.

## Other rules
### Every net
- A pad that stays dirty through its retests can't be told from one that's cut off, so its net can be confirmed open.
- A pair that gave no reading may be chosen again, in a second look too, once each pair that the retest may take has been retested. That comes before the preferences below, and doesn't add to the pairs that a retest may take.
- A second look is a retest like any other. A pair that fails in the sweep and again in a second look is still one failed pair.
- A net whose sweep tried every pair is unresolved for having no untried pair, even if its limit or a lack of readings is what cut its second looks short.
- A pad that's listed twice is one pad, and a pair that's listed twice is one measurement. A pair that both passed and failed in the sweep counts as failed, and also as connecting its pads.

### An ordinary net
- A retest spans a failed pair if it can: one of its pads is, or passed the sweep as connected to, each end of that pair.
- A failure is disproved if the sweep's passes link its two ends. While a net has a failure that isn't, the disproved ones aren't spanned. They still count as failed pairs.
- Among such pads, it prefers those that were in the fewest retests with no reading, and then in the fewest failed pairs. The counts of a pair's two pads are added, and all the spanning pairs compete.
- If a net has one failed pair and nothing spans it, the retest keeps one pad of that pair if it can, and otherwise takes any untried pair. It has the same preferences among those.

### A traced net
- Of the pairs worth measuring, a retest takes one whose pads were in the fewest retests with no reading. Among equals, it prefers one between two groups that already have a failed pair between them, and then one whose pads were in the fewest failed pairs, retests included. The counts of a pair's two pads are added. Other ties go the same way on every run.
- A failed pair inside a group still counts against its two pads, even if a second look passed it.
- A trace whose last allowed retest leaves no pair worth measuring is finished.
