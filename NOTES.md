# Notes

## Open questions about the spec
None.

## Rules that must always hold
1. A net is confirmed open exactly when one of its retests failed, on a different pair from one that failed in the sweep. Failures in the sweep never confirm an open by themselves, however many there are. Pads 1 and 2 are the same pair as pads 2 and 1.
2. A net that passes a retest is reported clean, and its retests end there. No other net is clean. This holds even though it can clear a broken net, which README.md warns of.
3. No retest runs before the sweep has ended.
4. No net is retested more often than its limit.
5. A retest uses two pads of its own net, in a pair that the sweep didn't try.
6. Every queued net is reported, once.
7. A net with no retest that passed or failed is unresolved, for the first of these reasons that's true of it:
   1. No untried pair: the sweep tried every pair of its pads.
   2. No spanning pair: two or more different pairs failed in the sweep, and no untried pair spans a failure.
   3. Limit reached: every retest that the limit allowed gave no reading, or the limit was 0.
8. A fault in the tester, or a canceled measurement, is neither a pass nor a failure. So a broken tester, a canceled program or a limit of 0 never gets a net confirmed open or cleared without a reading from a retest.

## Other rules
- A retest spans a failed pair if it can: one of its pads is, or passed the sweep as connected to, each end of that pair.
- A failure is disproved if the sweep's passes link its two ends. While a net has a failure that isn't, the disproved ones aren't spanned. They still count as failed pairs.
- Among such pads, it prefers those that were in the fewest retests with no reading, and then in the fewest failed pairs. The counts of a pair's two pads are added, and all the spanning pairs compete.
- A pad that stays dirty through its retest can't be told from one that's cut off, so its net is confirmed open.
- If a net has one failed pair and nothing spans it, the retest keeps one pad of that pair if it can, and otherwise takes any untried pair.
- A pair that gave no reading still counts as untried, and may be chosen again.
- A pad that's listed twice is one pad, and a pair that's listed twice is one measurement. A pair that both passed and failed in the sweep counts as failed, and also as connecting its pads.
