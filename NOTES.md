# Notes

## Open questions about the spec
1. **Should a pass on any pair really clear a net?** A break splits a net in two, and a pair on one side of it still passes. So SPEC.md's "a net that passes any retest is reported clean" can ship a real open. The package keeps that rule, and narrows the risk by the pairs that it chooses (below). Two cases remain, in which no one pair can settle the net:
   - The net has a real open, and a false one that the sweep didn't disprove. The retest may span either, and the preference for pads with few failures often picks the false one. Sweep 1-2, 2-3 and 3-4, miss pad 1 once and cut pad 4 off: 1-3 passes, and the net is clean.
   - The sweep's pairs don't link all of the net's pads, as when it stops at the first failure. Sweep only 1-2 of three pads, with pad 2 cut off: 1-3 passes, and the net is clean.

   The alternative is to go on retesting after a pass, and call a net clean only when passes link all of its pads. That closes both cases, but takes more retests and changes SPEC.md's rule.
2. **Do two failures in the sweep confirm an open by themselves?** The package counts them, but retests first if some untried pair spans one of the failures, and a pass there clears the net. If no such pair is left, the net is confirmed open without a retest, since a pass elsewhere would say nothing about the failures. That's safer than clean, but one dirty pad can fail two pairs, so a good net is condemned when:
   - The pad was in all of the sweep's pairs, as the hub of a star or the middle of three pads is.
   - The sweep tried every pair that spans a failure, even if its passes disprove them all.
   - The limit is 0, or no retest gets a reading, because the tester has broken or the program was canceled.

   The alternative is to report these nets as unresolved, along with the broken nets that look the same.
3. **What is a net that reaches its limit undecided?** SPEC.md calls a net unresolved only for having no untried pair. The package calls this one unresolved too, and gives the reason.

## Rules that must always hold
1. A net is confirmed open only when two measurements on different pad pairs have failed. Pads 1 and 2 are the same pair as pads 2 and 1.
2. A net that passes a retest is reported clean, and no other net is.
3. No retest runs before the sweep has ended.
4. No net is retested more often than its limit.
5. A retest uses two pads of its own net, in a pair that the sweep didn't try.
6. Every queued net is reported, once. An unresolved net is said to have no untried pair exactly when it has none.
7. A fault in the tester, or a canceled measurement, is neither a pass nor a failure.

## Other rules
- A retest spans a failed pair if it can: one of its pads is, or passed the sweep as connected to, each end of that pair.
- A failure is disproved if the sweep's passes link its two ends. While a net has a failure that isn't, the disproved ones aren't spanned. They still count as failed pairs.
- Among such pads, it prefers those that were in the fewest retests with no reading, and then in the fewest failed pairs. The counts of a pair's two pads are added, and all the spanning pairs compete.
- A pad that stays dirty through its retest can't be told from one that's cut off, so its net is confirmed open.
- If a net has one failed pair and nothing spans it, the retest keeps one pad of that pair if it can, and otherwise takes any untried pair.
- A pair that gave no reading still counts as untried, and may be chosen again.
- A pad that's listed twice is one pad, and a pair that's listed twice is one measurement. A pair that both passed and failed in the sweep counts as failed, and also as connecting its pads.
