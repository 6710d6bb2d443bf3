# retest
An open net retest queue for bare-board testers. While it sweeps a board, a test program queues a retest action for each net that fails continuity. When the sweep has ended, the package runs those actions on pad pairs that the sweep didn't try, and reports each net.

An *ordinary* net is settled by its first retest that gives a reading, as this table shows. A *traced* net is retested until every pad is accounted for, and has [its own verdicts](#tracing-a-net). Either kind can ask for [a second look](#a-second-look) at a pair that failed in the sweep.

| Verdict | When |
|-|-|
| `:clean` | A retest passed. |
| `:confirmed_open` | A retest failed, on a pair that the sweep didn't try. Failures in the sweep never confirm an open by themselves. |
| `:unresolved(:no_untried_pair)` | The sweep tried every pair of the net's pads. A net of two pads always ends here, unless a second look clears it. |
| `:unresolved(:no_spanning_pair)` | Two or more different pairs failed in the sweep, and no untried pair spans a failure. No retest runs, so a higher limit wouldn't help. |
| `:unresolved(:limit_reached)` | Every retest that the limit allowed gave no reading, or the limit was 0. |
| `:unresolved(:no_readings)` | 50 retests in a row gave no reading, so [its retests stopped](#when-readings-stop). |

An unresolved net gets the first of those four reasons that holds. It may be good or broken, so someone has to look at the board. [What's proved](#whats-proved) says when a pair spans a failure.

## Using it
Add it with `stet add PATH/TO/THIS/FOLDER bench/retest`. It needs no grants.

```stet
// board.stet
import bench/retest { Finding, Pair, ProbeHead, Reading, Suspect }

fn probe(fixture: Path, pair: Pair) -> Reading {
  :placed = ProbeHead.move(fixture, pair) else return :no_reading
  retest.reading_of(ProbeHead.measure(fixture))
}

pub fn test_board(fixture: Path) -> List<Finding> {
  retest.run((edit queue) => {
    // Your sweep goes here. Say that it found pads 1 and 2 connected, but not 2 and 3.
    suspect = Suspect {
      net: "CLK",
      pads: [1, 2, 3],
      failed: [Pair(2, 3)],
      passed: [Pair(1, 2)],
      limit: 3,
    }

    queue.defer(suspect, pair => probe(fixture, pair))
  })
}
```

demo/main.stet is a whole test program, with a sweep and a simulated fixture.

- `run(sweep)` calls your sweep, and then retests the nets in the order that they were queued. Each `Finding` has the `net`, its `verdict` and its `retests`, and prints as `CLK: clean (4-6 passed)`. If the sweep fails, so does `run`, and no retest runs.
- `queue.defer(suspect, action)` queues a net, once the sweep has made all of its measurements on it. It fails with `Refused` if the net is already queued, has no failed pair, or was measured at a pad that isn't in `pads`.
- An action measures the pair that it's given, and answers `:passed`, `:failed` or `:no_reading`. It may do more, such as scrub the pads first. An ordinary net's first pass or failure ends its retests. One with no reading counts toward `limit`, and is followed by another, unless it's the 50th in a row.
- `Pair(a, b)` takes two different pad numbers, in either order.
- `ProbeHead` is the port for your driver. Put its `with` outside the call of `run`. If the driver keeps state, that has to be in a `shared type`.

**List the pairs that passed, too.** A break splits a net in two, and a pair on one side of it still passes. The package uses `passed` to choose a pair that spans the suspected break. A pair that gave no reading is repeated only when every pair that the retest may take has had its turn. NOTES.md has the rules for choosing.

**An ordinary net's verdict can still be wrong.** Tracing rules out the first two of these.
- A broken net can be reported clean if the sweep's pairs don't link all of its pads, so don't stop at its first failure. Sweep only 1-2 of three pads, with pad 2 cut off: 1-3 passes, and the net is clean.
- It can also be if it has a false open as well as the real one. Sweep 1-2, 2-3 and 3-4, miss pad 1 once and cut pad 4 off: 1-3 passes, and the net is clean.
- A good net is confirmed open if its retest fails falsely too, as when a pad stays dirty.

## Tracing a net
To trace a net, queue it with `:traced`. Its details and its action are the same, and it shares the queue, its order and its refusals with ordinary nets.

```stet
queue.defer(suspect, pair => probe(fixture, pair), :traced)
```

A *group* is a set of pads that passes link, in the sweep or in retests. Two groups are *shown apart* when two different pairs between them have failed, at least one in a retest. A pair is *worth measuring* if it hasn't failed, and joins two groups with fewer than two failed retests between them. So groups that are shown apart may be measured once more, and a pass then links them. A second look adds to those pairs. Retests go on until the limit, until 50 in a row give no reading, or until no such pair is left and the trace is *finished*. The verdict is the first of these that holds:

| Verdict | When |
|-|-|
| `:clean` | All pads are in one group. The sweep's passes may show that with no retest. |
| `:confirmed_open` | Two groups are shown apart, even if the trace isn't finished. Or it's finished, and two or more failed retests each join two different groups, as when every pad is cut off from the rest. |
| `:unresolved(:no_untried_pair)` | The sweep tried every pair. |
| `:unresolved(:no_spanning_pair)` | The trace is finished. |
| `:unresolved(:limit_reached)` | It had as many retests as its limit allows. |
| `:unresolved(:no_readings)` | Its last 50 retests gave no reading. |

The finding's `trace` has the `groups`, and whether it `is_finished`. It's none for an ordinary net. Each group lists its pads in rising order, and groups are in order of their lowest pads. They print unless the net is clean:

```
CLK: confirmed_open (1-3 passed) (1-4 failed) (2-4 failed) groups: 1 2 3 | 4
RST: unresolved(limit_reached) groups so far: 5 6 | 7 | 8
```

The groups of an unfinished trace may yet be connected to each other.

**When to prefer it.** Trace a net whenever shipping a break would cost more than a few retests, or repair needs to know which pads are cut off. It matters most when several of a net's pairs failed, or the sweep's pairs didn't link all of its pads, since one passed retest can then clear a broken ordinary net. An ordinary net is quicker, as it takes one reading at most.

**Sizing the limit.** Every retest counts, even one that passes. Start from the number of groups that the sweep left, `g`. If it swept the net as a chain or a star, that's one more than the number of failed pairs.
- A good net needs `g - 1` passes, so a lower limit can never clear it. With 199 missed links, it takes 199 retests.
- Breaks and false failures take more, since two groups are measured until two retests between them have failed. `g * (g - 1)` readings are enough to finish any trace.
- Add some for retests that give no reading. A pad that's out of reach can use up 50 in a row.

A finished trace stops, so a generous limit usually costs nothing. Choosing each pair takes time in proportion to the net's size, however many retests have run: about 1 ms for the 20,000 pads of a ground net, and about 40 ms for 100,000 pads that are all in different groups. 300 pads that are all cut off from each other take 44,551 retests, which are chosen in under 2 s. Those times are averages over a trace, since a pass regroups the net and takes longer than other readings.

**When one miss can still condemn a good net.** A retest that misses shows two groups apart if another pair between them failed in the sweep. The trace measures between them again, and a pass undoes that. It can't in two cases:
- The trace stops first, at its limit or for lack of readings. Its verdict is then `confirmed_open` with `groups so far`.
- Every other pair between the groups failed in the sweep, and the net didn't ask for a second look. Sweep 1-2 and 2-3 of three pads, and miss both 2-3 and the retest 1-3: the net is confirmed open.

Two missed retests can condemn a good net, second look or not.

**A pad that stays dirty still looks cut off.** It ends in a group of its own, and a good net can be confirmed open.

## A second look
A retest normally takes a pair that the sweep didn't try, so a false open is left for an operator when no such pair can settle it. To let the tester land on a failed pair again, queue the net with `second_look: true`.

```stet
queue.defer(suspect, pair => probe(fixture, pair), second_look: true)
queue.defer(other, pair => probe(fixture, pair), :traced, second_look: true)
```

- **An ordinary net** gets one if the sweep tried every pair, and just one pair failed. Its retests take that pair. Any other ordinary net goes as if it hadn't asked, since one pass mustn't excuse several failures.
- **A traced net** gets one when no other pair is worth measuring. A pair that failed in the sweep then becomes so, if it joins two groups with fewer than two failed retests between them, and no retest of it has given a reading. The trace isn't finished while one is left.

A second look is a retest like any other. It goes through the net's action, counts toward the limit, and is listed with the rest. The pair may be chosen again only if it gave no reading. Here's a net of two pads with a false open, and one with a real open:

```
TX: clean (11-12 passed)
RX: unresolved(no_untried_pair) (13-14 failed)
```

**When it helps.** Ask for one on a net of two pads, or a small one that's swept on every pair. On a traced net, it also settles a pad that failed against every other: a pass links the pad, and two failures confirm that it's cut off. A traced net that asks is clean if all of its retests pass, and its limit is at least one less than its number of pads.

**What it can't do.**
- One pair that fails twice never confirms an open. So a broken net of two pads stays unresolved, and so does an ordinary net whose second look fails.
- A net whose sweep tried every pair is unresolved as `no_untried_pair` even if its limit or a lack of readings cut its second looks short. Look at its `retests`, or at `is_finished`, to see whether a higher limit might help.
- A trace takes none while another pair is worth measuring, so a pad that's out of reach can stop the trace first.
- It can't tell a pad that stays dirty from one that's cut off. A good traced net with such a pad can be confirmed open, where it would have been left unresolved, so have the action scrub the pads if it can.

## When readings stop
A net's retests stop once 50 in a row have given no reading, whether it's ordinary or traced. Each net has its own count, and a reading resets it. The net gets the verdict that its readings support, and is `unresolved(no_readings)` if no other verdict or reason fits. So after a cancel or a deadline, or on a broken tester, a large limit doesn't hold up the board's findings.

The rule has limits:
- It only counts, and can't tell a cancel from a pad that's out of reach. A net can stop with a pair in reach still untried, and the 50 can't be changed.
- Every net that's still queued gets up to 50 retests of its own. The runtime stops a job that's still trying to wait 5 s after its cancel, once it has tried 1,000 times. So a board with many large nets left, or a great many small ones, can still lose its findings. To avoid that, have the action answer `:no_reading` without waiting if `tasks.is_canceled()`.
- It doesn't bound time. A head that times out on every move takes 50 times 10 s for each net, and one that gives a reading once in 50 can use the whole limit.

## Testing your program
A test that says `with retest` gets a fake probe head, on which all pads are connected until you script a fault. It's one head on one board, whichever fixture you name.

```stet
// board.tests
test "a false open is cleared" with retest {
  expect test_board("fixture0")[0].verdict == :clean
}

test "a real open is confirmed" with retest {
  ProbeHead.cut([3])
  expect test_board("fixture0")[0].verdict == :confirmed_open
  expect ProbeHead.measured == [Pair(1, 3)]
}
```

| On `ProbeHead` | What it does |
|-|-|
| `cut(pads)` | Scripts a real open, between these pads and all others. |
| `spoil(pad, times)` | Scripts a false open. The pad's next `times` measurements read open, or just one if that's left out. |
| `block(pad)` | Puts the pad out of the head's reach. |
| `measured` | Lists the pairs that were measured, in order. |

## What's proved
These hold for any nets and any readings, apart from the gaps under [Where the proofs stop](#where-the-proofs-stop).

### Every net
- No retest runs until the sweep has returned.
- No net is retested more than its limit, or once 50 of its retests in a row have given no reading.
- A finding lists just the retests that ran, each with the pair that the action was given and the reading that it answered.
- A retest uses two pads of its net. If the sweep tried that pair, the net asked for a second look, and the pair failed there.
- No pair is retested again once a retest of it has given a reading.
- No pair is retested twice while another that the retest may take has never been retested.
- `reading_of` gives a pass only for `:connected`, and a failure only for `:open`. So a canceled, late or broken measurement is no reading.
- A net is refused exactly when one of the three problems listed for `queue.defer` holds, and the refusal names one that does. So none is queued twice.
- `run` returns one finding for each net that was queued, in order, by the rules for its kind, and with a second look only if that net asked.
- A good net is never confirmed open, whatever the sweep reported, provided that no retest failed between connected pads.

### An ordinary net
A pair *spans* a failed pair if it has a pad for each end of it: the end itself, or one that the sweep's passes link to it. A failure is *disproved* if those passes link its two ends. Spanning a disproved failure counts only on a net whose failures are all disproved.

**Verdicts**
- A net is confirmed open exactly when one of its retests failed, on a different pair from those that failed in the sweep. A pair is the same either way round.
- A net is reported clean exactly when one of its retests passed.
- Any other net is unresolved. That includes every net whose limit is 0, or whose retests all gave no reading. Its reason is the first in the table at the top that's true of it.
- A higher limit wouldn't change a verdict of `no_untried_pair` or `no_spanning_pair`, unless the net gets a second look.

**Retests**
- If any untried pair spans a failure, each retest takes the best such pair, by NOTES.md's order of preference. If none does and just one pair failed, it takes the best untried pair that has a pad of the failed one, or of them all if there's no such pair.
- A net gets a second look exactly when it asked, the sweep tried every pair, and just one failed. It's then retested on that pair until its first reading, its limit or 50 retests, and is never confirmed open.
- Any other net is retested until its first reading, its limit or 50 retests, unless it has no untried pair, or two pairs failed in the sweep and no untried pair spans a failure. Those nets get no retest.

**The board**
- A net that failed across a real break in the sweep is never reported clean, provided that all of these hold:
  - Any false opens on it were disproved.
  - No measurement passed across a break.
  - The sweep's pairs link all of its pads, or two different pairs failed in the sweep, or some untried pair spans a failure.

### A traced net
**Verdicts and groups**
- Its verdict is the first in the table for traced nets that holds. So it's clean exactly when passes link all of its pads.
- If it asks for a second look, all of its retests pass, and its limit is at least one less than its number of pads, it's clean.
- It's confirmed open only when two different pairs failed, one of them in a retest. They're between the same two reported groups, unless the trace finished and two of its failed retests join different groups.
- A finished trace that asked for a second look is confirmed open exactly when two or more of its failed retests join different groups.
- Each of its pads is listed once, in one group, and no other pad is. Two pads share a group exactly when passes link them. Pads and groups are in rising order.

**Retests**
- Each retest takes the best pair that's worth measuring, by NOTES.md's order of preference. That includes a second look, once it's due.
- Retests go on until none is left, the limit is reached or 50 in a row give no reading, and `is_finished` is true exactly when none is left.

**The board**
- A broken net is never reported clean, and no group has pads from both sides of a break, provided only that no measurement passed across one.
- If the trace finished with at most one failed retest, every pair that joins two of its groups has failed, and a net that asked for a second look isn't confirmed open.
- If the trace finished, and every pass and failure was true, two pads share a group exactly when they're really connected.

### Where the proofs stop
- They take a `Suspect`'s word for what the sweep measured, and an action's word for its reading.
- They cover when a net is retested, on which pairs, and what its readings mean. The queue's part, calling that net's own action once for each retest, is only tested.
- They say nothing of a call that panics or never returns, except that no retest runs before the sweep has returned.
- They assume that a sweep only adds nets to its queue, and that neither it nor an action calls `run`.
- A broken ordinary net can be reported clean if it also has a false open that wasn't disproved, or if the sweep's pairs don't link all of its pads.

proved.stet and proved_traces.stet have the claims from an importer's side, and `is_sound` in ordinary/ordinary.stet and in traced/tracing.stet has the rules for a finding.

## What's only tested
- That the queue gives each net its own action, passes pairs and readings on unchanged, and calls no action at any other time.
- That `run` passes on a sweep's failure.
- That a single missed probe is cleared, on generated ordinary nets of three or more pads whose sweep linked them all, and on those of two pads if they ask for a second look.
- That true readings and a second look get a broken traced net of three or more pads confirmed open.
- That a good net with one false open is cleared if a pair across it is in reach, on generated nets of up to 12 pads.
- The counts under Sizing the limit, and that a trace breaks ties the same way each time.
- That the compiler refuses an importer who runs, empties or copies the queue (test/misuse.sh).
- That a net is ordinary, with no second look, when `queue.defer` isn't told otherwise.
- How findings and refusals print, the fake and the demo.
- That a job whose deadline passes during a trace returns its findings promptly (test/deadline.stet).
- Size: test/large_board.stet runs 100,000 nets, and nets of 100,000 pads. test/large_traces.stet traces nets of 20,000 and 100,000 pads. Both include second looks. test/long_traces.stet checks that tens of thousands of retests don't slow the choosing down.

That a pair's pads differ is checked at run time, and `Pair(4, 4)` panics. So are the lookups that group a net's pads, which only a bug in the package could break.
