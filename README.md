# retest
This package tells false opens from real ones, for programs that test bare circuit boards.

A tester *sweeps* a board by measuring pairs of pads on each net. Some of the opens that it finds are false, because a pad was dirty or a probe missed, and probing again at once would slow the sweep. So your program queues each net that fails. When the sweep has ended, the package retests those nets on pairs that the sweep didn't try, and reports each one as clean, confirmed open or unresolved.

## A first program
Make a project with `stet new DIR tool empty`. In it, run `stet add PATH/TO/THIS/FOLDER bench/retest`, which needs no grants, and save this as src/main.stet.

```stet
import bench/retest { Finding, Pair, ProbeHead, Reading, Suspect }

// The package calls this action with each pair that it wants measured.
fn probe(fixture: Path, pair: Pair) -> Reading {
  :placed = ProbeHead.move(fixture, pair) else return :no_reading
  retest.reading_of(ProbeHead.measure(fixture))
}

fn test_board(fixture: Path) -> List<Finding> {
  retest.run((edit queue) => {
    // Your sweep goes here. Say that it found one pair open on each of two nets.
    clock = Suspect {
      net: "CLK",
      pads: [1, 2, 3],
      failed: [Pair(2, 3)],
      passed: [Pair(1, 2)],
      limit: 3,
    }

    reset = Suspect {
      net: "RST",
      pads: [4, 5, 6, 7],
      failed: [Pair(6, 7)],
      passed: [Pair(4, 5), Pair(5, 6)],
      limit: 3,
    }

    queue.defer(clock, pair => probe(fixture, pair))
    queue.defer(reset, pair => probe(fixture, pair), :traced)
  })
}

// Your driver goes here. This one pretends that pad 7 is cut off, and the rest are good.
shared type Driver { position: Pair? = none }

Driver is ProbeHead {
  fn move(edit self, _fixture: Path, pair: Pair) -> ProbeHead.move {
    @position = pair
    :placed
  }

  fn measure(self, _fixture: Path) -> ProbeHead.measure {
    pair = @position else return :not_placed
    if pair.high == 7 { :open } else { :connected }
  }
}

fn main() {
  findings = with ProbeHead = (Driver {}) { test_board("fixture0") }
  for finding in findings { Console.print("{finding}") }
}
```

`stet run` then prints this. CLK's open was false, and RST's pad 7 is really cut off from the others.

```text
CLK: clean (1-3 passed)
RST: confirmed_open (4-7 failed) (5-7 failed) groups: 4 5 6 | 7
```

- `run` calls your sweep, and then retests the nets in the order that they were queued. It returns a `Finding` for each, with its `net`, `verdict` and `retests`. If the sweep fails, so does `run`, and no retest runs.
- Call `queue.defer` once the sweep has made all of its measurements on a net. It fails with `Refused` if the net is already queued, has no failed pair, or was measured at a pad that isn't in `pads`.
- List the pairs that passed, too. A pair on one side of a break still passes, so the package needs them to choose a pair that *spans* the failure, with a pad on each side.
- A `Pair` takes two different pad numbers, in either order. `Pair(4, 4)` panics.
- An action answers `:passed`, `:failed` or `:no_reading`.
- `ProbeHead` is the port for your driver. Put its `with` outside the call of `run`.

demo/main.stet is a longer program, with a real sweep.

### Unresolved nets
An unresolved net may be good or broken, so someone has to look at the board. Its verdict gives the first of these reasons that's true of it.

| Reason | What it means |
|-|-|
| `no_untried_pair` | The sweep tried every pair, as it always has on a net of two pads. |
| `no_spanning_pair` | No pair is left that could settle the net, so a higher limit wouldn't help. |
| `limit_reached` | The net had all the retests that its limit allows. |
| `no_readings` | Its last 50 retests gave no reading, so they stopped. |

## When to trace a net
By default a net is *ordinary*, and its first retest that gives a reading settles it. A pass clears it, and a failure confirms the open. That's quick, but one pass can clear a broken net in two ways:
- The sweep's pairs didn't link all of its pads, so don't stop a sweep at its first failure. If pad 2 of three is cut off and only 1-2 was swept, 1-3 passes and the net is clean.
- It has a false open as well as the real one. If a sweep of 1-2, 2-3 and 3-4 misses pad 1, and pad 4 is cut off, 1-3 passes and the net is clean.

Tracing rules out both. So queue a net with `:traced` whenever shipping a break would cost more than a few retests, or repair needs to know which pads are cut off.

A trace sorts the pads into *groups* that passes link, and the net is clean only if they end up in one. It measures between each two groups until a pass joins them, two retests there have failed, or no pair is left. Once that's so for them all, it's *finished*. The net is confirmed open if two different pairs failed between the same two groups, at least one in a retest, or if the trace finished with two failed retests that each join different groups.

The finding's `trace` has the `groups`, and whether it `is_finished`. It's none for an ordinary net. An unfinished trace prints `groups so far`, since those may yet be connected to each other.

## When to ask for a second look
A *second look* is a retest of a pair that failed in the sweep. Ask for one on a net of two pads, or a small one that's swept on every pair, where a false open would otherwise be left for an operator. On a traced net, it also settles a pad that failed against every other.

```stet
queue.defer(clock, pair => probe(fixture, pair), second_look: true)
queue.defer(reset, pair => probe(fixture, pair), :traced, second_look: true)
```

- An ordinary net gets one only if the sweep tried every pair, and just one failed.
- A traced net gets one only when no other pair is worth measuring, so a pad that's out of reach can stop the trace first.
- One pair that fails twice never confirms an open. So a broken net of two pads stays unresolved, and so does an ordinary net whose second look fails.
- A net that was swept on every pair is unresolved as `no_untried_pair` even if its limit or a lack of readings cut its second looks short. Its `retests`, or `is_finished`, show whether a higher limit might help.

## How to size the limit
Every retest counts toward a net's `limit`, whatever its reading. An ordinary net needs just one reading. For a trace, start from the number of groups that the sweep left, `g`. If it swept the net as a chain or a star, that's one more than the number of failed pairs.
- A good net needs `g - 1` passes, so a lower limit can never clear it.
- Breaks and misses take more, but `g * (g - 1)` readings are enough to finish any trace.
- On either kind of net, add some for retests that give no reading. A pad that's out of reach can use up 50 in a row.

A finished trace stops, so a generous limit usually costs nothing. On average, choosing a pair takes time in proportion to the net's size: about 1 ms for a ground net of 20,000 pads, and about 40 ms for 100,000 pads that are all in different groups.

## What to watch for
**A pad that stays dirty looks cut off.** It can get a good net of either kind confirmed open, and a second look can confirm a traced one that would have been left unresolved. Have the action scrub the pads first, if it can.

**A retest that misses can condemn a good net.** One miss is enough on an ordinary net. A trace measures again, and a pass undoes the miss, unless the trace stops first, or every other pair between those groups failed in the sweep and the net didn't ask for a second look. Two misses can condemn it even with a second look.

**The stop after 50 retests with no reading is only a count.** It lets `run` return soon after a cancel or a deadline, or on a broken tester. Each net has its own count, a reading resets it, and the 50 can't be changed.
- It can't tell those from a pad that's out of reach, so a net can stop with a pair in reach still untried.
- It doesn't bound time. A head that times out on every move takes 50 times 10 s for each net, and one that gives a reading once in 50 can use the whole limit.
- A canceled job with many nets left can still lose all of its findings, because the runtime stops one that has tried to wait 1,000 times and is still trying after 5 s. To avoid that, have the action answer `:no_reading` without waiting if `tasks.is_canceled()`.

**An action that's queued from a helper copies what it captures.** With a table of 30,000 pad positions and 1,000 queued nets, that took 462 MB. Begin the helper with `from` and the parameter's name, or write the action in the sweep itself. Either took 13 MB.

```stet
fn queue_net(board: Board, suspect: Suspect, edit queue: retest.Queue) {
  from board
  queue.defer(suspect, pair => probe(board, pair))
}
```

**A driver that both waits and keeps state can't be a `shared type`.** One that keeps state normally has to be, but a shared type's methods can't wait. Put the state behind a second port, and have the driver's methods take `self` and call that port.

```stet
shared type HeadState { position: Pair? = none }

fn HeadState.place(edit self, pair: Pair) { @position = pair }
fn HeadState.placed_on(self) -> Pair? { @position }

shared port Head = HeadState { place, placed_on }

// Its `move` waits for the head, and then calls `Head.place(pair)`.
type Driver {}
```

Provide both, as in `with Head = HeadState {}, ProbeHead = (Driver {}) { … }`.

## Testing your program
A test that says `with retest` gets a fake probe head, on which all pads are connected until you script a fault. It's one head on one board, whichever fixture you name. This goes in src/main.tests.

```stet
test "a real open is confirmed" with retest {
  ProbeHead.cut([3])
  expect test_board("fixture0").map(finding => finding.verdict) == [:confirmed_open, :clean]
  expect ProbeHead.measured == [Pair(1, 3), Pair(4, 7)]
}
```

| On `ProbeHead` | What it does |
|-|-|
| `cut(pads)` | Scripts a real open, between these pads and all others. |
| `spoil(pad, times)` | Scripts a false open. The pad's next `times` measurements read open, or just one if that's left out. |
| `block(pad)` | Puts the pad out of the head's reach. |
| `measured` | Lists the pairs that were measured, in order. |

## What's proved
These hold for any nets and any readings.
- No retest runs until the sweep has returned, and no net is retested past its limit, or after 50 retests in a row with no reading.
- `run` returns one finding for each queued net, in order, and it lists just the retests that ran. A net is refused exactly when one of the three problems above holds.
- Each finding keeps NOTES.md's rules for its kind of net. Those cover which pair each retest takes, when retests stop, the verdict, its reason and a trace's groups.
- `reading_of` never takes a canceled, late or broken measurement for a pass or a failure.
- A good net is never confirmed open, whatever the sweep reported, unless a retest failed between pads that are connected.
- A broken traced net is never clean, and no group has pads from both sides of a break, unless a measurement passed across one. If the trace finished and every pass and failure was true, two pads share a group exactly when they're really connected.
- An ordinary net that failed across a real break is never clean, if the sweep's pairs link all of its pads, its passes link the two ends of any false open, and no measurement passed across a break.

The proofs take a `Suspect`'s word for what the sweep measured, and an action's word for its reading. They assume that a sweep only adds nets to its queue, and that neither it nor an action calls `run`. Apart from the rule that the sweep comes first, they say nothing of a call that panics or never returns. The lookups that group a net's pads are checked at run time, and only a bug in the package could break them.

proved.stet and proved_traces.stet have the claims from an importer's side. `is_sound`, in ordinary/ordinary.stet and in traced/tracing.stet, has the rules for a finding.

## What's only tested
- The queue calls each net's own action once for each retest, passes pairs and readings on unchanged, and calls no action at any other time. A net is ordinary, with no second look, unless you say otherwise.
- `run` passes on a sweep's failure, and the compiler refuses an importer who runs, empties or copies the queue.
- On generated nets, one missed probe is cleared if the sweep linked every pad, though a net of two pads needs a second look. A false open is cleared if an untried pair across it is in reach.
- True readings and a second look get a broken traced net of three or more pads confirmed open.
- The counts for sizing a limit are enough, and a trace breaks ties the same way each time.
- A job whose deadline passes during a trace returns its findings promptly.
- Boards of 100,000 nets and nets of 100,000 pads can be run, and tens of thousands of retests don't slow the choosing down.
- Findings and refusals print as they should, and the fake, the demo and this page's first program work.
