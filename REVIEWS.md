# Reviews

## 2027-01-07, at 5cfaec1
One bug, which is a delay. I found no verdict, choice of pair or group that breaks the rules.

### What I tried
All of it ran in a separate program that added the package with `stet add`. Times are from `stet build`.
- README.md's example and its two tests, as printed.
- 40,890 random nets of 2 to 6 pads in one queue: both kinds, with and without a second look, with repeated pads, pairs that both passed and failed, and random readings. Every call of an action, and every printed finding, agreed with a model written separately from NOTES.md's rules.
- The least and greatest pad numbers, the greatest limit, overlapping cuts on the fake, and `run` inside a sweep and inside an action. A `with ProbeHead` inside the sweep is refused by the compiler.
- Chains, stars and meshes of up to 100,000 pads, with a working tester, a broken one, a pad out of reach and a cancel.
- Each gap that README.md and NOTES.md name.

### Bug: a trace runs on for minutes after a cancel, or once readings stop
**Input.** The good ground net of test/large_traces.stet: pads 1 to 20,000, swept as a chain, where 100-101, 200-201 and so on to 19,900-19,901 failed. It's traced, with README.md's `probe` as its action. Its limit is 39,800, which is README.md's `g * (g - 1)` for 200 groups. The driver takes 20 ms to move, and the program is canceled after a second:

```stet
tasks.cancel_when(
  () => retest.run((edit queue) => queue.defer(ground, pair => probe(fixture, pair), :traced)),
  () => { _ = tasks.sleep(1s) },
)
```

**Right answer.** An unresolved finding within seconds of the cancel. Nothing can be measured after it, and the same net is cleared in 5 s if it isn't canceled. An action has no answer that stops its net's retests, so the caller can't cut the wait short.

**What it did.** `run` returned after 207 s, with `unresolved(limit_reached)` and 39,762 retests that gave no reading. Meanwhile the runtime logged "A task keeps trying to wait, long after it was canceled or timed out".

It's as slow with no cancel, when the driver answers at once that it can't measure:

| Same net and limit | Time |
|-|-|
| Every move answers `:device_error` | 214 s |
| 19,999-20,000 failed too, and pad 20,000 is `:blocked` | 184 s |

README.md says that choosing a pair "takes time in proportion to the net's size", but it also grows with the retests so far. Take pads 1 to 4, where 1-2 and 3-4 passed and 2-3 failed, and an action that answers `:no_reading` at once. Traced, it takes 0.7 s with a limit of 10,000, and 13 s with 40,000. As an ordinary net, 40,000 takes 10 s.

### For the owner to decide
These keep the written rules, but could hurt a user.
1. **A broken ordinary net can be reported clean,** and ordinary is the default. With pad 2 of three cut off and only 1-2 swept, it's `clean (1-3 passed)`. So is a chain of four with pad 4 cut off and pad 1 missed once. Tracing confirms both opens. An earlier ticket accepted this.
2. **A pad that stays dirty gets a good net confirmed open.** With pad 1 of a chain of three dirty, an ordinary net is `confirmed_open (1-3 failed)`. Swept from that pad and traced, it's unresolved, but with a second look it's confirmed open.
3. **A pad out of reach holds off every second look.** Take a good traced net of four pads that asks for one, with a limit of 6. 1-2, 1-3 and 1-4 failed, and pad 4 is blocked. 2-3 passes, five retests go to pad 4, and pad 1 is never probed again. Each such retest is printed, so the blocked ground net above prints as one line of 1 MB.
4. **`no_untried_pair` can hide a limit that was too low.** A good traced net of three pads failed on every pair, and asks for a second look with a limit of 1. It's `unresolved(no_untried_pair) (1-2 passed) groups so far: 1 2 | 3`, though one more retest would clear it.
5. **A net whose pads are all cut off from each other is never confirmed open,** even traced with a second look, since only one pair joins any two groups. Three such pads end as `unresolved(no_spanning_pair) (2-3 failed) (1-2 failed) (1-3 failed) groups: 1 | 2 | 3`. README.md warns of this only for two pads, and says that a failed second look confirms that a pad is cut off.
6. **A large net swept from one dirty pad is slow to clear.** With 20,000 pads, traced with a second look, choosing its 19,999 retests takes 163 s, on top of the probing. With 5,000 pads it takes 8 s.
