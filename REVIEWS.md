# Reviews

## 2027-01-07, at 5cfaec1
One bug, which is a delay. I found no verdict, choice of pair or group that breaks the rules.

### What I tried
All of it ran in a separate program that added the package with `stet add`. Times are from `stet build`.
- README.md's example and its two tests, as printed.
- 40,890 random nets of 2 to 6 pads in one queue: both kinds, with and without a second look, with repeated pads, pairs that both passed and failed, and random readings. Every call of an action, and every printed finding, agreed with a model written separately from NOTES.md's rules.
- The least and greatest pad numbers, the greatest limit, overlapping cuts on the fake, and `run` inside a sweep and inside an action. A `with ProbeHead` inside the sweep is refused by the compiler.
- Chains, stars and meshes of up to 100,000 pads, with a working tester, a broken one, a pad out of reach and a cancel.
- Each gap that README.md and NOTES.md name.

### Bug: a trace runs on for minutes after a cancel, or once readings stop
**Input.** The good ground net of test/large_traces.stet: pads 1 to 20,000, swept as a chain, where 100-101, 200-201 and so on to 19,900-19,901 failed. It's traced, with README.md's `probe` as its action. Its limit is 39,800, which is README.md's `g * (g - 1)` for 200 groups. The driver takes 20 ms to move, and the program is canceled after a second:

```stet
tasks.cancel_when(
  () => retest.run((edit queue) => queue.defer(ground, pair => probe(fixture, pair), :traced)),
  () => { _ = tasks.sleep(1s) },
)
```

**Right answer.** An unresolved finding within seconds of the cancel. Nothing can be measured after it, and the same net is cleared in 5 s if it isn't canceled. An action has no answer that stops its net's retests, so the caller can't cut the wait short.

**What it did.** `run` returned after 207 s, with `unresolved(limit_reached)` and 39,762 retests that gave no reading. Meanwhile the runtime logged "A task keeps trying to wait, long after it was canceled or timed out".

It's as slow with no cancel, when the driver answers at once that it can't measure:

| Same net and limit | Time |
|-|-|
| Every move answers `:device_error` | 214 s |
| 19,999-20,000 failed too, and pad 20,000 is `:blocked` | 184 s |

README.md says that choosing a pair "takes time in proportion to the net's size", but it also grows with the retests so far. Take pads 1 to 4, where 1-2 and 3-4 passed and 2-3 failed, and an action that answers `:no_reading` at once. Traced, it takes 0.7 s with a limit of 10,000, and 13 s with 40,000. As an ordinary net, 40,000 takes 10 s.

### For the owner to decide
These keep the written rules, but could hurt a user.
1. **A broken ordinary net can be reported clean,** and ordinary is the default. With pad 2 of three cut off and only 1-2 swept, it's `clean (1-3 passed)`. So is a chain of four with pad 4 cut off and pad 1 missed once. Tracing confirms both opens. An earlier ticket accepted this.
2. **A pad that stays dirty gets a good net confirmed open.** With pad 1 of a chain of three dirty, an ordinary net is `confirmed_open (1-3 failed)`. Swept from that pad and traced, it's unresolved, but with a second look it's confirmed open.
3. **A pad out of reach holds off every second look.** Take a good traced net of four pads that asks for one, with a limit of 6. 1-2, 1-3 and 1-4 failed, and pad 4 is blocked. 2-3 passes, five retests go to pad 4, and pad 1 is never probed again. Each such retest is printed, so the blocked ground net above prints as one line of 1 MB.
4. **`no_untried_pair` can hide a limit that was too low.** A good traced net of three pads failed on every pair, and asks for a second look with a limit of 1. It's `unresolved(no_untried_pair) (1-2 passed) groups so far: 1 2 | 3`, though one more retest would clear it.
5. **A net whose pads are all cut off from each other is never confirmed open,** even traced with a second look, since only one pair joins any two groups. Three such pads end as `unresolved(no_spanning_pair) (2-3 failed) (1-2 failed) (1-3 failed) groups: 1 | 2 | 3`. README.md warns of this only for two pads, and says that a failed second look confirms that a pad is cut off.
6. **A large net swept from one dirty pad is slow to clear.** With 20,000 pads, traced with a second look, choosing its 19,999 retests takes 163 s, on top of the probing. With 5,000 pads it takes 8 s.

## 2027-01-07, second review, at 831695c
Two bugs, and both are new sides of the delay above, which is still there. The first loses findings. I found no verdict that breaks the rules, but see the first question for the owner: tracing condemns most good large nets if the probe sometimes misses.

### What I tried
The first review checked the rules against a model, so I looked at what a test program puts around them. All of it ran in a separate program that added the package with `stet add`, and was built with `stet build`.
- Drivers that wait, keep state, read and write the fixture's file, or answer too late. A late `:open` is no reading. One that both waits and keeps state can't be a `shared type`, as README.md suggests, but works with its state behind a second port.
- Six fixtures at once, each in its own task with its own driver, and a good fixture beside a broken one. Each got its own findings, and none was starved. A helper that queues a net under a second driver is refused by the compiler.
- A deadline on a board that's tested in `tasks.isolated`. With 100,000 ordinary nets, `run` returned every finding half a second after it.
- Actions that capture the board's data, written in the sweep and in a helper.
- Good boards of 20 to 20,000 pads, under a probe that misses at random.
- The ground net with its lists reversed and shuffled, and with pad numbers that are multiples of 2^16 to 2^44 or packed coordinates. Its verdict and number of retests stayed the same, and so did its time, near enough.
- `stet release` of the package, on a scratch copy, which passes.

### Bug 1: a deadline during a trace can lose every finding on the board
**Input.** Queue an ordinary net CLK, with pads 1 to 3, where 1-2 passed and 2-3 failed. Then trace the ground net from the bug above, with a limit of 2,000 or 39,800. Both are good, and use README.md's `probe` and a driver that takes 20 ms to move. The board is a job of its own, with a deadline:

```stet
tasks.isolated(() => with ProbeHead = (Driver {}) {
  tasks.limit_waits(1s, () => retest.run((edit queue) => {
    queue.defer(clk, pair => probe(fixture, pair))
    queue.defer(ground, pair => probe(fixture, pair), :traced)
  }))
})
```

**Right answer.** CLK is clean, since it passed before the deadline, and the ground net is unresolved. NOTES.md's rule 4 says that every queued net is reported, and rule 5 allows for a canceled program. That's what `run` returns with a limit of 1,000. With a deadline of a minute, both nets are clean in 5 s.

**What it did.** `run` never returned. After 6 s the runtime stopped the job with "a task kept trying to wait after it was canceled", and `tasks.isolated` failed with "the work panicked". CLK's finding was lost too. The first review ran in `main`, where this is only logged. `stet doc tasks` says that any other unit of work is stopped, so a server's request or a worker's job should fare the same, though I didn't try those.

### Bug 2: a small net with many real breaks takes minutes to trace, on a working tester
**Input.** A net whose plane is missing, so that its 300 pads are all cut off from each other. It was swept as a chain, and every pair failed. It's traced with README.md's `g * (g - 1)` as its limit, which is 89,700, and its action answers `:failed` at once.

**Right answer.** The finding within seconds. README.md says that choosing a pair takes time in proportion to the net's size, and about 2 ms for 20,000 pads. At that rate, this net's 44,551 retests would be chosen in under 2 s.

**What it did.** It gave the finding that the rules ask for after 279 s, which is 6 ms a pair. With a second look, 100 such pads take 3 s, and 200 take 48 s. These ran beside two other programs on four cores. Real probing would come on top, and take longer still. But every retest here gives a reading and nothing is canceled, so a cure for only those cases would leave this one.

### For the owner to decide
These keep the written rules, but could hurt a user.
1. **One missed probe in a trace condemns a good net, so tracing scraps most good large nets.** Trace the good ground net, with a second look. If only its first retest, 1-102, misses and the other 198 pass, it's confirmed open and finished, with pads 1 to 100 cut off from the rest. The sweep's false open counts as the other failure, and groups that are shown apart are never measured again. Each retest is another chance of that. README.md recommends tracing when several pairs failed, and warns of this harm only for a pad that stays dirty. Here are good nets, swept as chains, where each measurement misses one time in 100, as it did in the ground net's sweep. All asked for a second look.

   | Pads | Queued nets confirmed open, if ordinary | If traced |
   |-|-|-|
   | 20 | 45 of 3,579 | 36 of 3,453 |
   | 200 | 15 of 1,739 | 49 of 1,758 |
   | 2,000 | 18 of 1,000 | 192 of 1,000 |
   | 20,000 | 1 of 100 | 87 of 100 |

2. **An ordinary net can be confirmed open though the sweep's passes link all of its pads.** With 1-2, 2-3 and 3-4 passed and 1-3 failed, one more miss gives `confirmed_open (2-4 failed)`. Traced, it's clean with no retest.
3. **An action that's queued from a helper keeps its own copy of what it captures.** Take a helper like the demo's `sweep_net`, whose action looks its pads up in a table of 30,000 positions. With 1,000 suspect nets the program takes 462 MB, and with 10,000, as when a board sits crooked in the fixture, 4.6 GB. It takes 13 MB if the helper begins with `from board`, naming that parameter, or if the action is written in the sweep itself. This is how `later fn` works, but neither README.md nor the build warns of it.
