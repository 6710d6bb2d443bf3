// Records what the sweep and the actions do, in order.
port Diary {
  note(event: Str)
}

fn events() -> List<Text> { Diary.note.calls.map(call => call.args.event) }

fn noting(net: Str, pair: Pair, reading: Reading) -> Reading {
  Diary.note("{net} {pair}")
  reading
}

// Each net gets its own pads, from `first` on, to show that an action is only given its own pairs.
fn three_pads(net: Str, first: Pad, limit: Size = 2) -> Suspect {
  Suspect {
    net,
    pads: [first, first + 1, first + 2],
    failed: [Pair(first + 1, first + 2)],
    passed: [Pair(first, first + 1)],
    limit,
  }
}

test "each net's own action runs after the sweep, in the order that they were queued" {
  findings = run((edit queue) => {
    queue.defer(three_pads("RST", 10), pair => noting("RST", pair, :failed))
    queue.defer(three_pads("CLK", 20), pair => noting("CLK", pair, :passed))
    queue.defer(three_pads("SDA", 30), pair => noting("SDA", pair, :no_reading))
    Diary.note("swept")
  })

  expect events() == ["swept", "RST 10-12", "CLK 20-22", "SDA 30-32", "SDA 30-32"]
  expect findings.map(finding => "{finding.net} {finding.verdict}")
    == ["RST confirmed_open", "CLK clean", "SDA unresolved(limit_reached)"]
}

test "traced and ordinary nets share the queue's order, and each keeps its own rules" {
  findings = run((edit queue) => {
    queue.defer(three_pads("RST", 10), pair => noting("RST", pair, :failed), :traced)
    queue.defer(three_pads("CLK", 20), pair => noting("CLK", pair, :failed))
    queue.defer(three_pads("SDA", 30), pair => noting("SDA", pair, :passed), :traced)
    Diary.note("swept")
  })

  expect events() == ["swept", "RST 10-12", "CLK 20-22", "SDA 30-32"]
  expect findings.map(finding => "{finding}") == [
    "RST: confirmed_open (10-12 failed) groups: 10 11 | 12",
    "CLK: confirmed_open (20-22 failed)",
    "SDA: clean (30-32 passed)",
  ]

  expect findings.map(finding => finding.trace is none) == [false, true, false]
}

test "only the nets that ask get a second look, through their own actions and after the sweep" {
  mode = each(Mode.all)
  tx = Suspect { net: "TX", pads: [1, 2], failed: [Pair(1, 2)], passed: [], limit: 2 }
  (rx, cts) = (Suspect { ..tx, net: "RX" }, Suspect { ..tx, net: "CTS" })
  findings = run((edit queue) => {
    queue.defer(tx, pair => noting("TX", pair, :passed), mode, second_look: true)
    queue.defer(rx, pair => noting("RX", pair, :passed), mode)
    queue.defer(cts, pair => noting("CTS", pair, :failed), mode, second_look: true)
    expect queue.defer(rx, _ => :passed, mode, second_look: true) fails Refused {
      net: "RX",
      problem: :already_queued,
    }

    Diary.note("swept")
  })

  expect events() == ["swept", "TX 1-2", "CTS 1-2"]
  expect findings.map(finding => finding.verdict)
    == [:clean, :unresolved(:no_untried_pair), :unresolved(:no_untried_pair)]
}

test "a board with no suspect net has no findings" {
  expect run((edit _) => {}).is_empty()
}

data Jammed {}

test "a sweep that fails runs no retest" {
  expect run((edit queue) => {
    queue.defer(three_pads("CLK", 1), pair => noting("CLK", pair, :passed))
    queue.defer(three_pads("RST", 10), pair => noting("RST", pair, :passed), :traced)
    fail Jammed {}
  }) fails Jammed {}

  expect Diary.note never called
}

test "queuing a net again doesn't raise its limit or change its action" {
  (first, second) = (each(Mode.all), each(Mode.all))
  findings = run((edit queue) => {
    queue.defer(three_pads("CLK", 1, limit: 1), pair => noting("first", pair, :no_reading), first)
    expect queue.defer(
      three_pads("CLK", 1, limit: 9),
      pair => noting("second", pair, :passed),
      second,
    ) fails Refused { net: "CLK", problem: :already_queued }
  })

  expect findings.size == 1 and events() == ["first 1-3"]
}

test "a net that's described wrongly is refused, and can be queued once it's mended" {
  good = three_pads("CLK", 1)
  (bad, problem) = each(
    (Suspect { ..good, failed: [] }, Problem.no_failed_pair),
    (Suspect { ..good, failed: [Pair(3, 9)] }, Problem.pad_not_on_net(9)),
    (Suspect { ..good, passed: [Pair(0, 1)] }, Problem.pad_not_on_net(0)),
    (Suspect { ..good, pads: [] }, Problem.pad_not_on_net(2)),
  )

  mode = each(Mode.all)
  findings = run((edit queue) => {
    expect queue.defer(bad, _ => :failed, mode) fails Refused { net: "CLK", problem }
    queue.defer(good, _ => :passed, mode)
  })

  expect findings.map(finding => finding.verdict) == [:clean]
}

expect "{Refused { net: "CLK", problem: :pad_not_on_net(9) }}"
  == "net CLK was measured at pad 9, which isn't one of its pads"

expect "{Refused { net: "CLK", problem: :already_queued }}" == "net CLK is already queued"
expect "{Refused { net: "CLK", problem: :no_failed_pair }}" == "net CLK has no failed pair"
