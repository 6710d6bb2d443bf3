// Records what the sweep and the actions do, in order.
port Diary {
  note(event: Str)
}

fn events() -> List<Text> { Diary.note.calls.map(call => call.args.event) }

fn noting(net: Str, pair: Pair, reading: Reading) -> Reading {
  Diary.note("{net} {pair}")
  reading
}

// A chain of three pads, from `first` on, whose last link failed.
fn chain(net: Str, first: Pad, limit: Size = 2) -> Suspect {
  Suspect {
    net,
    pads: [first, first + 1, first + 2],
    failed: [Pair(first + 1, first + 2)],
    passed: [Pair(first, first + 1)],
    limit,
  }
}

test "each net's own action runs after the sweep, in the order that they were queued" {
  findings = run((edit queue) => {
    queue.defer(chain("RST", 10), pair => noting("RST", pair, :failed))
    queue.defer(chain("CLK", 20), pair => noting("CLK", pair, :passed))
    queue.defer(chain("SDA", 30), pair => noting("SDA", pair, :no_reading))
    Diary.note("swept")
  })

  expect events() == ["swept", "RST 10-12", "CLK 20-22", "SDA 30-32", "SDA 30-32"]
  expect findings.map(finding => "{finding.net} {finding.verdict}")
    == ["RST confirmed_open", "CLK clean", "SDA unresolved(limit_reached)"]
}

test "a board with no suspect net has no findings" {
  expect run((edit _) => {}).is_empty()
}

data Jammed {}

test "a sweep that fails runs no retest" {
  expect run((edit queue) => {
    queue.defer(chain("CLK", 1), pair => noting("CLK", pair, :passed))
    fail Jammed {}
  }) fails Jammed {}

  expect Diary.note never called
}

test "queuing a net again doesn't raise its limit or change its action" {
  findings = run((edit queue) => {
    queue.defer(chain("CLK", 1, limit: 1), pair => noting("first", pair, :no_reading))
    expect queue.defer(
      chain("CLK", 1, limit: 9),
      pair => noting("second", pair, :passed),
    ) fails Refused { net: "CLK", problem: :already_queued }
  })

  expect findings.size == 1 and events() == ["first 1-3"]
}

test "a net that's described wrongly is refused, and can be queued once it's mended" {
  good = chain("CLK", 1)
  (bad, problem) = each(
    (Suspect { ..good, failed: [] }, Problem.no_failed_pair),
    (Suspect { ..good, failed: [Pair(3, 9)] }, Problem.pad_not_on_net(9)),
    (Suspect { ..good, passed: [Pair(0, 1)] }, Problem.pad_not_on_net(0)),
    (Suspect { ..good, pads: [] }, Problem.pad_not_on_net(2)),
  )

  findings = run((edit queue) => {
    expect queue.defer(bad, _ => :failed) fails Refused { net: "CLK", problem }
    queue.defer(good, _ => :passed)
  })

  expect findings.map(finding => finding.verdict) == [:clean]
}

expect "{Refused { net: "CLK", problem: :pad_not_on_net(9) }}"
  == "net CLK was measured at pad 9, which isn't one of its pads"

expect "{Refused { net: "CLK", problem: :already_queued }}" == "net CLK is already queued"
expect "{Refused { net: "CLK", problem: :no_failed_pair }}" == "net CLK has no failed pair"
