// A chain of four pads, whose first and last links failed.
fn chain(limit: Size) -> Suspect {
  Suspect {
    net: "CLK",
    pads: [1, 2, 3, 4],
    failed: [Pair(1, 2), Pair(3, 4)],
    passed: [Pair(2, 3)],
    limit,
  }
}

fn without_pad_4(pair: Pair) -> Reading {
  if pair.high == 4 { :failed } else { :passed }
}

test "a trace goes on after a pass, and reports its groups" {
  expect settle(chain(9), without_pad_4) == Finding {
    net: "CLK",
    verdict: :confirmed_open,
    retests: [
      Retest { pair: Pair(1, 3), reading: :passed },
      Retest { pair: Pair(1, 4), reading: :failed },
      Retest { pair: Pair(2, 4), reading: :failed },
    ],
    trace: Trace { groups: [[1, 2, 3], [4]], is_finished: true },
  }
}

test "a pass counts toward the limit, and doesn't clear a net that has a pad left over" {
  expect "{settle(chain(1), _ => :passed)}"
    == "CLK: unresolved(limit_reached) (1-3 passed) groups so far: 1 2 3 | 4"
}

test "a trace that needs its last allowed retest is finished" {
  expect "{settle(chain(3), without_pad_4)}"
    == "CLK: confirmed_open (1-3 passed) (1-4 failed) (2-4 failed) groups: 1 2 3 | 4"
}

test "a clean net doesn't print its group" {
  expect "{settle(chain(2), _ => :passed)}" == "CLK: clean (1-3 passed) (1-4 passed)"
}

test "retests with no reading stop at the limit, and settle nothing" {
  limit = each(0, 1, 2, 7)
  var runs = 0
  finding = settle(chain(limit), _ => {
    runs += 1
    :no_reading
  })

  expect runs == limit and finding.verdict == :unresolved(:limit_reached)
  expect finding.trace == Trace { groups: [[1], [2, 3], [4]], is_finished: false }
}

test "failed retests between different groups confirm an open only once the trace is finished" {
  suspect = Suspect { net: "CLK", pads: [1, 2, 3], failed: [Pair(1, 2)], passed: [], limit: 9 }
  expect "{settle(suspect, _ => :failed)}"
    == "CLK: confirmed_open (1-3 failed) (2-3 failed) groups: 1 | 2 | 3"
  expect "{settle(Suspect { ..suspect, limit: 2 }, _ => :failed, second_look: true)}"
    == "CLK: unresolved(limit_reached) (1-3 failed) (2-3 failed) groups so far: 1 | 2 | 3"
}

test "a sweep of every pair doesn't confirm an open, however many failed" {
  failed = [Pair(1, 3), Pair(2, 3)].list()
  suspect = Suspect { net: "CLK", pads: [1, 2, 3], failed, passed: [Pair(1, 2)], limit: each(0, 9) }
  expect "{settle(suspect, _ => :failed)}" == "CLK: unresolved(no_untried_pair) groups: 1 2 | 3"
}

test "a failed second look confirms an open only if another pair has failed between its groups" {
  two = Suspect { net: "TX", pads: [1, 2], failed: [Pair(1, 2)], passed: [], limit: 9 }
  expect "{settle(two, _ => :failed, second_look: true)}"
    == "TX: unresolved(no_untried_pair) (1-2 failed) groups: 1 | 2"

  three = Suspect { ..two, pads: [1, 2, 3], failed: [Pair(1, 3), Pair(2, 3)], passed: [Pair(1, 2)] }
  expect "{settle(three, _ => :failed, second_look: true)}"
    == "TX: confirmed_open (1-3 failed) (2-3 failed) groups: 1 2 | 3"
}

test "a trace isn't finished while a second look is left" {
  suspect = Suspect { net: "TX", pads: [1, 2], failed: [Pair(1, 2)], passed: [], limit: 0 }
  expect "{settle(suspect, _ => :passed, second_look: true)}"
    == "TX: unresolved(no_untried_pair) groups so far: 1 | 2"
}
