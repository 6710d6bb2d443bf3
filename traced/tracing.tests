import /test/samples { chain, swept }

fn without_pad_4(pair: Pair) -> Reading {
  if pair.high == 4 { :failed } else { :passed }
}

test "a trace goes on after a pass, and reports its groups" {
  expect settle(chain(4, [1, 3]), without_pad_4) == Finding {
    net: "N",
    verdict: :confirmed_open,
    retests: [
      Retest { pair: Pair(1, 3), reading: :passed },
      Retest { pair: Pair(1, 4), reading: :failed },
      Retest { pair: Pair(2, 4), reading: :failed },
    ],
    trace: Trace { groups: [[1, 2, 3], [4]], is_finished: true },
  }
}

test "a pass counts toward the limit, and doesn't clear a net that has a pad left over" {
  expect "{settle(chain(4, [1, 3], limit: 1), _ => :passed)}"
    == "N: unresolved(limit_reached) (1-3 passed) groups so far: 1 2 3 | 4"
}

test "a trace that needs its last allowed retest is finished" {
  expect "{settle(chain(4, [1, 3], limit: 3), without_pad_4)}"
    == "N: confirmed_open (1-3 passed) (1-4 failed) (2-4 failed) groups: 1 2 3 | 4"
}

test "a clean net doesn't print its group" {
  expect "{settle(chain(4, [1, 3], limit: 2), _ => :passed)}"
    == "N: clean (1-3 passed) (1-4 passed)"
}

test "retests with no reading stop at the limit, and settle nothing" {
  limit = each(0, 1, 2, 7)
  var runs = 0
  finding = settle(chain(4, [1, 3], limit), _ => {
    runs += 1
    :no_reading
  })

  expect runs == limit and finding.verdict == :unresolved(:limit_reached)
  expect finding.trace == Trace { groups: [[1], [2, 3], [4]], is_finished: false }
}

test "failed retests between different groups confirm an open only once the trace is finished" {
  suspect = swept(3, [Pair(1, 2)])
  expect "{settle(suspect, _ => :failed)}"
    == "N: confirmed_open (1-3 failed) (2-3 failed) groups: 1 | 2 | 3"
  expect "{settle(Suspect { ..suspect, limit: 2 }, _ => :failed, second_look: true)}"
    == "N: unresolved(limit_reached) (1-3 failed) (2-3 failed) groups so far: 1 | 2 | 3"
}

test "a sweep of every pair doesn't confirm an open, however many failed" {
  suspect = swept(3, [Pair(1, 3), Pair(2, 3)], [Pair(1, 2)], limit: each(0, 9))
  expect "{settle(suspect, _ => :failed)}" == "N: unresolved(no_untried_pair) groups: 1 2 | 3"
}

test "a net's only pair failing again leaves it unresolved, but two failed second looks don't" {
  two = chain(2, [1])
  expect "{settle(two, _ => :failed, second_look: true)}"
    == "N: unresolved(no_untried_pair) (1-2 failed) groups: 1 | 2"

  three = swept(3, [Pair(1, 3), Pair(2, 3)], [Pair(1, 2)])
  expect "{settle(three, _ => :failed, second_look: true)}"
    == "N: confirmed_open (1-3 failed) (2-3 failed) groups: 1 2 | 3"
}

test "a trace isn't finished while a second look is left" {
  suspect = chain(2, [1], limit: 0)
  expect "{settle(suspect, _ => :passed, second_look: true)}"
    == "N: unresolved(no_untried_pair) groups so far: 1 | 2"
}
