import /test/samples { chain, retested, swept }

fn must_not_run(_pair: Pair) -> Reading { panic("this net has no retest") }

test "a pass clears the net at once" {
  expect settle(chain(4, [3], limit: 3), _ => :passed) == Finding {
    net: "N",
    verdict: :clean,
    retests: [Retest { pair: Pair(1, 4), reading: :passed }],
  }
}

test "a failure confirms the open at once" {
  finding = settle(chain(4, [3], limit: 3), _ => :failed)
  expect finding.verdict == :confirmed_open and finding.retests.size == 1
}

test "a retest with no reading is followed by another" {
  finding =
    settle(chain(4, [3], limit: 2), pair => if pair == Pair(1, 4) { :no_reading } else { :passed })
  expect finding.verdict == :clean
  expect finding.retests.map(retest => retest.pair) == [Pair(1, 4), Pair(2, 4)]
}

test "retests stop at the limit" {
  limit = each(0, 1, 2, 5)
  var runs = 0
  finding = settle(chain(4, [3], limit), _ => {
    runs += 1
    :no_reading
  })

  expect runs == limit and finding.verdict == :unresolved(:limit_reached)
}

test "a net of two pads is unresolved, whatever its limit" {
  suspect = swept(2, [Pair(2, 1)], limit: each(0, 3))
  expect settle(suspect, must_not_run).verdict == :unresolved(:no_untried_pair)
}

test "two failures in the sweep are settled only by a retest's reading" {
  suspect = chain(4, [1, 2], limit: 2)
  expect settle(suspect, _ => :passed).verdict == :clean
  expect settle(suspect, _ => :failed).verdict == :confirmed_open
  expect settle(suspect, _ => :no_reading).verdict == :unresolved(:limit_reached)
  expect settle(Suspect { ..suspect, limit: 0 }, must_not_run).verdict
    == :unresolved(:limit_reached)
}

test "a pad that failed against every other isn't cleared by a pair that leaves it out" {
  suspect = swept(4, [Pair(1, 2), Pair(1, 3), Pair(1, 4)], limit: 3)
  expect settle(suspect, must_not_run).verdict == :unresolved(:no_spanning_pair)
}

test "a net is retested however many of its pairs failed, if a pair spans one" {
  count = each(2, 3, 4, 300)
  suspect = Suspect {
    net: "GND",
    pads: List.filled_by(count + 2, i => i),
    failed: List.filled_by(count, i => Pair(i, i + 1)),
    passed: [Pair(count, count + 1)],
    limit: 1,
  }

  expect "{settle(suspect, _ => :passed)}" == "GND: clean ({count - 1}-{count + 1} passed)"
}

test "a second look that passes clears the net, even as its last allowed retest" {
  finding = settle(chain(2, [1], limit: each(1, 3)), _ => :passed, second_look: true)
  expect "{finding}" == "N: clean (1-2 passed)"
}

test "a second look that fails doesn't confirm the open, and isn't repeated" {
  finding = settle(chain(2, [1], limit: 3), _ => :failed, second_look: true)
  expect "{finding}" == "N: unresolved(no_untried_pair) (1-2 failed)"
}

test "second looks with no reading stop at the limit, and the net still has no untried pair" {
  limit = each(0, 1, 3)
  finding = settle(chain(2, [1], limit), _ => :no_reading, second_look: true)
  expect finding.retests.size == limit and finding.verdict == :unresolved(:no_untried_pair)
}

test "failures in the sweep settle nothing" {
  expect judge(swept(4, [Pair(1, 2)]), []) is none
  expect judge(swept(4, [Pair(1, 2), Pair(2, 3)]), []) is none
}

test "a retest that fails on a different pair confirms the open" {
  expect judge(swept(4, [Pair(1, 2)]), [retested(1, 3, :failed)]) == :confirmed_open
  expect judge(swept(4, [Pair(1, 2), Pair(2, 3)]), [retested(1, 3, :failed)]) == :confirmed_open
}

test "the same pair doesn't confirm it, whichever way round" {
  expect judge(swept(4, [Pair(1, 2), Pair(2, 1)]), []) is none
  expect judge(swept(4, [Pair(1, 2)]), [retested(2, 1, :failed)]) is none
}

test "a retest with no reading isn't a failure or a pass" {
  expect judge(swept(4, [Pair(1, 2)]), [retested(1, 3, :no_reading)]) is none
}

test "a pass outweighs any number of failures" {
  retests = [retested(1, 3, :failed), retested(1, 4, :passed), retested(2, 4, :failed)]
  expect judge(swept(4, [Pair(1, 2), Pair(2, 3)]), retests) == :clean
}
