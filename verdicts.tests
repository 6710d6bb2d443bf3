fn failing(take failed: List<Pair>) -> Suspect {
  Suspect { net: "CLK", pads: [1, 2, 3, 4], failed, passed: [], limit: 3 }
}

fn retest(a: Int, b: Int, reading: Reading) -> Retest { Retest { pair: Pair(a, b), reading } }

test "failures in the sweep settle nothing" {
  expect judge(failing([Pair(1, 2)]), []) is none
  expect judge(failing([Pair(1, 2), Pair(2, 3)]), []) is none
}

test "a retest that fails on a different pair confirms the open" {
  expect judge(failing([Pair(1, 2)]), [retest(1, 3, :failed)]) == :confirmed_open
  expect judge(failing([Pair(1, 2), Pair(2, 3)]), [retest(1, 3, :failed)]) == :confirmed_open
}

test "the same pair doesn't confirm it, whichever way round" {
  expect judge(failing([Pair(1, 2), Pair(2, 1)]), []) is none
  expect judge(failing([Pair(1, 2)]), [retest(2, 1, :failed)]) is none
}

test "a retest with no reading isn't a failure or a pass" {
  expect judge(failing([Pair(1, 2)]), [retest(1, 3, :no_reading)]) is none
}

test "a pass outweighs any number of failures" {
  retests = [retest(1, 3, :failed), retest(1, 4, :passed), retest(2, 4, :failed)]
  expect judge(failing([Pair(1, 2), Pair(2, 3)]), retests) == :clean
}
