import /test/samples { retested, swept }

test "failures in the sweep settle nothing" {
  expect judge(swept(4, [Pair(1, 2)]), []) is none
  expect judge(swept(4, [Pair(1, 2), Pair(2, 3)]), []) is none
}

test "a retest that fails on a different pair confirms the open" {
  expect judge(swept(4, [Pair(1, 2)]), [retested(1, 3, :failed)]) == :confirmed_open
  expect judge(swept(4, [Pair(1, 2), Pair(2, 3)]), [retested(1, 3, :failed)]) == :confirmed_open
}

test "the same pair doesn't confirm it, whichever way round" {
  expect judge(swept(4, [Pair(1, 2), Pair(2, 1)]), []) is none
  expect judge(swept(4, [Pair(1, 2)]), [retested(2, 1, :failed)]) is none
}

test "a retest with no reading isn't a failure or a pass" {
  expect judge(swept(4, [Pair(1, 2)]), [retested(1, 3, :no_reading)]) is none
}

test "a pass outweighs any number of failures" {
  retests = [retested(1, 3, :failed), retested(1, 4, :passed), retested(2, 4, :failed)]
  expect judge(swept(4, [Pair(1, 2), Pair(2, 3)]), retests) == :clean
}
