import /test/samples { retested, swept }

fn next_after(suspect: Suspect, retests: [Retest], second_look: Bool = false) -> Pair? {
  var survey = Survey(suspect)
  for count in 1..=retests.size { survey.update(suspect, retests[..count]) }
  survey.next_pair(suspect, proof_only(retests), second_look)
}

test "a pair across a failure comes before one whose pads have failed less" {
  expect next_after(swept(5, [Pair(2, 3)], [Pair(1, 2)]), []) == Pair(1, 3)
}

test "a pad that has gone unread is avoided, even if that means leaving the failure" {
  suspect = swept(5, [Pair(2, 3)], [Pair(1, 2)])
  expect next_after(suspect, [retested(1, 3, :no_reading)]) == Pair(4, 5)
}

test "a pair that gave no reading may be chosen again" {
  suspect = swept(3, [Pair(2, 3)], [Pair(1, 2)])
  expect next_after(suspect, [retested(1, 3, :no_reading)]) == Pair(1, 3)
}

test "a retest's failure counts against its pads" {
  suspect = swept(5, [Pair(1, 2)], [Pair(2, 3), Pair(3, 4)])
  expect next_after(suspect, []) == Pair(1, 3)
  expect next_after(suspect, [retested(1, 3, :failed), retested(1, 4, :failed)]) == Pair(2, 5)
}

test "two groups are measured until two retests between them have failed" {
  suspect = swept(4, [Pair(3, 4)], [Pair(1, 2), Pair(2, 3)])
  expect next_after(suspect, [retested(1, 4, :failed)]) == Pair(2, 4)
  expect next_after(suspect, [retested(1, 4, :failed), retested(2, 4, :failed)]) is none
}

test "a pair that has failed isn't measured again" {
  suspect = swept(3, [Pair(1, 2)])
  expect next_after(suspect, [retested(1, 3, :failed)]) == Pair(2, 3)
  expect next_after(suspect, [retested(1, 3, :failed), retested(2, 3, :failed)]) is none
}

test "a pair inside a group isn't measured, even to span a failure" {
  expect next_after(swept(4, [Pair(1, 3)], [Pair(1, 2), Pair(2, 3), Pair(3, 4)]), []) is none
}

fn next_look(suspect: Suspect, retests: [Retest]) -> Pair? {
  next_after(suspect, retests, second_look: true)
}

test "a second look waits until no other pair is worth measuring, even one that goes unread" {
  suspect = swept(3, [Pair(1, 2), Pair(2, 3)])
  expect next_look(suspect, []) == Pair(1, 3)
  expect next_look(suspect, [retested(1, 3, :no_reading)]) == Pair(1, 3)
  expect next_look(suspect, [retested(1, 3, :failed)]) == Pair(1, 2)
}

test "a second look is repeated only if it gave no reading" {
  suspect = swept(2, [Pair(1, 2)])
  expect next_look(suspect, [retested(1, 2, :no_reading)]) == Pair(1, 2)
  expect next_look(suspect, [retested(1, 2, each(:passed, :failed))]) is none
}

test "a pair that failed only in a retest gets no second look" {
  retests = [retested(1, 3, :failed), retested(2, 3, :failed), retested(1, 2, :failed)]
  expect next_look(swept(3, [Pair(1, 2)]), retests) is none
}

test "there's no second look inside a group, or once two retests between its groups have failed" {
  expect next_look(swept(3, [Pair(1, 3)], [Pair(1, 2), Pair(2, 3)]), []) is none

  suspect = swept(4, [Pair(1, 4), Pair(2, 4), Pair(3, 4)], [Pair(1, 2), Pair(2, 3)])
  expect next_look(suspect, [retested(1, 4, :failed)]) == Pair(2, 4)
  expect next_look(suspect, [retested(1, 4, :failed), retested(2, 4, :failed)]) is none
}

test "a second look avoids pads that have gone unread, and then those that have failed most" {
  failed = [Pair(1, 2), Pair(1, 3), Pair(1, 4), Pair(2, 3)].list()
  suspect = swept(4, failed, [Pair(2, 4), Pair(3, 4)])
  expect next_look(suspect, []) == Pair(1, 4)
  expect next_look(suspect, [retested(1, 4, :no_reading)]) == Pair(1, 2)
}
