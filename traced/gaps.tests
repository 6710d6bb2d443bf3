import ../readings { pairs_with }
import /test/samples { retested }

// The gaps of a net of four pads, whose groups are each led by their lowest pad.
fn gaps_after(failed: [Pair], passed: [Pair], retests: [Retest]) -> Gaps {
  groups = Groups([1, 2, 3, 4], passed + pairs_with(retests, :passed))
  find_gaps(failed, retests, groups.leader_of)
}

fn shown_apart(gaps: Gaps) -> List<Pair> {
  gaps.keys().filter(leaders => gaps[leaders].is_shown_apart())
}

test "failures in the sweep don't show two groups apart by themselves" {
  gaps = gaps_after([Pair(1, 3), Pair(2, 3)], [Pair(1, 2)], [retested(3, 4, :failed)])
  expect gaps.keys() == [Pair(1, 3), Pair(3, 4)] and shown_apart(gaps).is_empty()
}

test "a failed retest shows two groups apart if another pair between them has failed" {
  gaps = gaps_after([Pair(1, 3)], [Pair(1, 2)], [retested(2, 3, :failed)])
  expect shown_apart(gaps) == [Pair(1, 3)]
}

test "the same pair failing twice doesn't show two groups apart" {
  expect shown_apart(gaps_after([Pair(1, 3)], [Pair(1, 2)], [retested(3, 1, :failed)])).is_empty()
}

test "failures still count after their groups grow" {
  retests = [retested(2, 3, :failed), retested(1, 3, :passed)]
  expect shown_apart(gaps_after([Pair(1, 2)], [], retests[..1])).is_empty()
  expect shown_apart(gaps_after([Pair(1, 2)], [], retests)) == [Pair(1, 2)]
}

test "a gap is worth measuring until two retests across it have failed, even before it grew" {
  retests = [retested(2, 3, :failed), retested(2, 4, :failed), retested(3, 4, :passed)]
  failed = [Pair(1, 3), Pair(1, 4)].list()
  expect gaps_after(failed, [Pair(1, 2)], retests[..2]).all((_, gap) => gap.is_worth_measuring())
  expect not gaps_after(failed, [Pair(1, 2)], retests)[Pair(1, 3)].is_worth_measuring()
}
