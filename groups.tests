import ./verdicts { Reading }

fn groups_after(take failed: List<Pair>, take passed: List<Pair>, retests: [Retest]) -> Groups {
  suspect = Suspect { net: "CLK", pads: [1, 2, 3, 4], failed, passed, limit: 9 }
  Groups(suspect, retests, suspect.pads)
}

fn retest(a: Int, b: Int, reading: Reading) -> Retest { Retest { pair: Pair(a, b), reading } }

fn Groups.apart(self) -> List<Pair> {
  @gaps.keys().filter(leaders => @gaps[leaders].is_shown_apart())
}

test "passes from the sweep and from retests both link pads, and no other reading does" {
  retests = [retest(1, 3, :passed), retest(1, 4, each(:failed, :no_reading))]
  expect groups_after([Pair(1, 2)], [Pair(2, 3)], retests).in_order() == [[1, 2, 3], [4]]
}

test "a pair that both passed and failed in the sweep links its pads" {
  groups = groups_after([Pair(1, 2)], [Pair(1, 2)], [])
  expect groups.in_order() == [[1, 2], [3], [4]] and groups.gaps.is_empty()
}

test "groups are listed in rising order, whichever pads lead them" {
  suspect = Suspect {
    net: "CLK",
    pads: [9, 5, -1, 7],
    failed: [Pair(5, 7)],
    passed: [Pair(9, 5), Pair(7, -1)],
    limit: 9,
  }

  groups = Groups(suspect, [], suspect.pads)
  expect groups.in_order() == [[-1, 7], [5, 9]] and groups.gaps.keys() == [Pair(9, -1)]
}

test "failures in the sweep don't show two groups apart by themselves" {
  groups = groups_after([Pair(1, 3), Pair(2, 3)], [Pair(1, 2)], [retest(3, 4, :failed)])
  expect groups.gaps.keys() == [Pair(1, 3), Pair(3, 4)] and groups.apart().is_empty()
}

test "a failed retest shows two groups apart if another pair between them has failed" {
  groups = groups_after([Pair(1, 3)], [Pair(1, 2)], [retest(2, 3, :failed)])
  expect groups.apart() == [Pair(1, 3)]
}

test "the same pair failing twice doesn't show two groups apart" {
  expect groups_after([Pair(1, 3)], [Pair(1, 2)], [retest(3, 1, :failed)]).apart().is_empty()
}

test "failures still count after their groups grow" {
  retests = [retest(2, 3, :failed), retest(1, 3, :passed)]
  expect groups_after([Pair(1, 2)], [], retests[..1]).apart().is_empty()
  expect groups_after([Pair(1, 2)], [], retests).apart() == [Pair(1, 2)]
}

test "a gap is worth measuring until two retests across it have failed, even before it grew" {
  retests = [retest(2, 3, :failed), retest(2, 4, :failed), retest(3, 4, :passed)]
  failed = [Pair(1, 3), Pair(1, 4)].list()
  expect groups_after(failed, [Pair(1, 2)], retests[..2]).gaps
    .all((_, gap) => gap.is_worth_measuring())
  expect not groups_after(failed, [Pair(1, 2)], retests).gaps[Pair(1, 3)].is_worth_measuring()
}
