import /test/samples { retested, swept }
import ./listings { list_groups }

fn standing_after(take failed: List<Pair>, take passed: List<Pair>, retests: [Retest]) -> Standing {
  suspect = swept(4, failed, passed)
  var standing = Standing(suspect)
  for count in 1..=retests.size { standing.update(suspect, retests[..count]) }
  standing
}

test "passes from the sweep and from retests both link pads, and no other reading does" {
  retests = [retested(1, 3, :passed), retested(1, 4, each(:failed, :no_reading))]
  expect list_groups(standing_after([Pair(1, 2)], [Pair(2, 3)], retests).groups) == [[1, 2, 3], [4]]
}

test "a pair that both passed and failed in the sweep links its pads" {
  standing = standing_after([Pair(1, 2)], [Pair(1, 2)], [])
  expect list_groups(standing.groups) == [[1, 2], [3], [4]] and standing.gaps.is_empty()
}
