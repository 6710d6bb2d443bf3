// A confirmed open scraps the board, so the sweep's word alone mustn't be enough for one.
import retest { Pair, ProbeHead, Suspect }
import ./bench { retest_one }

with retest

fn four_pads(take failed: List<Pair>, take passed: List<Pair>, limit: Size) -> Suspect {
  Suspect { net: "CLK", pads: [1, 2, 3, 4], failed, passed, limit }
}

test "two misses in a sweep of every pair leave a net unresolved" {
  passed = [Pair(1, 3), Pair(1, 4), Pair(2, 3), Pair(2, 4)].list()
  suspect = four_pads([Pair(1, 2), Pair(3, 4)], passed, 3)
  expect "{retest_one(suspect)}" == "CLK: unresolved(no_untried_pair)"
  expect ProbeHead.move never called
}

test "two misses and a broken tester leave a net unresolved" {
  suspect = four_pads([Pair(1, 2), Pair(3, 4)], [Pair(2, 3)], 2)
  for _ in 0..2 { ProbeHead.measure.answer_next(:device_error) }
  finding = retest_one(suspect)
  expect finding.verdict == :unresolved(:limit_reached)
  expect finding.retests.map(retest => retest.reading) == [:no_reading, :no_reading]
}

test "two misses and a limit of 0 leave a net unresolved" {
  suspect = four_pads([Pair(1, 2), Pair(3, 4)], [Pair(2, 3)], 0)
  expect "{retest_one(suspect)}" == "CLK: unresolved(limit_reached)"
  expect ProbeHead.move never called
}

test "two misses are cleared by one retest on a working tester" {
  finding = retest_one(four_pads([Pair(1, 2), Pair(3, 4)], [Pair(2, 3)], 3))
  expect finding.verdict == :clean and finding.retests.size == 1
}

test "a sweep from one dirty pad leaves a net unresolved, whatever its limit" {
  suspect = four_pads([Pair(1, 2), Pair(1, 3), Pair(1, 4)], [], each(0, 3))
  expect "{retest_one(suspect)}" == "CLK: unresolved(no_spanning_pair)"
  expect ProbeHead.move never called
}
