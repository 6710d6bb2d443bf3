// A confirmed open scraps the board, so the sweep's word alone mustn't be enough for one.
import retest { Pair, ProbeHead, Suspect }
import /test/bench { after_cancel, probed }
import /test/samples { swept }

with retest

test "two misses in a sweep of every pair leave a net unresolved" {
  passed = [Pair(1, 3), Pair(1, 4), Pair(2, 3), Pair(2, 4)].list()
  suspect = swept(4, [Pair(1, 2), Pair(3, 4)], passed, limit: 3)
  expect "{probed(suspect, :ordinary)}" == "N: unresolved(no_untried_pair)"
  expect ProbeHead.move never called
}

test "two misses and a broken tester leave a net unresolved" {
  suspect = swept(4, [Pair(1, 2), Pair(3, 4)], [Pair(2, 3)], limit: 2)
  for _ in 0..2 { ProbeHead.measure.answer_next(:device_error) }
  finding = probed(suspect, :ordinary)
  expect finding.verdict == :unresolved(:limit_reached)
  expect finding.retests.map(retest => retest.reading) == [:no_reading, :no_reading]
}

test "two misses and a canceled program leave a net unresolved" {
  suspect = swept(4, [Pair(1, 2), Pair(3, 4)], [Pair(2, 3)], limit: 3)
  finding = after_cancel(() => probed(suspect, :ordinary))

  expect finding.verdict == :unresolved(:limit_reached)
}

test "two misses and a limit of 0 leave a net unresolved" {
  suspect = swept(4, [Pair(1, 2), Pair(3, 4)], [Pair(2, 3)], limit: 0)
  expect "{probed(suspect, :ordinary)}" == "N: unresolved(limit_reached)"
  expect ProbeHead.move never called
}

test "two misses are cleared by one retest on a working tester" {
  finding = probed(swept(4, [Pair(1, 2), Pair(3, 4)], [Pair(2, 3)], limit: 3), :ordinary)
  expect finding.verdict == :clean and finding.retests.size == 1
}

test "a sweep from one dirty pad leaves a net unresolved, whatever its limit" {
  suspect = swept(4, [Pair(1, 2), Pair(1, 3), Pair(1, 4)], [], limit: each(0, 3))
  expect "{probed(suspect, :ordinary)}" == "N: unresolved(no_spanning_pair)"
  expect ProbeHead.move never called
}

test "a dirty pad in the middle of three leaves a net unresolved, though a pair is untried" {
  failed = [Pair(1, 2), Pair(2, 3)].list()
  suspect = swept(3, failed, limit: 3)
  expect "{probed(suspect, :ordinary)}" == "N: unresolved(no_spanning_pair)"
  expect ProbeHead.move never called
}

test "untried pairs that span only a disproved failure leave a net unresolved" {
  suspect = Suspect {
    net: "N",
    pads: [1, 2, 3, 4, 5],
    failed: [Pair(1, 2), Pair(1, 3), Pair(1, 4), Pair(1, 5), Pair(2, 4)],
    passed: [Pair(2, 3), Pair(3, 4), Pair(4, 5)],
    limit: 3,
  }

  expect "{probed(suspect, :ordinary)}" == "N: unresolved(no_spanning_pair)"
  expect ProbeHead.move never called
}

test "a net's only failure is retested though nothing spans it, if its limit allows" {
  failed = each([Pair(1, 2)].list(), [Pair(1, 2), Pair(2, 1)].list())
  suspect = swept(3, failed, limit: 3)
  expect "{probed(suspect, :ordinary)}" == "N: clean (1-3 passed)"
  expect "{probed(Suspect { ..suspect, limit: 0 }, :ordinary)}" == "N: unresolved(limit_reached)"
}
