import retest { Pair, ProbeHead, Suspect }
import /test/bench { after_cancel, probe, probed, sweep }

with retest

fn sweep_chain() -> Suspect {
  sweep([1, 2, 3, 4], [Pair(1, 2), Pair(2, 3), Pair(3, 4)], 2) else panic("the sweep found no open")
}

test "a false open on any pad is cleared" {
  ProbeHead.spoil(each(1..=4))
  expect probed(sweep_chain(), :ordinary).verdict == :clean
}

test "a dirty pad that spoiled both of its links is cleared" {
  ProbeHead.spoil(2, times: 2)
  suspect = sweep_chain()
  expect suspect.failed.size == 2 and probed(suspect, :ordinary).verdict == :clean
}

test "a pad that stays dirty can't be told from one that's cut off" {
  ProbeHead.spoil(4, times: 100)
  expect probed(sweep_chain(), :ordinary).verdict == :confirmed_open
}

test "a real open is confirmed on a different pair" {
  ProbeHead.cut([3, 4])
  expect probed(sweep_chain(), :ordinary).verdict == :confirmed_open
  expect ProbeHead.measured == [Pair(1, 2), Pair(2, 3), Pair(3, 4), Pair(1, 4)]
}

test "a real open that failed twice in the sweep is confirmed by one retest" {
  ProbeHead.cut([3, 4])
  pairs = [Pair(1, 2), Pair(1, 3), Pair(1, 4)]
  suspect = sweep([1, 2, 3, 4], pairs, 3) else panic("the sweep found no open")
  expect suspect.failed == [Pair(1, 3), Pair(1, 4)]
  expect "{probed(suspect, :ordinary)}" == "N: confirmed_open (2-3 failed)"
}

test "a real open that failed three times in the sweep still waits for a retest's reading" {
  ProbeHead.cut([3, 4, 5])
  ProbeHead.block(5)
  suspect = Suspect {
    net: "N",
    pads: [1, 2, 3, 4, 5],
    failed: [Pair(1, 2), Pair(2, 3), Pair(4, 5)],
    passed: [Pair(3, 4)],
    limit: 3,
  }

  expect "{probed(suspect, :ordinary)}" == "N: confirmed_open (3-5 no_reading) (2-4 failed)"
  expect "{probed(Suspect { ..suspect, limit: 1 }, :ordinary)}"
    == "N: unresolved(limit_reached) (3-5 no_reading)"
}

test "a false open that the sweep has disproved doesn't get a real one cleared" {
  ProbeHead.cut([5])
  ProbeHead.spoil(1)
  pairs = [Pair(1, 3), Pair(1, 2), Pair(2, 3), Pair(3, 4), Pair(4, 5)]
  suspect = sweep([1, 2, 3, 4, 5], pairs, 3) else panic("the sweep found no open")
  expect suspect.failed == [Pair(1, 3), Pair(4, 5)]
  expect "{probed(suspect, :ordinary)}" == "N: confirmed_open (2-5 failed)"
}

test "a pad that failed against every other isn't cleared by a false open elsewhere" {
  ProbeHead.cut([4])
  ProbeHead.spoil(1)

  // The sweep measures 1-2 again, and it passes.
  pairs = [Pair(1, 2), Pair(1, 2), Pair(2, 3), Pair(1, 4), Pair(2, 4), Pair(3, 4)]
  suspect = sweep([1, 2, 3, 4], pairs, 3) else panic("the sweep found no open")
  expect "{probed(suspect, :ordinary)}" == "N: unresolved(no_spanning_pair)"
}

test "the retests go round a pad that the head can't reach" {
  ProbeHead.cut([3, 4])
  suspect = sweep_chain()
  ProbeHead.block(1)
  finding = probed(suspect, :ordinary)
  expect finding.verdict == :confirmed_open
  expect finding.retests.map(retest => retest.reading) == [:no_reading, :failed]
}

test "a pad out of reach doesn't condemn a good net that has another pair to try" {
  ProbeHead.spoil(3, times: 2)
  pairs = [Pair(1, 2), Pair(2, 3), Pair(3, 4), Pair(4, 5)]
  suspect = sweep([1, 2, 3, 4, 5], pairs, 3) else panic("the sweep found no open")
  ProbeHead.block(1)
  expect "{probed(suspect, :ordinary)}" == "N: clean (1-3 no_reading) (3-5 passed)"
}

test "a fault in the tester neither condemns a net nor clears it" {
  ProbeHead.spoil(4)
  suspect = Suspect { ..sweep_chain(), limit: 1 }
  ProbeHead.measure.answer_next(
    each(
      :not_placed,
      :device_error,
      :timed_out,
      :canceled,
      :malformed,
      :cut_short(:open),
      :cut_short(:connected),
    )
  )

  expect probed(suspect, :ordinary).verdict == :unresolved(:limit_reached)
}

test "a program that's canceled after its sweep neither condemns a net nor clears it" {
  ProbeHead.spoil(4, times: each(1, 100))
  suspect = sweep_chain()
  finding = after_cancel(() => probed(suspect, :ordinary))

  expect finding.verdict == :unresolved(:limit_reached)
}

test "the fake measures nothing after a blocked move" {
  ProbeHead.block(3)
  expect probe(Pair(1, 2)) == :passed and probe(Pair(1, 3)) == :no_reading
  expect ProbeHead.measure("fixture0") == :not_placed
}
