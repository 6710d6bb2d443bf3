// Traces nets on the fake probe head.
import retest { Pair, ProbeHead, Refused, Suspect, Trace }
import /test/bench { after_cancel, probe, probed, scripted }
import /test/samples { chain, swept }

with retest

fn both_ends_failed(limit: Size = 9) -> Suspect { chain(4, [1, 3], limit) }

test "a missed probe hides a break from an ordinary retest, but not from a trace" {
  ProbeHead.cut([4])
  expect "{probed(both_ends_failed(), :ordinary)}" == "N: clean (1-3 passed)"
  expect "{probed(both_ends_failed(), :traced)}"
    == "N: confirmed_open (1-3 passed) (1-4 failed) (2-4 failed) groups: 1 2 3 | 4"
}

test "two missed probes take two passes to clear" {
  expect "{probed(both_ends_failed(), :traced)}" == "N: clean (1-3 passed) (1-4 passed)"
}

test "a pad that the sweep never reached is traced too" {
  ProbeHead.cut([2])
  suspect = swept(3, [Pair(1, 2)])
  expect "{probed(suspect, :traced)}"
    == "N: confirmed_open (1-3 passed) (2-3 failed) groups: 1 3 | 2"
}

test "a trace goes on after an open is confirmed, as far as its limit allows" {
  ProbeHead.cut([3, 4])
  (limit, printed) = each(
    (9, "N: confirmed_open (2-3 failed) (2-4 failed) (3-4 passed) groups: 1 2 | 3 4"),
    (1, "N: confirmed_open (2-3 failed) groups so far: 1 2 | 3 | 4"),
    (0, "N: unresolved(limit_reached) groups so far: 1 2 | 3 | 4"),
  )

  expect "{probed(swept(4, [Pair(1, 3), Pair(1, 4)], [Pair(1, 2)], limit), :traced)}" == printed
}

test "a pad that failed against every other in the sweep is left unresolved, in its own group" {
  ProbeHead.cut([1])
  expect "{probed(swept(4, [Pair(1, 2), Pair(1, 3), Pair(1, 4)]), :traced)}"
    == "N: unresolved(no_spanning_pair) (2-3 passed) (2-4 passed) groups: 1 | 2 3 4"
}

test "a pad that's listed twice is reported once" {
  suspect = Suspect { net: "TX", pads: [12, 11, 12], failed: [Pair(11, 12)], passed: [], limit: 9 }
  expect "{probed(suspect, :traced)}" == "TX: unresolved(no_untried_pair) groups: 11 | 12"
}

test "two breaks give three groups" {
  ProbeHead.cut([1])
  ProbeHead.cut([4])
  expect "{probed(both_ends_failed(), :traced)}"
    == "N: confirmed_open (1-3 failed) (2-4 failed) (1-4 failed) groups: 1 | 2 3 | 4"
}

test "a net whose pads are all cut off from each other is confirmed open, once its trace finishes" {
  for pad in 1..=3 { ProbeHead.cut([pad]) }
  expect "{probed(chain(3, [1, 2]), :traced, second_look: true)}"
    == "N: confirmed_open (1-3 failed) (1-2 failed) (2-3 failed) groups: 1 | 2 | 3"
  expect probed(chain(3, [1, 2], limit: 2), :traced, second_look: true).verdict
    == :unresolved(:limit_reached)
  expect "{probed(chain(3, [1, 2]), :traced)}"
    == "N: unresolved(no_spanning_pair) (1-3 failed) groups: 1 | 2 | 3"
}

test "a pad out of reach leaves a good net unresolved" {
  ProbeHead.block(4)
  expect "{probed(both_ends_failed(limit: 3), :traced)}"
    == "N: unresolved(limit_reached) (1-3 passed) (1-4 no_reading) (2-4 no_reading)"
      + " groups so far: 1 2 3 | 4"
}

test "the sweep's passes can clear a net with no retest, and it can't be queued again" {
  passed = [Pair(1, 3), Pair(1, 4), Pair(2, 3), Pair(2, 4)].list()
  suspect = swept(4, [Pair(1, 2), Pair(3, 4)], passed, limit: 0)
  again = each(retest.Mode.all)
  findings = retest.run((edit queue) => {
    queue.defer(suspect, probe, :traced)
    expect queue.defer(suspect, probe, again) fails Refused { net: "N", problem: :already_queued }
  })

  expect findings.map(finding => "{finding}") == ["N: clean"]
  expect findings[0].trace == Trace { groups: [[1, 2, 3, 4]], is_finished: true }
  expect ProbeHead.move never called
}

test "a pad that stays dirty looks cut off" {
  ProbeHead.spoil(4, times: 100)
  expect "{probed(both_ends_failed(), :traced)}"
    == "N: confirmed_open (1-3 passed) (1-4 failed) (2-4 failed) groups: 1 2 3 | 4"
}

test "a program that's canceled after its sweep neither condemns a traced net nor clears it" {
  ProbeHead.spoil(4, times: each(0, 100))
  finding = after_cancel(() => probed(both_ends_failed(), :traced))

  expect finding.verdict == :unresolved(:limit_reached)
  expect finding.trace == Trace { groups: [[1], [2, 3], [4]], is_finished: false }
}

test "a net that the sweep's passes link can be confirmed open only if it's ordinary" {
  suspect = swept(4, [Pair(1, 3)], [Pair(1, 2), Pair(2, 3), Pair(3, 4)])
  expect "{scripted(suspect, :ordinary, _ => :failed)}" == "N: confirmed_open (2-4 failed)"
  expect "{scripted(suspect, :traced, _ => :failed)}" == "N: clean"
}

test "pads may be negative, and listed in any order" {
  ProbeHead.cut([0])
  (failed, passed) = ([Pair(-2, 0)].list(), [Pair(-7, -2)].list())
  suspect = Suspect { net: "N", pads: [0, -7, -2], failed, passed, limit: 9 }
  expect "{probed(suspect, :traced)}" == "N: confirmed_open (-7-0 failed) groups: -7 -2 | 0"
}
