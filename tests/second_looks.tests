// Gives nets a second look on the fake probe head.
import retest { Mode, Pair, ProbeHead, Suspect }
import /test/bench { after_cancel, probed }
import /test/samples { swept }

with retest

fn tx(limit: Size = 9) -> Suspect {
  Suspect { net: "TX", pads: [11, 12], failed: [Pair(11, 12)], passed: [], limit }
}

test "a false open on a net of two pads is cleared, but only if it asks" {
  expect "{probed(tx(), :ordinary)}" == "TX: unresolved(no_untried_pair)"
  expect ProbeHead.move never called

  expect "{probed(tx(), :ordinary, second_look: true)}" == "TX: clean (11-12 passed)"
  expect "{probed(tx(), :traced, second_look: true)}" == "TX: clean (11-12 passed)"
}

test "a second look that gives no reading is repeated, up to the limit" {
  ProbeHead.block(12)
  printed = "TX: unresolved(no_untried_pair) (11-12 no_reading) (11-12 no_reading)"
  expect "{probed(tx(limit: 2), :ordinary, second_look: true)}" == printed
  expect "{probed(tx(limit: 2), :traced, second_look: true)}" == "{printed} groups so far: 11 | 12"
}

test "a real open on a net of two pads stays unresolved, since only one pair has failed" {
  ProbeHead.cut([12])
  expect "{probed(tx(), :ordinary, second_look: true)}"
    == "TX: unresolved(no_untried_pair) (11-12 failed)"
  expect "{probed(tx(), :traced, second_look: true)}"
    == "TX: unresolved(no_untried_pair) (11-12 failed) groups: 11 | 12"
}

test "an ordinary net gets a second look only if every pair was swept and just one failed" {
  (failed, passed, printed) = each(
    ([Pair(2, 3)].list(), [Pair(1, 2), Pair(1, 3)].list(), "N: clean (2-3 passed)"),
    ([Pair(2, 3)].list(), [Pair(1, 2)].list(), "N: clean (1-3 passed)"),
    ([Pair(1, 2), Pair(2, 3)].list(), List<Pair>(), "N: unresolved(no_spanning_pair)"),
    ([Pair(1, 2), Pair(2, 3)].list(), [Pair(1, 3)].list(), "N: unresolved(no_untried_pair)"),
  )

  expect "{probed(swept(3, failed, passed), :ordinary, second_look: true)}" == printed
}

test "a trace takes its untried pair, and then a second look if the limit allows" {
  suspect = swept(3, [Pair(1, 2), Pair(2, 3)])
  expect "{probed(suspect, :traced, second_look: true)}" == "N: clean (1-3 passed) (1-2 passed)"
  expect "{probed(Suspect { ..suspect, limit: 1 }, :traced, second_look: true)}"
    == "N: unresolved(limit_reached) (1-3 passed) groups so far: 1 3 | 2"
}

test "a second look confirms that a pad which failed against every other is cut off" {
  ProbeHead.cut([1])
  expect "{probed(swept(4, [Pair(1, 2), Pair(1, 3), Pair(1, 4)]), :traced, second_look: true)}"
    == "N: confirmed_open (2-3 passed) (2-4 passed) (1-2 failed) (1-3 failed) groups: 1 | 2 3 4"
}

test "a good traced net whose every pair failed is cleared in one retest fewer than its pads" {
  failed = [Pair(1, 2), Pair(1, 3), Pair(1, 4), Pair(2, 3), Pair(2, 4), Pair(3, 4)].list()
  expect "{probed(swept(4, failed, limit: 3), :traced, second_look: true)}"
    == "N: clean (1-2 passed) (1-3 passed) (1-4 passed)"
}

test "a trace that untried pairs can finish takes no second look" {
  ProbeHead.cut([4])
  expect "{probed(swept(4, [Pair(1, 2), Pair(3, 4)], [Pair(2, 3)]), :traced, second_look: true)}"
    == "N: confirmed_open (1-3 passed) (1-4 failed) (2-4 failed) groups: 1 2 3 | 4"
}

test "a pad that stays dirty through its second look gets a good traced net confirmed open" {
  ProbeHead.spoil(1, times: 100)
  suspect = swept(3, [Pair(1, 2), Pair(1, 3)])
  expect probed(suspect, :traced).verdict == :unresolved(:no_spanning_pair)
  expect probed(suspect, :traced, second_look: true).verdict == :confirmed_open
}

test "a program that's canceled before its second looks neither condemns a net nor clears it" {
  ProbeHead.spoil(1, times: each(0, 100))
  (suspect, mode) =
    each((tx(), Mode.ordinary), (swept(3, [Pair(1, 2), Pair(1, 3)], [Pair(2, 3)]), Mode.traced))

  finding = after_cancel(() => probed(suspect, mode, second_look: true))
  expect finding.verdict == :unresolved(:no_untried_pair)
}

test "a net that was swept on every pair has no untried pair, even if its limit stopped it" {
  suspect = swept(3, [Pair(1, 2), Pair(1, 3), Pair(2, 3)], limit: 1)
  expect "{probed(suspect, :traced, second_look: true)}"
    == "N: unresolved(no_untried_pair) (1-2 passed) groups so far: 1 2 | 3"
}
