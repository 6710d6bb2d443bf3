// Gives nets a second look on the fake probe head.
import retest { Finding, Pair, ProbeHead, Suspect }
import tasks
import ./bench { retest_one, trace_one }
import /test/samples { swept }

with retest

fn tx(limit: Size = 9) -> Suspect {
  Suspect { net: "TX", pads: [11, 12], failed: [Pair(11, 12)], passed: [], limit }
}

fn ordinary(suspect: Suspect) -> Finding { retest_one(suspect, second_look: true) }

fn traced(suspect: Suspect) -> Finding { trace_one(suspect, second_look: true) }

test "a false open on a net of two pads is cleared, but only if it asks" {
  expect "{retest_one(tx())}" == "TX: unresolved(no_untried_pair)"
  expect ProbeHead.move never called

  expect "{ordinary(tx())}" == "TX: clean (11-12 passed)"
  expect "{traced(tx())}" == "TX: clean (11-12 passed)"
}

test "a second look that gives no reading is repeated, up to the limit" {
  ProbeHead.block(12)
  printed = "TX: unresolved(no_untried_pair) (11-12 no_reading) (11-12 no_reading)"
  expect "{ordinary(tx(limit: 2))}" == printed
  expect "{traced(tx(limit: 2))}" == "{printed} groups so far: 11 | 12"
}

test "a real open on a net of two pads stays unresolved, since only one pair has failed" {
  ProbeHead.cut([12])
  expect "{ordinary(tx())}" == "TX: unresolved(no_untried_pair) (11-12 failed)"
  expect "{traced(tx())}" == "TX: unresolved(no_untried_pair) (11-12 failed) groups: 11 | 12"
}

test "an ordinary net gets a second look only if every pair was swept and just one failed" {
  expect "{ordinary(swept(3, [Pair(2, 3)], [Pair(1, 2), Pair(1, 3)]))}" == "N: clean (2-3 passed)"
  expect "{ordinary(swept(3, [Pair(2, 3)], [Pair(1, 2)]))}" == "N: clean (1-3 passed)"

  two = [Pair(1, 2), Pair(2, 3)].list()
  expect "{ordinary(swept(3, two))}" == "N: unresolved(no_spanning_pair)"
  expect "{ordinary(swept(3, two, [Pair(1, 3)]))}" == "N: unresolved(no_untried_pair)"
}

test "a trace takes its untried pair, and then a second look if the limit allows" {
  suspect = swept(3, [Pair(1, 2), Pair(2, 3)])
  expect "{traced(suspect)}" == "N: clean (1-3 passed) (1-2 passed)"
  expect "{traced(Suspect { ..suspect, limit: 1 })}"
    == "N: unresolved(limit_reached) (1-3 passed) groups so far: 1 3 | 2"
}

test "a second look confirms that a pad which failed against every other is cut off" {
  ProbeHead.cut([1])
  expect "{traced(swept(4, [Pair(1, 2), Pair(1, 3), Pair(1, 4)]))}"
    == "N: confirmed_open (2-3 passed) (2-4 passed) (1-2 failed) (1-3 failed) groups: 1 | 2 3 4"
}

test "a good traced net whose every pair failed is cleared in one retest fewer than its pads" {
  failed = [Pair(1, 2), Pair(1, 3), Pair(1, 4), Pair(2, 3), Pair(2, 4), Pair(3, 4)].list()
  expect "{traced(swept(4, failed, limit: 3))}" == "N: clean (1-2 passed) (1-3 passed) (1-4 passed)"
}

test "a trace that untried pairs can finish takes no second look" {
  ProbeHead.cut([4])
  expect "{traced(swept(4, [Pair(1, 2), Pair(3, 4)], [Pair(2, 3)]))}"
    == "N: confirmed_open (1-3 passed) (1-4 failed) (2-4 failed) groups: 1 2 3 | 4"
}

test "a pad that stays dirty through its second look gets a good traced net confirmed open" {
  ProbeHead.spoil(1, times: 100)
  suspect = swept(3, [Pair(1, 2), Pair(1, 3)])
  expect trace_one(suspect).verdict == :unresolved(:no_spanning_pair)
  expect traced(suspect).verdict == :confirmed_open
}

test "a program that's canceled before its second looks neither condemns a net nor clears it" {
  ProbeHead.spoil(1, times: each(0, 100))
  verdicts = tasks.cancel_when(
    () => {
      _ = tasks.sleep(1s)
      (ordinary(tx()).verdict, traced(swept(3, [Pair(1, 2), Pair(1, 3)], [Pair(2, 3)])).verdict)
    },
    () => {},
  )

  expect verdicts == (:unresolved(:no_untried_pair), :unresolved(:no_untried_pair))
}

test "a net that was swept on every pair has no untried pair, even if its limit stopped it" {
  suspect = swept(3, [Pair(1, 2), Pair(1, 3), Pair(2, 3)], limit: 1)
  expect "{traced(suspect)}" == "N: unresolved(no_untried_pair) (1-2 passed) groups so far: 1 2 | 3"
}
