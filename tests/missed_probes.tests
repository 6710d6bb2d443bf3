// A probe can miss in a retest just as it can in the sweep.
import retest { Pair, ProbeHead, Suspect, Trace }
import /test/bench { probed }
import /test/samples { chain, swept }

with retest

fn miss_once() { ProbeHead.measure.answer_next(:open) }

test "a good traced net is cleared though its first retest misses" {
  miss_once()
  expect "{probed(chain(4, [2]), :traced)}" == "N: clean (1-4 failed) (1-3 passed)"
}

test "one miss still condemns a net whose limit ends there" {
  miss_once()
  expect "{probed(chain(4, [2], limit: 1), :traced)}"
    == "N: confirmed_open (1-4 failed) groups so far: 1 2 | 3 4"
}

test "a real break takes two retests, and no more" {
  ProbeHead.cut([3, 4])
  finding = probed(chain(4, [2]), :traced, second_look: each(false, true))
  expect finding.verdict == :confirmed_open and finding.retests.size == 2
  expect finding.trace == Trace { groups: [[1, 2], [3, 4]], is_finished: true }
}

test "if just one pair is untried across a break, the second retest has to be a second look" {
  ProbeHead.cut([3])
  expect "{probed(chain(3, [2]), :traced)}" == "N: confirmed_open (1-3 failed) groups: 1 2 | 3"
  expect "{probed(chain(3, [2]), :traced, second_look: true)}"
    == "N: confirmed_open (1-3 failed) (2-3 failed) groups: 1 2 | 3"
}

test "a second look clears a good net whose only untried pair missed" {
  miss_once()
  expect "{probed(chain(3, [2]), :traced, second_look: true)}"
    == "N: clean (1-3 failed) (2-3 passed)"
}

// Pads 1 and 2 are each cut off from all the others, and each failed against pads 3, 4 and 5.
fn cut_off_two_pads() -> Suspect {
  for pad in [1, 2] { ProbeHead.cut([pad]) }
  failed = [1, 2].flat_map(low => [3, 4, 5].map(high => Pair(low, high)))
  swept(5, failed)
}

test "a miss that ends up inside a group doesn't help to confirm an open" {
  miss_once()
  expect "{probed(cut_off_two_pads(), :traced)}"
    == "N: unresolved(no_spanning_pair) (3-4 failed) (3-5 passed) (4-5 passed) (1-2 failed)"
      + " groups: 1 | 2 | 3 4 5"
}

test "second looks confirm the open that such a miss leaves unresolved" {
  miss_once()
  finding = probed(cut_off_two_pads(), :traced, second_look: true)
  expect finding.verdict == :confirmed_open and finding.retests.size == 8
  expect finding.trace == Trace { groups: [[1], [2], [3, 4, 5]], is_finished: true }
}
