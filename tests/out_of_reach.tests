// Nets with pads that the head can't reach.
import random
import retest { Finding, Mode, Pad, Pair, ProbeHead, Retest, Suspect }
import /test/bench { probed }
import /test/samples { chain, swept }

with retest

fn block(pads: [Pad]) {
  for pad in pads { ProbeHead.block(pad) }
}

fn pairs_of(finding: Finding) -> List<Pair> { finding.retests.map(retest => retest.pair) }

test "the one pair in reach is found before any pair is repeated" {
  block([1, 5, 6])
  finding = probed(chain(6, [3], limit: 20), each(Mode.all))
  pairs = pairs_of(finding)
  expect finding.verdict == :clean and pairs.size <= 8
  expect Set.of(pairs).size == pairs.size and pairs.last() == Pair(2, 4)
}

test "a pair that spans no failure comes no sooner on an ordinary net" {
  block([4])
  pairs = pairs_of(probed(chain(4, [3], limit: 4), :ordinary))
  expect pairs == [Pair(1, 4), Pair(2, 4), Pair(1, 4), Pair(2, 4)]
}

test "if nothing spans an ordinary net's failure, it goes round the pairs that keep a pad of it" {
  suspect = swept(4, [Pair(3, 4)])
  block([3, 4])
  pairs = pairs_of(probed(suspect, :ordinary))
  expect pairs.size == 9 and not pairs.has(Pair(1, 2))
  expect Set.of(pairs[..4]).size == 4
}

test "a second look comes no sooner on a traced net" {
  block([1])
  pairs = pairs_of(probed(chain(3, [1, 2], limit: 3), :traced, second_look: true))
  expect pairs == [Pair(1, 3), Pair(1, 3), Pair(1, 3)]
}

test "second looks are each tried before any is repeated" {
  failed = [1, 2, 3].flat_map(low => [4, 5, 6].map(high => Pair(low, high)))
  block([1, 2, 4, 6])
  finding = probed(Suspect { ..chain(6, [3]), failed }, :traced, second_look: true)
  pairs = pairs_of(finding)
  expect finding.verdict == :clean and Set.of(pairs).size == pairs.size
}

// There are at most 35 pairs to try, so neither the limit nor the count of 50 gets in the way.
test "a good net is cleared if any untried pair across its false open is in reach" (seed: Int) {
  var rng = random.new(seed)
  pad_count = 3 + rng.below(10)
  low = 1 + rng.below(pad_count - 1)
  suspect = chain(pad_count, [low], limit: 35)
  blocked = suspect.pads.filter(_ => rng.below(2) == 0)

  in_reach = suspect.pads.filter(pad => not blocked.has(pad))
  can_clear =
    in_reach.any(a => in_reach.any(b => a <= low < b and Pair(a, b) != Pair(low, low + 1)))
  block(blocked)
  expect (probed(suspect, each(Mode.all)).verdict == :clean) == can_clear
}

test "an ordinary net keeps to the pads of its one failure, though they never give a reading" {
  suspect = swept(4, [Pair(3, 4)], limit: 60)
  block([3, 4])
  finding = probed(suspect, :ordinary)
  pairs = pairs_of(finding)
  expect finding.verdict == :unresolved(:no_readings) and pairs.size == 50
  expect pairs[..4] == [Pair(1, 3), Pair(2, 4), Pair(2, 3), Pair(1, 4)]
  expect not pairs.has(Pair(1, 2))
}

test "a pad out of reach can stop a trace before its second looks" {
  suspect = swept(4, [Pair(1, 2), Pair(1, 3), Pair(1, 4)], limit: 60)
  block([4])
  finding = probed(suspect, :traced, second_look: true)
  expect finding.retests.size == 51
  expect finding.retests[0] == Retest { pair: Pair(2, 3), reading: :passed }
  expect finding.retests[1..].all(done => done.reading == :no_reading and done.pair.low != 1)
  expect finding.verdict == :unresolved(:no_readings)
  expect "{finding}".ends_with(" groups so far: 1 | 2 3 | 4")
}
