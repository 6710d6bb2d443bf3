// Lemmas that count a net's groups, to show how many passes can link them.

part of proved

// A leader for this pad's group. A pass gives its high pad's group the leader of the other.
spec fn leader(passed: [Pair], pad: Pad) -> Pad {
  last = passed.last() else return pad
  rest = passed[..passed.size - 1]
  if leader(rest, pad) == leader(rest, last.high) {
    leader(rest, last.low)
  } else {
    leader(rest, pad)
  }
}

spec fn group_count(passed: [Pair], pads: [Pad]) -> Int {
  pads.count(pad => leader(passed, pad) == pad)
}

proof fn leaders_name_the_groups(passed: [Pair], pads: [Pad]) {
  require every pair in passed { pads.has(pair.low) and pads.has(pair.high) }
  claim every a in pads {
    pads.has(leader(passed, a)) and leader(passed, leader(passed, a)) == leader(passed, a)
  }

  claim every a in pads {
    every b in pads {
      are_linked(passed, a, b) == (leader(passed, a) == leader(passed, b))
    }
  }

  if not passed.is_empty() { leaders_name_the_groups(passed[..passed.size - 1], pads) }
}

proof fn a_merge_leaves_one_group_fewer(passed: [Pair], pair: Pair, pads: [Pad]) {
  spec merged = passed + [pair]

  require pads.all_distinct(pad => pad)
  require every other in passed { pads.has(other.low) and pads.has(other.high) }
  require pads.has(pair.low), pads.has(pair.high), not are_linked(passed, pair.low, pair.high)

  claim group_count(merged, pads) == group_count(passed, pads) - 1
  claim group_count(merged, pads) >= 1

  leaders_name_the_groups(passed, pads)
  (kept, lost) = (leader(passed, pair.low), leader(passed, pair.high))
  prove every pad in pads {
    (leader(merged, pad) == pad) == (leader(passed, pad) == pad and pad != lost)
  }
}

proof fn each_pass_merges_two_groups(suspect: Suspect, retests: [Retest], pads: [Pad]) {
  require pads.all_distinct(pad => pad), every pad: Pad { pads.has(pad) == suspect.pads.has(pad) }
  require suspect.has_no_stray_pad()
  require every at, retest in retests {
    retest.reading == :passed and joins_two_groups(retest.pair, suspect, retests[..at])
  }

  claim every pair in passes(suspect, retests) { pads.has(pair.low) and pads.has(pair.high) }
  claim group_count(passes(suspect, retests), pads) <= pads.size - retests.size

  if retests.last() is some(last) {
    earlier = retests[..retests.size - 1]
    each_pass_merges_two_groups(suspect, earlier, pads)
    a_merge_leaves_one_group_fewer(passes(suspect, earlier), last.pair, pads)
  }
}
