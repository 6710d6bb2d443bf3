// Lemmas for `Groups.new`, which show that comparing leaders is as good as following passes.

part of groups

spec fn has_one_across(gap: Pair, failed: [Pair], leader_of: Map<Pad, Pad>) -> Bool {
  any pair in failed { lies_across(pair, gap, leader_of) }
}

// Whether one of `retested` lies across the gap, and so does a different one of `failed`.
spec fn has_two_across(
  gap: Pair,
  retested: [Pair],
  failed: [Pair],
  leader_of: Map<Pad, Pad>,
) -> Bool {
  any pair in retested {
    lies_across(pair, gap, leader_of)
      and any other in failed { other != pair and lies_across(other, gap, leader_of) }
  }
}

proof fn leaders_stand_for_groups(leader_of: Map<Pad, Pad>, suspect: Suspect, retests: [Retest]) {
  spec passed = passes(suspect, retests)
  spec failed = failures(suspect, retests)

  require suspect.has_no_stray_pad(), are_on_net(retests, suspect)
  require every pad in suspect.pads { leader_of.has(pad) }
  require every a in suspect.pads {
    every b in suspect.pads { (leader_of[a] == leader_of[b]) == are_linked(passed, a, b) }
  }

  claim every pair: Pair {
    every gap: Pair {
      if suspect.pads.has(pair.low)
          and suspect.pads.has(pair.high)
          and lies_across(pair, gap, leader_of) {
        has_failure_between(pair, suspect, retests) == has_one_across(gap, failed, leader_of)
          and is_shown_apart(pair, suspect, retests)
            == has_two_across(gap, read_as(retests, :failed), failed, leader_of)
      }
    }
  } by {
    prove every failure in failed {
      suspect.pads.has(failure.low) and suspect.pads.has(failure.high)
    }

    prove every failure in failed {
      spans(pair, failure, passed) == lies_across(failure, gap, leader_of)
    }
  }
}
