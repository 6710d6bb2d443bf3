// A lemma about `Groups`, which shows that comparing leaders is as good as following passes.

part of groups

pub proof fn leaders_stand_for_groups(groups: Groups, suspect: Suspect, retests: [Retest]) {
  spec passed = passes(suspect, retests)
  spec failed = failures(suspect, retests)

  require suspect.has_no_stray_pad(), are_on_net(retests, suspect)
  require groups.are_linked_by(passed, suspect.pads)
  require are_the_gaps(groups.gaps, suspect.failed, retests, groups.leader_of)

  claim every ends, _ in groups.gaps {
    groups.members.has(ends.low) and groups.members.has(ends.high)
  }

  claim every pair: Pair {
    every ends: Pair {
      if suspect.pads.has(pair.low)
          and suspect.pads.has(pair.high)
          and lies_across(pair, ends, groups.leader_of) {
        gap = groups.gaps.get(ends) else Gap {}
        has_failure_between(pair, suspect, retests) == not gap.failed.is_empty()
          and failed_retests_between(pair, suspect, retests) == gap.failed_retests
          and is_shown_apart(pair, suspect, retests) == gap.is_shown_apart()
      }
    }
  } by {
    prove every failure in failed {
      suspect.pads.has(failure.low) and suspect.pads.has(failure.high)
    }

    prove every failure in failed {
      spans(pair, failure, passed) == lies_across(failure, ends, groups.leader_of)
    }
  }
}
