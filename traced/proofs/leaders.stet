// Lemmas which show that the gaps say what the measurements do.

part of gaps

pub proof fn noting_keeps_the_gaps(
  before: Gaps,
  after: Gaps,
  swept: [Pair],
  retests: [Retest],
  leader_of: Map<Pad, Pad>,
) {
  require not retests.is_empty()
  require are_the_gaps(before, swept, retests[..retests.size - 1], leader_of)
  require is_noted(retests[retests.size - 1], before, after, leader_of)
  claim are_the_gaps(after, swept, retests, leader_of)
}

// Comparing leaders is as good as following passes.
pub proof fn leaders_stand_for_groups(
  groups: Groups,
  gaps: Gaps,
  suspect: Suspect,
  retests: [Retest],
  pair: Pair,
) {
  spec passed = passes(suspect, retests)
  spec failed = failures(suspect, retests)

  require suspect.has_no_stray_pad(), are_on_net(retests, suspect)
  require groups.are_linked_by(passed, suspect.pads)
  require are_the_gaps(gaps, suspect.failed, retests, groups.leader_of)

  claim joins_two_groups(pair, suspect, retests) == (groups.leaders_of(pair) is not none)
  claim if gap_across(pair, groups, gaps) is some(gap) {
    has_failure_between(pair, suspect, retests) == (not gap.failed.is_empty())
      and failed_retests_between(pair, suspect, retests) == gap.failed_retests
      and is_shown_apart(pair, suspect, retests)
        == (gap.failed_retests > 0 and any a in gap.failed {
          any b in gap.failed { a != b }
        })
      and (not failed.has(pair) or not gap.failed.is_empty())
  }

  claim if are_unexplored(pair.low, pair.high, groups, gaps) {
    not has_failure_between(pair, suspect, retests)
      and failed_retests_between(pair, suspect, retests) == 0
      and not is_shown_apart(pair, suspect, retests)
      and not failed.has(pair)
      and not read_as(retests, :no_reading).has(pair)
  }

  if groups.leaders_of(pair) is some(leaders) {
    prove is_the_gap(gaps.get(leaders), leaders, suspect.failed, retests, groups.leader_of)

    prove every failure in failed {
      spans(pair, failure, passed) == lies_across(failure, leaders, groups.leader_of)
    }

    prove failed_retests_between(pair, suspect, retests)
      == failed_retests_across(leaders, retests, groups.leader_of)
    prove (failed_retests_across(leaders, retests, groups.leader_of) > 0)
      == any retested in read_as(retests, :failed) {
        lies_across(retested, leaders, groups.leader_of)
      }

    if gaps.get(leaders) is some(gap) {
      prove every other: Pair {
        gap.failed.has(other)
          == (failed.has(other) and lies_across(other, leaders, groups.leader_of))
      }

      prove every other: Pair {
        gap.failed.has(other) == (failed.has(other) and spans(pair, other, passed))
      }

      if not gap.failed.is_empty() {
        prove gap.failed.has(gap.failed[0]) and has_failure_between(pair, suspect, retests)
      }
    }
  }
}

pub proof fn gaps_end_at_leaders(groups: Groups, gaps: Gaps, swept: [Pair], retests: [Retest]) {
  require groups.are_indexed(), are_the_gaps(gaps, swept, retests, groups.leader_of)
  claim every leaders, _ in gaps {
    groups.members.has(leaders.low) and groups.members.has(leaders.high)
  }
}

pub proof fn unread_pairs_have_gaps(groups: Groups, gaps: Gaps, swept: [Pair], retests: [Retest]) {
  require are_the_gaps(gaps, swept, retests, groups.leader_of)
  claim every pair in read_as(retests, :no_reading) {
    not are_unexplored(pair.low, pair.high, groups, gaps)
  }
}
