// Lemmas for `survey`, which show that its searches cover just the pairs worth measuring.

part of surveys

// Whether the pair has a pad on each side of an open gap.
spec fn crosses_an_open_gap(pair: Pair, groups: Groups) -> Bool {
  opaque

  any ends, gap in groups.gaps {
    gap.is_open()
      and groups.members.get(ends.low) is some(left)
      and groups.members.get(ends.high) is some(right)
      and joins(pair, left, right)
  }
}

spec fn joins_leaders_with_no_gap(pair: Pair, groups: Groups, pads: [Pad]) -> Bool {
  pads.has(pair.low)
    and groups.leader_of.get(pair.low) == pair.low
    and pads.has(pair.high)
    and groups.leader_of.get(pair.high) == pair.high
    and not groups.gaps.has(pair)
}

proof fn open_gaps_hold_the_pairs_with_a_failure(
  groups: Groups,
  suspect: Suspect,
  retests: [Retest],
) {
  require groups.are_linked_by(passes(suspect, retests), suspect.pads)
  require are_the_gaps(groups.gaps, suspect.failed, retests, groups.leader_of)
  claim every pair: Pair {
    crosses_an_open_gap(pair, groups)
      == (joins_two_groups(pair, suspect, retests)
        and has_failure_between(pair, suspect, retests)
        and failed_retests_between(pair, suspect, retests) < 2)
  } by {
    if joins_two_groups(pair, suspect, retests) {
      gap = Pair(groups.leader_of[pair.low], groups.leader_of[pair.high])
      prove lies_across(pair, gap, groups.leader_of)
    }
  }
}

// The best pair of leaders with no gap is worth a first look, and is as good as any other pair
// between groups that have no failure between them.
proof fn leaders_stand_for_the_other_pairs(
  groups: Groups,
  suspect: Suspect,
  retests: [Retest],
  pads: [Pad],
  troubles: Troubles,
  best: Pair?,
) {
  require groups.are_linked_by(passes(suspect, retests), suspect.pads)
  require are_the_gaps(groups.gaps, suspect.failed, retests, groups.leader_of)
  require every pad: Pad { pads.has(pad) == suspect.pads.has(pad) }
  require every pad in pads {
    troubles.of_pad(groups.leader_of[pad]) <= troubles.of_pad(pad)
  }

  require if best is some(pair) { joins_leaders_with_no_gap(pair, groups, pads) }
  require every other: Pair {
    if joins_leaders_with_no_gap(other, groups, pads) { troubles.is_no_worse(best, other) }
  }

  claim if best is some(pair) {
    is_worth_a_first_look(pair, suspect, retests)
      and not has_failure_between(pair, suspect, retests)
  }

  claim every pair: Pair {
    if joins_two_groups(pair, suspect, retests)
        and not has_failure_between(pair, suspect, retests) {
      troubles.is_no_worse(best, pair)
    }
  } by {
    gap = Pair(groups.leader_of[pair.low], groups.leader_of[pair.high])
    prove lies_across(pair, gap, groups.leader_of)
    prove joins_leaders_with_no_gap(gap, groups, pads)
    prove troubles.sum_for(gap) <= troubles.sum_for(pair)
  }
}

// Whether no retest has read the pair, and it lies across an open gap.
spec fn is_unread_and_undecided(pair: Pair, retests: [Retest], groups: Groups) -> Bool {
  not has_been_read(pair, retests)
    and groups.leader_of.get(pair.low) is some(a)
    and groups.leader_of.get(pair.high) is some(b)
    and a != b
    and groups.gaps.get(Pair(a, b)) is some(gap)
    and gap.is_open()
}

// Every pair that's worth a second look has a failure between its groups, so they tie on that.
proof fn open_gaps_hold_the_second_looks(groups: Groups, suspect: Suspect, retests: [Retest]) {
  require suspect.has_no_stray_pad()
  require groups.are_linked_by(passes(suspect, retests), suspect.pads)
  require are_the_gaps(groups.gaps, suspect.failed, retests, groups.leader_of)
  claim every pair in suspect.failed {
    is_unread_and_undecided(pair, retests, groups) == is_worth_a_second_look(pair, suspect, retests)
  }

  claim every pair in suspect.failed { has_failure_between(pair, suspect, retests) }
}
