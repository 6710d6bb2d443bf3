// Works out where a trace stands, and which pair it should measure next.

part proofs/candidates

import ./groups {
  Groups, are_on_net, are_the_gaps, failed_retests_between, failures, gap_of, has_failure_between,
  joins_two_groups, leaders_stand_for_groups, lies_across, passes,
}
import ./islands { joins }
import ./nets { Pad, Pair, Suspect }
import ./pairing { best_untried }
import ./troubles { Troubles, trouble_of }
import ./verdicts { Retest, pairs_with, read_as }

pub spec fn is_worth_measuring(
  pair: Pair,
  suspect: Suspect,
  retests: [Retest],
  second_look: Bool,
) -> Bool {
  if second_look and has_no_first_look_left(suspect, retests) {
    is_worth_a_second_look(pair, suspect, retests)
  } else {
    is_worth_a_first_look(pair, suspect, retests)
  }
}

pub spec fn is_worth_a_first_look(pair: Pair, suspect: Suspect, retests: [Retest]) -> Bool {
  joins_two_groups(pair, suspect, retests)
    and failed_retests_between(pair, suspect, retests) < 2
    and not failures(suspect, retests).has(pair)
}

pub spec fn is_worth_a_second_look(pair: Pair, suspect: Suspect, retests: [Retest]) -> Bool {
  joins_two_groups(pair, suspect, retests)
    and failed_retests_between(pair, suspect, retests) < 2
    and suspect.failed.has(pair)
    and not has_been_read(pair, retests)
}

// Whether a retest of this pair has given a reading.
pub spec fn has_been_read(pair: Pair, retests: [Retest]) -> Bool {
  any retest in retests { retest.pair == pair and retest.reading != :no_reading }
}

pub spec fn has_no_first_look_left(suspect: Suspect, retests: [Retest]) -> Bool {
  opaque

  every pair: Pair { not is_worth_a_first_look(pair, suspect, retests) }
}

pub spec fn is_finished(suspect: Suspect, retests: [Retest], second_look: Bool) -> Bool {
  opaque

  every pair: Pair { not is_worth_measuring(pair, suspect, retests, second_look) }
}

// The rules for the pair that's measured after these retests.
pub spec fn is_well_chosen(
  pair: Pair,
  suspect: Suspect,
  retests: [Retest],
  second_look: Bool,
) -> Bool {
  opaque

  is_worth_measuring(pair, suspect, retests, second_look) and every other: Pair {
    if is_worth_measuring(other, suspect, retests, second_look) {
      rank(pair, suspect, retests) <= rank(other, suspect, retests)
    }
  }
}

// A lower rank is preferred.
spec fn rank(pair: Pair, suspect: Suspect, retests: [Retest]) -> (Bool, Int, Bool, Int) {
  (is_repeat, unread, failed) =
    trouble_of(pair, failures(suspect, retests), read_as(retests, :no_reading))
  (is_repeat, unread, not has_failure_between(pair, suspect, retests), failed)
}

// Returns the net's groups after these retests, and the best pair that's still worth measuring.
pub fn survey(suspect: Suspect, retests: [Retest], second_look: Bool = false) -> (Groups, Pair?) {
  proved require suspect.has_no_stray_pad(), are_on_net(retests, suspect)
  claim result.0.are_linked_by(passes(suspect, retests), suspect.pads)
  claim are_the_gaps(result.0.gaps, suspect.failed, retests, result.0.leader_of)
  claim result.0.are_separate()
  claim (result.1 is none) == is_finished(suspect, retests, second_look)
  claim if result.1 is some(pair) { is_well_chosen(pair, suspect, retests, second_look) }

  failed = suspect.failed + pairs_with(retests, :failed)
  troubles = Troubles(failed, pairs_with(retests, :no_reading))
  pads = troubles.least_first(suspect.pads)
  groups = Groups(suspect, retests, pads)

  across = best_across_a_gap(groups, Set.of(failed), troubles)
  elsewhere = best_elsewhere(groups, pads, troubles)
  proof open_gaps_hold_the_pairs_with_a_failure(groups, suspect, retests)
  proof leaders_stand_for_the_other_pairs(groups, suspect, retests, pads, troubles, elsewhere)
  first_look = prefer(across, elsewhere, groups, troubles)
  prove (first_look is none) == has_no_first_look_left(suspect, retests)
  if first_look is not none or not second_look { return (groups, first_look) }

  next = best_second_look(suspect.failed, retests, groups, troubles)
  proof open_gaps_hold_the_second_looks(groups, suspect, retests)
  (groups, next)
}

// Returns the best pair that hasn't failed, across an open gap.
fn best_across_a_gap(groups: Groups, failed: Set<Pair>, troubles: Troubles) -> Pair? {
  proved require every ends, _ in groups.gaps {
    groups.members.has(ends.low) and groups.members.has(ends.high)
  }

  proved require every _, group in groups.members { troubles.are_in_order(group) }
  claim if result is some(pair) { not failed.has(pair) and crosses_an_open_gap(pair, groups) }
  claim every other: Pair {
    if not failed.has(other) and crosses_an_open_gap(other, groups) {
      result is some(pair) and rank_of(pair, groups, troubles) <= rank_of(other, groups, troubles)
    }
  }

  var best: Pair? = none
  for ends, gap in groups.gaps {
    if not gap.is_open() { continue }

    (left, right) = (groups.members[ends.low], groups.members[ends.high])
    best = prefer(best, best_untried(left, right, failed, troubles), groups, troubles)
  }

  best
}

// Returns the least troubled pair between groups that have no failed or unread pair between them.
// Any of their pads would do, and a group's leader is its least troubled, so only leaders compete.
fn best_elsewhere(groups: Groups, pads: [Pad], troubles: Troubles) -> Pair? {
  proved require troubles.are_in_order(pads)
  proved require every pad in pads { groups.leader_of.has(pad) }
  claim if result is some(pair) { joins_leaders_with_no_gap(pair, groups, pads) }
  claim every other: Pair {
    if joins_leaders_with_no_gap(other, groups, pads) { troubles.is_no_worse(result, other) }
  }

  leaders = pads.filter(pad => groups.leader_of[pad] == pad)
  best_untried(leaders, leaders, Set.of(groups.gaps.keys()), troubles)
}

// Returns the least troubled of the sweep's failed pairs that no retest has read, across an open
// gap. Each is itself a failure between its groups, so only trouble ranks them.
fn best_second_look(
  failed: [Pair],
  retests: [Retest],
  groups: Groups,
  troubles: Troubles,
) -> Pair? {
  proved require every pair in failed {
    groups.leader_of.has(pair.low) and groups.leader_of.has(pair.high)
  }

  claim if result is some(pair) {
    failed.has(pair) and is_unread_and_undecided(pair, retests, groups)
  }

  claim every other in failed {
    if is_unread_and_undecided(other, retests, groups) { troubles.is_no_worse(result, other) }
  }

  settled = Set.of(pairs_with(retests, :passed) + pairs_with(retests, :failed))
  var best: Pair? = none
  prove every pair: Pair { settled.has(pair) == has_been_read(pair, retests) }
  for at, pair in failed {
    invariant if best is some(found) {
      failed.has(found) and is_unread_and_undecided(found, retests, groups)
    }

    invariant every other in failed[..at] {
      if is_unread_and_undecided(other, retests, groups) { troubles.is_no_worse(best, other) }
    }

    ends = gap_of(pair, groups.leader_of) else continue
    if groups.gaps[ends].is_open() and not settled.has(pair) { best = troubles.better(best, pair) }
  }

  best
}

// Returns the pair of lower rank, or the first if they tie.
fn prefer(first: Pair?, second: Pair?, groups: Groups, troubles: Troubles) -> Pair? {
  a = first else return second
  b = second else return a
  if rank_of(a, groups, troubles) <= rank_of(b, groups, troubles) { a } else { b }
}

fn rank_of(pair: Pair, groups: Groups, troubles: Troubles) -> (Bool, Int, Bool, Int) {
  (is_repeat, unread, failed) = troubles.of_pair(pair)
  (is_repeat, unread, not groups.has_failure_across(pair), failed)
}
