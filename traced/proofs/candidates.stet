// A lemma for `Survey.next_pair`, which shows that its searches cover just the pairs worth
// measuring.

part of surveys

proof fn the_standing_knows_the_candidates(
  standing: Standing,
  suspect: Suspect,
  retests: [Retest],
) {
  require standing.describes(suspect, retests)
  claim every pair: Pair {
    is_worth_a_first_look(pair, suspect, retests)
      == (standing.is_gap_candidate(pair) or standing.are_unexplored(pair.low, pair.high))
  } by {
    leaders_stand_for_groups(standing.groups, standing.gaps, suspect, retests, pair)
  }

  claim every pair: Pair {
    is_worth_a_second_look(pair, suspect, retests)
      == (suspect.failed.has(pair) and standing.is_second_look_candidate(pair))
  } by {
    leaders_stand_for_groups(standing.groups, standing.gaps, suspect, retests, pair)
  }

  claim every pair: Pair {
    if joins_two_groups(pair, suspect, retests) {
      rank(pair, suspect, retests) == standing.exact_rank(pair)
    }
  } by {
    leaders_stand_for_groups(standing.groups, standing.gaps, suspect, retests, pair)
  }

  // So the pairs that are worth a second look tie on whether they have a failure between groups.
  claim every pair in suspect.failed {
    if standing.is_second_look_candidate(pair) {
      not standing.exact_rank(pair).has_no_failure_between
    }
  } by {
    leaders_stand_for_groups(standing.groups, standing.gaps, suspect, retests, pair)
  }
}
