// Chooses the pair that a trace should measure next.

import ./groups { failed_retests_between, failures, has_failure_between, joins_two_groups }
import ./nets { Pair, Suspect }
import ./standings { Standing }
import ./troubles { trouble_of }
import ./verdicts { Retest, has_been_read, read_as }

pub spec fn is_worth_measuring(
  pair: Pair,
  suspect: Suspect,
  retests: [Retest],
  second_look: Bool,
) -> Bool {
  if second_look and has_no_first_look_left(suspect, retests) {
    is_worth_a_second_look(pair, suspect, retests)
  } else {
    is_worth_a_first_look(pair, suspect, retests)
  }
}

pub spec fn is_worth_a_first_look(pair: Pair, suspect: Suspect, retests: [Retest]) -> Bool {
  joins_two_groups(pair, suspect, retests)
    and failed_retests_between(pair, suspect, retests) < 2
    and not failures(suspect, retests).has(pair)
}

pub spec fn is_worth_a_second_look(pair: Pair, suspect: Suspect, retests: [Retest]) -> Bool {
  joins_two_groups(pair, suspect, retests)
    and failed_retests_between(pair, suspect, retests) < 2
    and suspect.failed.has(pair)
    and not has_been_read(pair, retests)
}

pub spec fn has_no_first_look_left(suspect: Suspect, retests: [Retest]) -> Bool {
  opaque

  every pair: Pair { not is_worth_a_first_look(pair, suspect, retests) }
}

pub spec fn is_finished(suspect: Suspect, retests: [Retest], second_look: Bool) -> Bool {
  opaque

  every pair: Pair { not is_worth_measuring(pair, suspect, retests, second_look) }
}

// The rules for the pair that's measured after these retests.
pub spec fn is_well_chosen(
  pair: Pair,
  suspect: Suspect,
  retests: [Retest],
  second_look: Bool,
) -> Bool {
  opaque

  is_worth_measuring(pair, suspect, retests, second_look) and every other: Pair {
    if is_worth_measuring(other, suspect, retests, second_look) {
      rank(pair, suspect, retests) <= rank(other, suspect, retests)
    }
  }
}

// A lower rank is preferred.
spec fn rank(pair: Pair, suspect: Suspect, retests: [Retest]) -> (Bool, Int, Bool, Int) {
  (is_repeat, unread, failed) =
    trouble_of(pair, failures(suspect, retests), read_as(retests, :no_reading))
  (is_repeat, unread, not has_failure_between(pair, suspect, retests), failed)
}

// Returns the best pair that's still worth measuring.
pub fn next_pair(standing: Standing, suspect: Suspect, second_look: Bool) -> Pair? {
  first_look = standing.prefer(best_across_a_gap(standing), best_elsewhere(standing))
  if first_look is not none or not second_look { return first_look }

  standing.best_second_look(suspect.failed)
}

// Returns the best pair that hasn't failed, across an open gap.
fn best_across_a_gap(standing: Standing) -> Pair? {
  var best: Pair? = none
  for ends, _ in standing.groups.gaps { best = standing.prefer(best, standing.best_across(ends)) }
  best
}

// Returns the least troubled pair between groups that have no gap. Any of their pads would do, so
// only the best of each competes.
fn best_elsewhere(standing: Standing) -> Pair? {
  pads = standing.best_pads()
  var best: Pair? = none
  for pad in pads {
    partner = pads.first_where(other => standing.groups.are_unexplored(pad, other)) else continue
    best = standing.troubles.better(best, Pair(pad, partner))
    if partner == pads[0] { break }  // No later pad can do better.
  }

  best
}
