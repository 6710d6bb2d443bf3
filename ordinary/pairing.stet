// Chooses the pad pair for a net's next retest.
//
// A break splits a net in two, and any pair on one side of it passes. So the choice matters: only a
// pair that spans the suspected break can tell a false open from a real one.
import ../groups { Groups, joins }
import ../nets { Pad, Pair, Suspect, failed_on_two_pairs, has_different_pairs }
import ../searches { beats_all, best_untried }
import ../troubles { Troubles, trouble_of }
import ./spanning { can_span, sides_to_span, spans_a_failure }

// What the sweep has left for the next retest.
pub data Choice {
  pair: Pair?,             // This is none if no pair is worth a retest.
  has_untried_pair: Bool,  // Whether the sweep left any pair untried, worth a retest or not.
}

// Chooses a pair that the sweep didn't try. `unread` has the pairs of the earlier retests, which
// gave no reading.
pub fn choose(suspect: Suspect, unread: [Pair]) -> Choice {
  proved require suspect.has_no_stray_pad()  // Each measured pad is looked up among the net's.
  claim if result.pair is some(pair) { is_well_chosen(pair, suspect, unread) }
  claim (result.pair is not none) == is_worth_retesting(suspect)
  claim result.has_untried_pair == not suspect.has_tried_all()

  tried = Set.of(suspect.failed + suspect.passed)
  troubles = Troubles(suspect.failed, unread)
  pads = troubles.least_first(suspect.pads)
  if spanning_pair(suspect, pads, tried, troubles) is some(pair) {
    return Choice { pair, has_untried_pair: true }
  }

  untried = best_untried(pads, pads, tried, troubles)
    else return Choice { pair: none, has_untried_pair: false }

  // A pass that spans none of the failures would clear the net without refuting any of them.
  if has_different_pairs(suspect.failed) { return Choice { pair: none, has_untried_pair: true } }

  ends = pads.filter(pad => suspect.failed.any(pair => pad == pair.low or pad == pair.high))
  prove every pair: Pair {
    if suspect.is_untried(pair) { keeps_a_failed_pad(pair, suspect) == joins(pair, ends, pads) }
  }

  Choice { pair: best_untried(ends, pads, tried, troubles) else untried, has_untried_pair: true }
}

// Chooses the pair that failed, if the sweep tried every pair and no other did. One pass mustn't
// excuse several failures.
pub fn choose_second_look(suspect: Suspect) -> Choice? {
  proved require not suspect.failed.is_empty()
  claim (result is not none) == allows_a_second_look(suspect)
  claim if result is some(choice) {
    choice.pair is some(pair) and suspect.failed.has(pair) and not choice.has_untried_pair
  }

  if has_different_pairs(suspect.failed) or suspect.has_untried_pair() { return none }

  Choice { pair: suspect.failed.first(), has_untried_pair: false }
}

pub spec fn allows_a_second_look(suspect: Suspect) -> Bool {
  suspect.has_tried_all() and not failed_on_two_pairs(suspect)
}

// A net that failed on one pair is retested on any pair that's left. One that failed on two is only
// retested on a pair that spans a failure.
pub spec fn is_worth_retesting(suspect: Suspect) -> Bool {
  if failed_on_two_pairs(suspect) { can_span(suspect) } else { not suspect.has_tried_all() }
}

// Whether a retest may take this pair, if the net is worth retesting.
pub spec fn may_take(pair: Pair, suspect: Suspect) -> Bool {
  if not suspect.is_untried(pair) { return false }
  if can_span(suspect) { return spans_a_failure(suspect, pair) }

  keeps_a_failed_pad(pair, suspect) or every other: Pair {
    not (suspect.is_untried(other) and keeps_a_failed_pad(other, suspect))
  }
}

// The rules for the pair of a retest, which follows the retests of `unread`.
pub spec fn is_well_chosen(pair: Pair, suspect: Suspect, unread: [Pair]) -> Bool {
  may_take(pair, suspect) and every other: Pair {
    if may_take(other, suspect) {
      trouble_of(pair, suspect.failed, unread) <= trouble_of(other, suspect.failed, unread)
    }
  }
}

spec fn keeps_a_failed_pad(pair: Pair, suspect: Suspect) -> Bool {
  any failure in suspect.failed {
    any pad in [failure.low, failure.high] { pad == pair.low or pad == pair.high }
  }
}

// Returns the least troubled untried pair that spans a failure.
fn spanning_pair(suspect: Suspect, pads: [Pad], tried: Set<Pair>, troubles: Troubles) -> Pair? {
  proved require suspect.has_no_stray_pad(),
    every pad: Pad { pads.has(pad) == suspect.pads.has(pad) }
  proved require troubles.are_in_order(pads), pads.all_distinct(pad => pad)
  proved require every pair: Pair {
    tried.has(pair) == (suspect.failed.has(pair) or suspect.passed.has(pair))
  }

  claim if result is some(pair) { suspect.is_untried(pair) and spans_a_failure(suspect, pair) }
  claim every other: Pair {
    if suspect.is_untried(other) and spans_a_failure(suspect, other) {
      troubles.is_no_worse(result, other)
    }
  }

  groups = Groups(pads, suspect.passed)
  members = groups.members
  to_span = sides_to_span(suspect, groups)
  prove every _, group in members { troubles.are_in_order(group) }

  var best: Pair? = none
  for sides in to_span {
    invariant if best is some(found) {
      suspect.is_untried(found) and spans_a_failure(suspect, found)
    }

    invariant every done in to_span {
      _rest.has(done) or beats_all(best, members[done.left], members[done.right], tried, troubles)
    }

    pair = best_untried(members[sides.left], members[sides.right], tried, troubles) else continue
    best = troubles.better(best, pair)
  }

  best
}
