// Chooses the pad pair for a net's next retest.
//
// A break splits a net in two, and any pair on one side of it passes. So the choice matters: only a
// pair that spans the suspected break can tell a false open from a real one.
import ./islands { are_linked, can_span, label_islands, spans_a_failure }
import ./nets { Pad, Pair, Suspect }
import ./troubles { Troubles }
import ./verdicts

// Returns a pair that the sweep didn't try, or none if there's none that is worth a retest.
// `unread` has the pairs of the earlier retests, which gave no reading.
pub fn choose(suspect: Suspect, unread: [Pair]) -> Pair? {
  proved require suspect.has_no_stray_pad()  // Each measured pad is looked up among the net's.
  claim if result is some(pair) { suspect.is_untried(pair) }
  claim (result is not none) == is_worth_retesting(suspect)
  claim if can_span(suspect) { result is some(pair) and spans_a_failure(suspect, pair) }

  tried = Set.of(suspect.failed + suspect.passed)
  troubles = Troubles(suspect, unread)
  pads = troubles.least_first(suspect.pads)
  if spanning_pair(suspect, pads, tried, troubles) is some(pair) { return pair }

  // The sweep has confirmed this open, and a pass that spans none of its failures would clear the
  // net without refuting any of them.
  if verdicts.has_different_pairs(suspect.failed) { return none }

  ends = pads.filter(pad => suspect.failed.any(pair => pad == pair.low or pad == pair.high))
  best_untried(ends, pads, tried, troubles) else best_untried(pads, pads, tried, troubles)
}

// A net that failed on one pair is retested on any pair that's left. One that failed on two is only
// retested on a pair that spans a failure.
pub spec fn is_worth_retesting(suspect: Suspect) -> Bool {
  if verdicts.failed_on_two_pairs(suspect, []) {
    can_span(suspect)
  } else {
    not suspect.has_tried_all()
  }
}

// Returns the least troubled untried pair that has a pad in the island at each end of some failed
// pair. An island is a group of pads that the sweep's passes connect.
fn spanning_pair(suspect: Suspect, pads: [Pad], tried: Set<Pair>, troubles: Troubles) -> Pair? {
  proved require suspect.has_no_stray_pad(),
    every pad: Pad { pads.has(pad) == suspect.pads.has(pad) }
  proved require every pair: Pair {
    tried.has(pair) == (suspect.failed.has(pair) or suspect.passed.has(pair))
  }

  claim if result is some(pair) { suspect.is_untried(pair) and spans_a_failure(suspect, pair) }
  claim if result is none { not can_span(suspect) }

  island_of = label_islands(pads, suspect.passed)
  islands = pads.group_by(pad => island_of[pad])
  prove every label, island in islands {
    every pad: Pad {
      island.has(pad) == (pads.has(pad) and island_of[pad] == label)
    }
  }

  // Many failures may lie between the same two islands, which only need one search.
  gaps = Set.of(suspect.failed.map(pair => (island_of[pair.low], island_of[pair.high])))
  prove every pair: Pair {
    if suspect.is_untried(pair) {
      spans_a_failure(suspect, pair)
        == any gap in gaps { joins(pair, islands[gap.0], islands[gap.1]) }
    }
  } by {
    prove every failure in suspect.failed {
      gaps.has((island_of[failure.low], island_of[failure.high]))
    }
  }

  var best: Pair? = none
  for (from, to) in gaps {
    invariant if best is some(found) {
      suspect.is_untried(found) and spans_a_failure(suspect, found)
    }

    invariant if best is none {
      every gap in gaps {
        if not _rest.has(gap) {
          every other: Pair {
            tried.has(other) or not joins(other, islands[gap.0], islands[gap.1])
          }
        }
      }
    }

    pair = best_untried(islands[from], islands[to], tried, troubles) else continue
    best = troubles.better(best, pair)
  }

  best
}

// Returns the least troubled untried pair that has a pad from each list. Both lists have their
// least troubled pads first.
fn best_untried(left: [Pad], right: [Pad], tried: Set<Pair>, troubles: Troubles) -> Pair? {
  claim if result is some(pair) { not tried.has(pair) and joins(pair, left, right) }
  claim if result is none {
    every pair: Pair { tried.has(pair) or not joins(pair, left, right) }
  }

  var best: Pair? = none
  for a in left {
    b = right.first_where(pad => pad != a and not tried.has(Pair(a, pad))) else continue
    best = troubles.better(best, Pair(a, b))

    // No later pad can do better. This saves walking a large island once for each of its gaps.
    if b == right[0] { break }
  }

  best
}

spec fn joins(pair: Pair, left: [Pad], right: [Pad]) -> Bool {
  (left.has(pair.low) and right.has(pair.high)) or (left.has(pair.high) and right.has(pair.low))
}
