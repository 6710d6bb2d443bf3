// Finds the best pair between two lists of pads, without looking at every pair.
import ./groups { joins }
import ./nets { Pad, Pair }
import ./troubles { Troubles }

// Returns the least troubled untried pair that has a pad from each list. Both lists have their
// least troubled pads first.
pub fn best_untried(left: [Pad], right: [Pad], tried: Set<Pair>, troubles: Troubles) -> Pair? {
  proved require troubles.are_in_order(left), troubles.are_in_order(right)
  claim if result is some(pair) { not tried.has(pair) and joins(pair, left, right) }
  claim beats_all(result, left, right, tried, troubles)

  var best: Pair? = none
  for a in left {
    pair = best_untried_with(a, right, tried, troubles) else continue
    best = troubles.better(best, pair)

    // No later pad can do better. This saves walking a large group once for each of its neighbors.
    if a != right[0] and pair == Pair(a, right[0]) and not troubles.has_gone_unread(pair) { break }
  }

  best
}

// Returns the least troubled untried pair of this pad and one of `others`, which are in order.
fn best_untried_with(pad: Pad, others: [Pad], tried: Set<Pair>, troubles: Troubles) -> Pair? {
  proved require troubles.are_in_order(others)
  claim if result is some(pair) { not tried.has(pair) and joins(pair, [pad], others) }
  claim beats_all(result, [pad], others, tried, troubles)

  var repeat: Pair? = none
  for at, other in others {
    invariant if repeat is some(pair) { not tried.has(pair) and joins(pair, [pad], others[..at]) }
    invariant beats_all(repeat, [pad], others[..at], tried, troubles)
    invariant if repeat is some(pair) { troubles.has_gone_unread(pair) }

    if other == pad { continue }

    pair = Pair(pad, other)
    if tried.has(pair) { continue }
    if not troubles.has_gone_unread(pair) { return pair }
    if repeat is none { repeat = pair }
  }

  repeat
}

// Whether `best` is no worse than any untried pair that has a pad from each list.
pub spec fn beats_all(
  best: Pair?,
  left: [Pad],
  right: [Pad],
  tried: Set<Pair>,
  troubles: Troubles,
) -> Bool {
  every other: Pair {
    if joins(other, left, right) and not tried.has(other) { troubles.is_no_worse(best, other) }
  }
}
