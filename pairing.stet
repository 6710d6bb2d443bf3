// Chooses the pad pair for a net's next retest.
//
// A break splits a net in two, and any pair on one side of it passes. So the choice matters: only a
// pair that spans the suspected break can tell a false open from a real one.
import graph
import ./nets { Pad, Pair, Suspect }
import ./troubles { Troubles }
import ./verdicts

// Returns a pair that the sweep didn't try, or none if there's none that is worth a retest.
// `unread` has the pairs of the earlier retests, which gave no reading.
pub fn choose(suspect: Suspect, unread: [Pair]) -> Pair? {
  proved require suspect.has_no_stray_pad()  // Each measured pad is looked up among the net's.
  claim if result is some(pair) { suspect.is_untried(pair) }
  claim if result is none and not verdicts.has_different_pairs(suspect.failed) {
    suspect.has_tried_all()
  }

  tried = Set.of(suspect.failed + suspect.passed)
  troubles = Troubles(suspect, unread)
  pads = troubles.least_first(suspect.pads)
  if spanning_pair(suspect, pads, tried, troubles) is some(pair) { return pair }

  // The sweep has confirmed this open, and a pass that spans none of its failures would clear the
  // net without refuting any of them.
  if verdicts.has_different_pairs(suspect.failed) { return none }

  ends = pads.filter(pad => suspect.failed.any(pair => pad == pair.low or pad == pair.high))
  best_untried(ends, pads, tried, troubles) else best_untried(pads, pads, tried, troubles)
}

// Returns the least troubled untried pair that has a pad in the island at each end of some failed
// pair. An island is a group of pads that the sweep's passes connect.
fn spanning_pair(suspect: Suspect, pads: [Pad], tried: Set<Pair>, troubles: Troubles) -> Pair? {
  claim if result is some(pair) {
    pads.has(pair.low) and pads.has(pair.high) and not tried.has(pair)
  }

  island_of = label_islands(pads, suspect.passed)
  islands = pads.group_by(pad => island_of[pad])

  // Many failures may lie between the same two islands, which only need one search.
  gaps = Set.of(suspect.failed.map(pair => (island_of[pair.low], island_of[pair.high])))
  var best: Pair? = none
  for (from, to) in gaps {
    pair = best_untried(islands[from], islands[to], tried, troubles) else continue
    best = troubles.better(best, pair)
  }

  best
}

// Gives two pads the same label if a chain of these pairs connects them.
fn label_islands(pads: [Pad], connected: [Pair]) -> Map<Pad, Int> {
  var positions = Map<Pad, Size>(), sets = graph.UnionFind.new()
  for position, pad in pads { positions[pad] = position }
  for pair in connected { _ = sets.union(positions[pair.low], positions[pair.high]) }

  labels = sets.labels(pads.size)
  Map.of(pads, pad => (pad, Int(labels[positions[pad]])))
}

// Returns the least troubled untried pair that has a pad from each list. Both lists have their
// least troubled pads first.
fn best_untried(left: [Pad], right: [Pad], tried: Set<Pair>, troubles: Troubles) -> Pair? {
  claim if result is some(pair) {
    not tried.has(pair)
      and ((left.has(pair.low) and right.has(pair.high))
        or (left.has(pair.high) and right.has(pair.low)))
  }

  claim if result is none {
    every a in left {
      every b in right { a == b or tried.has(Pair(a, b)) }
    }
  }

  var best: Pair? = none
  for a in left {
    b = right.first_where(pad => pad != a and not tried.has(Pair(a, pad))) else continue
    best = troubles.better(best, Pair(a, b))

    // No later pad can do better. This saves walking a large island once for each of its gaps.
    if b == right[0] { break }
  }

  best
}
