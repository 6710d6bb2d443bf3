// Groups a net's pads into islands, which the sweep's passes connect.
import graph
import ./nets { Pad, Pair, Suspect }

// Whether these are the same pad, or a chain of the pairs leads from one to the other.
pub spec fn are_linked(pairs: [Pair], a: Pad, b: Pad) -> Bool {
  opaque

  last = pairs.last() else return a == b
  rest = pairs[..pairs.size - 1]
  are_linked(rest, a, b)
    or (are_linked(rest, a, last.low) and are_linked(rest, last.high, b))
    or (are_linked(rest, a, last.high) and are_linked(rest, last.low, b))
}

// Whether the passes link one pad of the pair to each end of the failure.
pub spec fn spans(pair: Pair, failure: Pair, passed: [Pair]) -> Bool {
  opaque

  (are_linked(passed, pair.low, failure.low) and are_linked(passed, pair.high, failure.high))
    or (are_linked(passed, pair.high, failure.low) and are_linked(passed, pair.low, failure.high))
}

// The sweep has disproved a failure if its passes link the two ends. A retest of that one would
// pass whatever else is broken, so it only counts if the net's other failures are disproved too.
pub spec fn counts(failure: Pair, suspect: Suspect) -> Bool {
  not are_linked(suspect.passed, failure.low, failure.high)
    or every other in suspect.failed { are_linked(suspect.passed, other.low, other.high) }
}

// Whether the pair spans one of the failures that count.
pub spec fn spans_a_failure(suspect: Suspect, pair: Pair) -> Bool {
  opaque

  any failure in suspect.failed {
    counts(failure, suspect) and spans(pair, failure, suspect.passed)
  }
}

// Whether any pair that the sweep didn't try spans a failure.
pub spec fn can_span(suspect: Suspect) -> Bool {
  any pair: Pair { suspect.is_untried(pair) and spans_a_failure(suspect, pair) }
}

// Whether the pair has a pad from each list.
pub spec fn joins(pair: Pair, left: [Pad], right: [Pad]) -> Bool {
  (left.has(pair.low) and right.has(pair.high)) or (left.has(pair.high) and right.has(pair.low))
}

// Whether every two of these pads are in `pads`, in the same order.
pub spec fn keeps_order(island: [Pad], pads: [Pad]) -> Bool {
  every j in 0..island.size {
    every i in 0..j {
      any late in 0..pads.size {
        any early in 0..late { pads[early] == island[i] and pads[late] == island[j] }
      }
    }
  }
}

pub data Islands {
  members: Map<Int, List<Pad>>,  // Each island's pads, by its label.
  gaps: Set<(Int, Int)>,  // The labels at the ends of each failure that counts. Many may share one.
}

// `pads` has the net's pads, in the order that each island is to list them.
pub fn Islands.new(suspect: Suspect, pads: [Pad]) -> Islands {
  proved require suspect.has_no_stray_pad(),
    every pad: Pad { pads.has(pad) == suspect.pads.has(pad) }
  claim every _, island in result.members { keeps_order(island, pads) }
  claim every gap in result.gaps { result.members.has(gap.0) and result.members.has(gap.1) }
  claim every pair: Pair {
    (pads.has(pair.low) and pads.has(pair.high) and spans_a_failure(suspect, pair))
      == any gap in result.gaps { joins(pair, result.members[gap.0], result.members[gap.1]) }
  }

  label_of = label_islands(pads, suspect.passed)
  members = group_by_label(pads, label_of)
  gaps = find_gaps(suspect.failed, label_of)
  prove every failure in suspect.failed {
    if counts(failure, suspect) { gaps.has((label_of[failure.low], label_of[failure.high])) }
  }

  prove every gap in gaps {
    any failure in suspect.failed {
      counts(failure, suspect)
        and gap.0 == label_of[failure.low]
        and gap.1 == label_of[failure.high]
    }
  }

  prove every failure in suspect.failed {
    members.has(label_of[failure.low]) and members.has(label_of[failure.high])
  }

  prove every failure in suspect.failed {
    every pair: Pair {
      joins(pair, members[label_of[failure.low]], members[label_of[failure.high]])
        == (pads.has(pair.low) and pads.has(pair.high) and spans(pair, failure, suspect.passed))
    }
  }

  Islands { members, gaps }
}

// Gives two pads the same label exactly when they're linked. The label is their island's first pad.
pub fn label_islands(pads: [Pad], connected: [Pair]) -> Map<Pad, Pad> {
  proved require every pair in connected { pads.has(pair.low) and pads.has(pair.high) }
  claim every pad: Pad { result.has(pad) == pads.has(pad) }
  claim every a in pads {
    every b in pads { (result[a] == result[b]) == are_linked(connected, a, b) }
  }

  claim every pad in pads { pads.has(result[pad]) and result[result[pad]] == result[pad] }

  var positions = Map<Pad, Size>(), sets = graph.UnionFind.new()
  for position, pad in pads {
    invariant every done in pads[..position] { positions.has(done) }
    invariant every done, at in positions { at < position and pads[at] == done }

    positions[pad] = position
  }

  for at, pair in connected {
    invariant every a in pads {
      every b in pads {
        (sets.smallest_in_set(positions[a]) == sets.smallest_in_set(positions[b]))
          == are_linked(connected[..at], a, b)
      }
    }

    invariant every a in pads {
      root = sets.smallest_in_set(positions[a])
      0 <= root <= positions[a]
        and positions[pads[root]] == root
        and sets.smallest_in_set(root) == root
    }

    _ = sets.union(positions[pair.low], positions[pair.high])
  }

  labels = sets.labels(pads.size)
  Map.of(pads, pad => (pad, pads[labels[positions[pad]]]))
}

// Returns the labels at the ends of the failures that lie between two islands, or of them all if
// none does.
fn find_gaps(failed: [Pair], label_of: Map<Pad, Int>) -> Set<(Int, Int)> {
  spec has_between = any pair in failed { label_of[pair.low] != label_of[pair.high] }

  proved require every pair in failed { label_of.has(pair.low) and label_of.has(pair.high) }
  claim every gap in result {
    (gap.0 != gap.1 or not has_between)
      and any pair in failed { gap.0 == label_of[pair.low] and gap.1 == label_of[pair.high] }
  }

  ends = failed.map(pair => (label_of[pair.low], label_of[pair.high]))
  between = ends.filter(((from, to)) => from != to)
  Set.of(if between.is_empty() { ends } else { between })
}

pub fn group_by_label(pads: [Pad], label_of: Map<Pad, Int>) -> Map<Int, List<Pad>> {
  proved require every pad in pads { label_of.has(pad) }
  claim every pad in pads { result.has(label_of[pad]) }
  claim every label, island in result {
    every pad: Pad {
      island.has(pad) == (pads.has(pad) and label_of[pad] == label)
    }
  }

  claim every _, island in result { not island.is_empty() and keeps_order(island, pads) }

  pads.group_by(pad => label_of[pad])
}
