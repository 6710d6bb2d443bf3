// Groups a net's pads into islands, which the sweep's passes connect.
import graph
import ./nets { Pad, Pair, Suspect }

// Whether these are the same pad, or a chain of the pairs leads from one to the other.
pub spec fn are_linked(pairs: [Pair], a: Pad, b: Pad) -> Bool {
  opaque

  last = pairs.last() else return a == b
  rest = pairs[..pairs.size - 1]
  are_linked(rest, a, b)
    or (are_linked(rest, a, last.low) and are_linked(rest, last.high, b))
    or (are_linked(rest, a, last.high) and are_linked(rest, last.low, b))
}

// Whether the sweep's passes link one pad of the pair to each end of some failed pair.
pub spec fn spans_a_failure(suspect: Suspect, pair: Pair) -> Bool {
  opaque

  passed = suspect.passed
  any failure in suspect.failed {
    (are_linked(passed, pair.low, failure.low) and are_linked(passed, pair.high, failure.high))
      or (are_linked(passed, pair.high, failure.low) and are_linked(passed, pair.low, failure.high))
  }
}

// Whether any pair that the sweep didn't try spans a failure.
pub spec fn can_span(suspect: Suspect) -> Bool {
  any pair: Pair { suspect.is_untried(pair) and spans_a_failure(suspect, pair) }
}

// Gives two pads the same label exactly when they're linked.
pub fn label_islands(pads: [Pad], connected: [Pair]) -> Map<Pad, Int> {
  proved require every pair in connected { pads.has(pair.low) and pads.has(pair.high) }
  claim every pad in pads { result.has(pad) }
  claim every a in pads {
    every b in pads { (result[a] == result[b]) == are_linked(connected, a, b) }
  }

  var positions = Map<Pad, Size>(), sets = graph.UnionFind.new()
  for position, pad in pads {
    invariant every done in pads[..position] { positions.has(done) }
    invariant every done, at in positions { at < position and pads[at] == done }

    positions[pad] = position
  }

  for at, pair in connected {
    invariant every a in pads {
      every b in pads {
        (sets.smallest_in_set(positions[a]) == sets.smallest_in_set(positions[b]))
          == are_linked(connected[..at], a, b)
      }
    }

    _ = sets.union(positions[pair.low], positions[pair.high])
  }

  labels = sets.labels(pads.size)
  Map.of(pads, pad => (pad, Int(labels[positions[pad]])))
}
