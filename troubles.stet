// Ranks a net's pads, and its pairs, by the trouble that they've given.
import ./nets { Pad, Pair, Suspect }

// A number of retests with no reading, and then of failed pairs. Less is better. A pad that has
// gone unread may be out of reach. One that has failed may be dirty, but is likelier to give a
// reading.
pub type Trouble = (Int, Int)

pub type Troubles { unread: Map<Pad, Int>, failed: Map<Pad, Int> }

pub fn Troubles.new(suspect: Suspect, unread: [Pair]) -> Troubles {
  Troubles { unread: count_by_pad(unread), failed: count_by_pad(Set.of(suspect.failed).keys()) }
}

pub fn Troubles.of_pad(self, pad: Pad) -> Trouble {
  (@unread.get(pad) else 0, @failed.get(pad) else 0)
}

pub fn Troubles.of_pair(self, pair: Pair) -> Trouble {
  low = @of_pad(pair.low)
  high = @of_pad(pair.high)
  (low.0 + high.0, low.1 + high.1)
}

// Returns each of these pads once, with the least troubled first.
pub fn Troubles.least_first(self, pads: [Pad]) -> List<Pad> {
  claim every pad: Pad { result.has(pad) == pads.has(pad) }

  Set.of(pads).keys().sorted_by(pad => @of_pad(pad))
}

// Returns the less troubled pair, or `best` if they tie.
pub fn Troubles.better(self, best: Pair?, other: Pair) -> Pair {
  if best is some(pair) and @of_pair(pair) <= @of_pair(other) { pair } else { other }
}

fn count_by_pad(pairs: [Pair]) -> Map<Pad, Int> {
  var counts = Map<Pad, Int>()
  for pair in pairs {
    counts.increment(pair.low)
    counts.increment(pair.high)
  }

  counts
}
