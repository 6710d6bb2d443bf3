// Builds the nets that the tests and scripts use. Each is called N, and has pads 1 to `pad_count`.
import retest { Pad, Pair, Reading, Retest, Suspect }

pub fn swept(
  pad_count: Size,
  take failed: List<Pair>,
  take passed: List<Pair> = [],
  limit: Size = 9,
) -> Suspect {
  Suspect { net: "N", pads: pads_up_to(pad_count), failed, passed, limit }
}

// A net that was swept from each pad to the next. `failed_at` has the lower pad of each failure.
pub fn chain(pad_count: Size, failed_at: [Pad], limit: Size = 9) -> Suspect {
  swept_as(:chain, pad_count, limit, pair => failed_at.has(pair.low))
}

// A star was swept from pad 1 to each other pad, and a mesh on every pair.
pub type Layout = chain | star | mesh

pub fn swept_as(
  layout: Layout,
  pad_count: Size,
  limit: Size,
  has_failed: fn(Pair) -> Bool,
) -> Suspect {
  pads = pads_up_to(pad_count)
  pairs = match layout {
    :chain => pads[1..].map(pad => Pair(pad - 1, pad))
    :star => pads[1..].map(pad => Pair(1, pad))
    :mesh => all_pairs(pads)
  }

  swept(pad_count, pairs.filter(has_failed), pairs.filter(pair => not has_failed(pair)), limit)
}

// A ground net of 20,000 pads, which failed on one link in every hundred.
pub fn ground(limit: Size) -> Suspect {
  swept_as(:chain, 20_000, limit, pair => pair.low % 100 == 0)
}

pub fn named(net: Str, take suspect: Suspect) -> Suspect { Suspect { ..suspect, net } }

// Each pair of these pads once, even if a pad is listed twice.
pub fn all_pairs(pads: [Pad]) -> List<Pair> {
  rising = Set.of(pads).keys().sorted()
  rising.flat_map(high => rising.filter(low => low < high).map(low => Pair(low, high)))
}

pub fn retested(a: Pad, b: Pad, reading: Reading) -> Retest { Retest { pair: Pair(a, b), reading } }

fn pads_up_to(pad_count: Size) -> List<Pad> { List.filled_by(pad_count, i => i + 1) }
