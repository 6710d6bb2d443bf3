// Counts the trouble that a net's pads and pairs have given.
import ./nets { Pad, Pair }
import ./preferences { ExactTrouble, PadTrouble, PairTrouble }

// A pair's trouble, by the rules. A failed pair counts once, however often it's listed.
pub spec fn trouble_of(pair: Pair, failures: [Pair], unread: [Pair]) -> ExactTrouble {
  opaque

  ExactTrouble {
    is_repeat: unread.has(pair),
    unread: times_in(unread, pair.low) + times_in(unread, pair.high),
    failed: times_failed(failures, pair.low) + times_failed(failures, pair.high),
  }
}

spec fn times_in(pairs: [Pair], pad: Pad) -> Int {
  pairs.count(pair => pair.low == pad or pair.high == pad)
}

spec fn times_failed(failures: [Pair], pad: Pad) -> Int {
  times_in(SpecSet.of(failures).keys(), pad)
}

pub type Troubles {
  pub readonly failed_pairs: Set<Pair> = Set(),
  unread_pairs: Set<Pair> = Set(),
  failed: Map<Pad, Int> = Map(),
  unread: Map<Pad, Int> = Map(),
}

pub fn Troubles.new(failures: [Pair], unread: [Pair]) -> Troubles {
  claim result.are_of(failures, unread)
  claim every pair: Pair { result.sum_for(pair) == trouble_of(pair, failures, unread) }

  var troubles = Troubles {}
  for at, pair in failures {
    invariant troubles.are_of(failures[..at], [])

    proof a_failure_counts_once(failures[..at], pair)
    troubles.add_failure(pair)
  }

  for at, pair in unread {
    invariant troubles.are_of(failures, unread[..at])

    troubles.add_unread(pair)
  }

  troubles
}

pub spec fn Troubles.are_of(self, failures: [Pair], unread: [Pair]) -> Bool {
  (every pair: Pair {
    @failed_pairs.has(pair) == failures.has(pair) and @has_gone_unread(pair) == unread.has(pair)
  })
    and every pad: Pad {
      @of_pad(pad).unread == times_in(unread, pad)
        and @of_pad(pad).failed == times_failed(failures, pad)
    }
}

pub fn Troubles.add_failure(edit self, pair: Pair) {
  if not @failed_pairs.add(pair) { return }

  @failed.increment(pair.low)
  @failed.increment(pair.high)
}

pub fn Troubles.add_unread(edit self, pair: Pair) {
  @unread_pairs.add(pair)
  @unread.increment(pair.low)
  @unread.increment(pair.high)
}

pub fn Troubles.of_pad(self, pad: Pad) -> PadTrouble {
  PadTrouble { unread: @unread.get(pad) else 0, failed: @failed.get(pad) else 0 }
}

pub fn Troubles.has_gone_unread(self, pair: Pair) -> Bool { @unread_pairs.has(pair) }

// The same as `of_pair`, with sums that can't overflow.
pub spec fn Troubles.sum_for(self, pair: Pair) -> ExactTrouble {
  ExactTrouble {
    is_repeat: @has_gone_unread(pair),
    unread: @of_pad(pair.low).unread + @of_pad(pair.high).unread,
    failed: @of_pad(pair.low).failed + @of_pad(pair.high).failed,
  }
}

pub spec fn Troubles.is_no_worse(self, best: Pair?, other: Pair) -> Bool {
  best is some(pair) and @sum_for(pair) <= @sum_for(other)
}

pub spec fn Troubles.are_in_order(self, pads: [Pad]) -> Bool {
  every j in 0..pads.size {
    every i in 0..j { @of_pad(pads[i]) <= @of_pad(pads[j]) }
  }
}

pub fn Troubles.of_pair(self, pair: Pair) -> PairTrouble {
  low = @of_pad(pair.low)
  high = @of_pad(pair.high)
  PairTrouble {
    is_repeat: @has_gone_unread(pair),
    unread: low.unread + high.unread,
    failed: low.failed + high.failed,
  }
}

// Returns each of these pads once, with the least troubled first.
pub fn Troubles.least_first(self, pads: [Pad]) -> List<Pad> {
  claim every pad: Pad { result.has(pad) == pads.has(pad) }
  claim @are_in_order(result) and result.all_distinct(pad => pad)

  Set.of(pads).keys().sorted_by(pad => @of_pad(pad))
}

// Returns the less troubled pair, or `best` if they tie.
pub fn Troubles.better(self, best: Pair?, other: Pair) -> Pair {
  claim result == other or best == result
  claim @sum_for(result) <= @sum_for(other)
  claim if best is some(pair) { @sum_for(result) <= @sum_for(pair) }

  if best is some(pair) and @of_pair(pair) <= @of_pair(other) { pair } else { other }
}

pub proof fn a_failure_counts_once(failures: [Pair], pair: Pair) {
  claim every pad: Pad {
    times_failed(failures + [pair], pad)
      == times_failed(failures, pad)
        + Int(not failures.has(pair) and (pair.low == pad or pair.high == pad))
  }

  earlier = SpecSet.of(failures).keys()
  same_members_same_times(
    SpecSet.of(failures + [pair]).keys(),
    if failures.has(pair) { earlier } else { earlier + [pair] },
  )
}

proof fn same_members_same_times(a: [Pair], b: [Pair]) {
  require a.all_distinct(pair => pair), b.all_distinct(pair => pair)
  require every pair: Pair { a.has(pair) == b.has(pair) }
  claim every pad: Pad { times_in(a, pad) == times_in(b, pad) }

  prove is_permutation(a, b)
}
