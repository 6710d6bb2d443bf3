// Lemmas about chains of passes, for the claims about the board.

part of proved

proof fn one_real_failure_can_be_spanned(suspect: Suspect, copper: Copper, untried: Pair) {
  require not suspect.failed.is_empty(), suspect.has_no_stray_pad(), links_every_pad(suspect)
  require every pair in suspect.failed { not is_connected(pair, copper) }
  require every pair in suspect.passed { is_connected(pair, copper) }
  claim if suspect.is_untried(untried)
      and every pair in suspect.failed { pair == suspect.failed[0] } {
    can_span(suspect)
  }

  failure = suspect.failed[0]
  if suspect.is_untried(untried) and every pair in suspect.failed { pair == failure } {
    // The untried pair has a third pad, which is linked to one end. Pair it with the other.
    third = if untried.low == failure.low or untried.low == failure.high {
      untried.high
    } else {
      untried.low
    }

    a_chain_reaches_a_failure(suspect.passed, suspect.failed, third, failure.low)
    far = if are_linked(suspect.passed, third, failure.low) { failure.high } else { failure.low }
    linked_pads_share_copper(suspect.passed, copper)
    a_pad_is_linked_to_itself(suspect.passed, far)

    // The new pair has a pad for each end of the failure.
    prove spans(Pair(third, far), failure, suspect.passed)

    // It lies across a real break, so it didn't pass, and it isn't the one pair that failed.
    prove suspect.is_untried(Pair(third, far))
  }
}

proof fn linked_pads_share_copper(passed: [Pair], copper: Copper) {
  require every pair in passed { is_connected(pair, copper) }
  claim every a: Pad {
    every b: Pad {
      if are_linked(passed, a, b) { copper.get(a) == copper.get(b) }
    }
  }

  if not passed.is_empty() { linked_pads_share_copper(passed[..passed.size - 1], copper) }
}

proof fn a_pad_is_linked_to_itself(pairs: [Pair], pad: Pad) { claim are_linked(pairs, pad, pad) }

proof fn a_pass_links_its_pads(passed: [Pair], pair: Pair) {
  claim if passed.has(pair) { are_linked(passed, pair.low, pair.high) }

  if not passed.is_empty() {
    rest = passed[..passed.size - 1]
    a_pass_links_its_pads(rest, pair)
    a_pad_is_linked_to_itself(rest, pair.low)
    a_pad_is_linked_to_itself(rest, pair.high)
  }
}

proof fn a_chain_reaches_a_failure(passed: [Pair], failed: [Pair], from: Pad, to: Pad) {
  claim if are_linked(passed + failed, from, to) {
    are_linked(passed, from, to) or any failure in failed {
      are_linked(passed, from, failure.low) or are_linked(passed, from, failure.high)
    }
  }

  if failed.last() is some(last) {
    rest = failed[..failed.size - 1]
    a_chain_reaches_a_failure(passed, rest, from, to)
    a_chain_reaches_a_failure(passed, rest, from, last.low)
    a_chain_reaches_a_failure(passed, rest, from, last.high)
  }
}
