// Defines the terms in which the rules for a trace are stated. Only claims use these, so they can
// be slow and plain.
import ../groups { are_linked, spans }
import ../nets { Pair, Suspect }
import ../readings { Retest, read_as }

// The pairs that have passed, in the sweep or in a retest.
pub spec fn passes(suspect: Suspect, retests: [Retest]) -> [Pair] {
  suspect.passed + read_as(retests, :passed)
}

// The pairs that have failed, in the sweep or in a retest.
pub spec fn failures(suspect: Suspect, retests: [Retest]) -> [Pair] {
  suspect.failed + read_as(retests, :failed)
}

// Whether the pair's pads are on the net, and in different groups.
pub spec fn joins_two_groups(pair: Pair, suspect: Suspect, retests: [Retest]) -> Bool {
  suspect.pads.has(pair.low)
    and suspect.pads.has(pair.high)
    and not are_linked(passes(suspect, retests), pair.low, pair.high)
}

// Whether any pair has failed between the groups of this pair's pads.
pub spec fn has_failure_between(pair: Pair, suspect: Suspect, retests: [Retest]) -> Bool {
  opaque

  any failure in failures(suspect, retests) { spans(pair, failure, passes(suspect, retests)) }
}

// Whether two different pairs have failed between those groups, at least one of them in a retest.
pub spec fn is_shown_apart(pair: Pair, suspect: Suspect, retests: [Retest]) -> Bool {
  opaque

  passed = passes(suspect, retests)
  any retested in read_as(retests, :failed) {
    spans(pair, retested, passed) and any other in failures(suspect, retests) {
      other != retested and spans(pair, other, passed)
    }
  }
}

// How many retests have failed between those groups.
pub spec fn failed_retests_between(pair: Pair, suspect: Suspect, retests: [Retest]) -> Int {
  opaque

  passed = passes(suspect, retests)
  retests.count(retest => retest.reading == :failed and spans(pair, retest.pair, passed))
}

pub spec fn are_on_net(retests: [Retest], suspect: Suspect) -> Bool {
  every retest in retests {
    suspect.pads.has(retest.pair.low) and suspect.pads.has(retest.pair.high)
  }
}
