// Decides what a net's measurements show.
import ./nets { Pair, Suspect }

// A retest has no reading if the head couldn't be placed, or the meter didn't answer.
pub type Reading = passed | failed | no_reading

pub data Retest { pair: Pair, reading: Reading }

pub type Verdict = clean | confirmed_open | unresolved(Reason)
pub type Reason = no_untried_pair | limit_reached

// Returns the verdict that the measurements support, or none if they don't settle it.
pub fn judge(suspect: Suspect, retests: [Retest]) -> Verdict? {
  claim (result == :clean) == has_pass(retests)
  claim (result == :confirmed_open)
    == (failed_on_two_pairs(suspect, retests) and not has_pass(retests))
  claim result is not some(:unresolved(_))

  if retests.any(retest => retest.reading == :passed) { return :clean }

  failures =
    suspect.failed + retests.filter(retest => retest.reading == :failed).map(retest => retest.pair)
  if has_different_pairs(failures) { :confirmed_open } else { none }
}

pub fn has_different_pairs(pairs: [Pair]) -> Bool {
  claim result == any a in pairs {
    any b in pairs { a != b }
  }

  pairs.any(pair => pair != pairs[0])
}

pub spec fn has_pass(retests: [Retest]) -> Bool {
  any retest in retests { retest.reading == :passed }
}

pub spec fn failed_on_two_pairs(suspect: Suspect, retests: [Retest]) -> Bool {
  any a: Pair {
    any b: Pair {
      a != b and has_failed(a, suspect, retests) and has_failed(b, suspect, retests)
    }
  }
}

spec fn has_failed(pair: Pair, suspect: Suspect, retests: [Retest]) -> Bool {
  suspect.failed.has(pair)
    or any retest in retests { retest.pair == pair and retest.reading == :failed }
}
