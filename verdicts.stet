// Decides what a net's measurements show.
import ./nets { Pair, Suspect }

// A retest has no reading if the head couldn't be placed, or the meter didn't answer.
pub type Reading = passed | failed | no_reading

pub data Retest { pair: Pair, reading: Reading }

pub type Verdict = clean | confirmed_open | unresolved(Reason)
pub type Reason = no_untried_pair | limit_reached | no_spanning_pair | no_readings

// A package with no grants can't ask whether its program was canceled, so it counts instead.
const most_unread_in_a_row = 50

// Returns why the net may have no more retests, whatever pairs are left, or none if it may.
pub fn reason_to_stop(suspect: Suspect, retests: [Retest]) -> Reason? {
  claim (result == :limit_reached) == (retests.size >= suspect.limit)
  claim (result == :no_readings)
    == (retests.size < suspect.limit and have_readings_stopped(retests))
  claim result is none | some(:limit_reached) | some(:no_readings)

  if retests.size >= suspect.limit { return :limit_reached }
  if retests.size < most_unread_in_a_row { return none }

  latest = retests.last_items(most_unread_in_a_row)
  if latest.all(retest => retest.reading == :no_reading) { :no_readings } else { none }
}

// Returns the verdict that the retests support, or none if they don't settle it. Failures in the
// sweep never do, however many there are, since one dirty pad can cause them all.
pub fn judge(suspect: Suspect, retests: [Retest]) -> Verdict? {
  claim (result == :clean) == has_pass(retests)
  claim (result == :confirmed_open) == (has_new_failure(suspect, retests) and not has_pass(retests))
  claim result is not some(:unresolved(_))

  if retests.any(retest => retest.reading == :passed) { return :clean }

  is_confirmed = retests.any(
    retest => retest.reading == :failed and suspect.failed.any(pair => pair != retest.pair)
  )

  if is_confirmed { :confirmed_open } else { none }
}

// The pairs of the retests that gave this reading, in order.
pub fn pairs_with(retests: [Retest], reading: Reading) -> List<Pair> {
  claim result == read_as(retests, reading)

  retests.filter(retest => retest.reading == reading).map(retest => retest.pair)
}

pub fn has_different_pairs(pairs: [Pair]) -> Bool {
  claim result == any a in pairs {
    any b in pairs { a != b }
  }

  pairs.any(pair => pair != pairs[0])
}

// Whether the last 50 retests gave no reading.
pub spec fn have_readings_stopped(retests: [Retest]) -> Bool {
  retests.size >= 50
    and every at in retests.size - 50..retests.size { retests[at].reading == :no_reading }
}

// Whether no retest ran past the limit, or after the readings had stopped.
pub spec fn stopped_in_time(suspect: Suspect, retests: [Retest]) -> Bool {
  retests.size <= suspect.limit
    and every at in 0..retests.size { not have_readings_stopped(retests[..at]) }
}

pub spec fn has_to_stop(suspect: Suspect, retests: [Retest]) -> Bool {
  retests.size == suspect.limit or have_readings_stopped(retests)
}

// Whether a retest of this pair has given a reading.
pub spec fn has_been_read(pair: Pair, retests: [Retest]) -> Bool {
  any retest in retests { retest.pair == pair and retest.reading != :no_reading }
}

pub spec fn has_pass(retests: [Retest]) -> Bool {
  any retest in retests { retest.reading == :passed }
}

// Whether a retest failed, on a different pair from one that failed in the sweep.
pub spec fn has_new_failure(suspect: Suspect, retests: [Retest]) -> Bool {
  any retest in retests {
    retest.reading == :failed and any pair in suspect.failed { pair != retest.pair }
  }
}

// Whether two different pairs failed in the sweep.
pub spec fn failed_on_two_pairs(suspect: Suspect) -> Bool {
  any a in suspect.failed {
    any b in suspect.failed { a != b }
  }
}

pub spec fn read_as(retests: [Retest], reading: Reading) -> [Pair] {
  claim every pair: Pair {
    result.has(pair) == any retest in retests { retest.pair == pair and retest.reading == reading }
  }

  retests.filter(retest => retest.reading == reading).map(retest => retest.pair)
}
