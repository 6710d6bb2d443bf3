// Takes a retest's reading on a net of either kind, and says when its retests have to stop.
import ./findings { Reason }
import ./nets { Pair, Suspect }

// A retest has no reading if the head couldn't be placed, or the meter didn't answer.
pub type Reading = passed | failed | no_reading

pub data Retest { pair: Pair, reading: Reading }

// This is a function of its own so that claims can count its calls.
pub fn run_action(pair: Pair, action: fn(Pair) -> Reading) -> Retest {
  Retest { pair, reading: action(pair) }
}

// A package with no grants can't ask whether its program was canceled, so it counts instead.
const most_unread_in_a_row = 50

// Returns why the net may have no more retests, whatever pairs are left, or none if it may.
pub fn reason_to_stop(suspect: Suspect, retests: [Retest]) -> Reason? {
  claim (result == :limit_reached) == (retests.size >= suspect.limit)
  claim (result == :no_readings)
    == (retests.size < suspect.limit and have_readings_stopped(retests))
  claim result is none | some(:limit_reached) | some(:no_readings)

  if retests.size >= suspect.limit { return :limit_reached }
  if retests.size < most_unread_in_a_row { return none }

  latest = retests.last_items(most_unread_in_a_row)
  if latest.all(retest => retest.reading == :no_reading) { :no_readings } else { none }
}

// The pairs of the retests that gave this reading, in order.
pub fn pairs_with(retests: [Retest], reading: Reading) -> List<Pair> {
  claim result == read_as(retests, reading)

  retests.filter(retest => retest.reading == reading).map(retest => retest.pair)
}

// Whether the last 50 retests gave no reading.
pub spec fn have_readings_stopped(retests: [Retest]) -> Bool {
  retests.size >= 50
    and every at in retests.size - 50..retests.size { retests[at].reading == :no_reading }
}

// Whether no retest ran past the limit, or after the readings had stopped.
pub spec fn stopped_in_time(suspect: Suspect, retests: [Retest]) -> Bool {
  retests.size <= suspect.limit
    and every at in 0..retests.size { not have_readings_stopped(retests[..at]) }
}

pub spec fn has_to_stop(suspect: Suspect, retests: [Retest]) -> Bool {
  retests.size == suspect.limit or have_readings_stopped(retests)
}

// Whether a retest of this pair has given a reading.
pub spec fn has_been_read(pair: Pair, retests: [Retest]) -> Bool {
  any retest in retests { retest.pair == pair and retest.reading != :no_reading }
}

pub spec fn read_as(retests: [Retest], reading: Reading) -> [Pair] {
  claim every pair: Pair {
    result.has(pair) == any retest in retests { retest.pair == pair and retest.reading == reading }
  }

  retests.filter(retest => retest.reading == reading).map(retest => retest.pair)
}
