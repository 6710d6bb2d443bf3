// Takes a retest's reading on a net of either kind, and says when its retests have to stop.
import ./nets { Pair, Suspect }

// A retest has no reading if the head couldn't be placed, or the meter didn't answer.
pub type Reading = passed | failed | no_reading

pub data Retest { pair: Pair, reading: Reading }

// This is a function of its own so that claims can count its calls.
pub fn run_action(pair: Pair, action: fn(Pair) -> Reading) -> Retest {
  Retest { pair, reading: action(pair) }
}

// A package with no grants can't ask whether its program was canceled, so it counts instead.
const most_unread_in_a_row = 50

// Whether the net may have another retest, if it has a pair left for one.
pub fn may_retest(suspect: Suspect, retests: [Retest]) -> Bool {
  claim result == (retests.size < suspect.limit and not have_readings_stopped(retests))

  if retests.size >= suspect.limit { return false }
  if retests.size < most_unread_in_a_row { return true }

  retests.last_items(most_unread_in_a_row).any(retest => retest.reading != :no_reading)
}

// The pairs of the retests that gave this reading, in order.
pub fn pairs_with(retests: [Retest], reading: Reading) -> List<Pair> {
  claim result == read_as(retests, reading)

  retests.filter(retest => retest.reading == reading).map(retest => retest.pair)
}

// Whether the last 50 retests gave no reading.
pub spec fn have_readings_stopped(retests: [Retest]) -> Bool {
  retests.size >= 50
    and every at in retests.size - 50..retests.size { retests[at].reading == :no_reading }
}

// Whether no retest ran past the limit, or after the readings had stopped.
pub spec fn stopped_in_time(suspect: Suspect, retests: [Retest]) -> Bool {
  retests.size <= suspect.limit
    and every at in 0..retests.size { not have_readings_stopped(retests[..at]) }
}

pub spec fn has_to_stop(suspect: Suspect, retests: [Retest]) -> Bool {
  retests.size == suspect.limit or have_readings_stopped(retests)
}

// Whether a retest of this pair has given a reading.
pub spec fn has_been_read(pair: Pair, retests: [Retest]) -> Bool {
  any retest in retests { retest.pair == pair and retest.reading != :no_reading }
}

pub spec fn read_as(retests: [Retest], reading: Reading) -> [Pair] {
  claim every pair: Pair {
    result.has(pair) == any retest in retests { retest.pair == pair and retest.reading == reading }
  }

  retests.filter(retest => retest.reading == reading).map(retest => retest.pair)
}
