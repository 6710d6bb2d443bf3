// Chooses the pair that a trace should measure next.

import ./agendas { Agenda }
import ./groups { failed_retests_between, failures, gap_of, has_failure_between, joins_two_groups }
import ./nets { Pad, Pair, Suspect }
import ./standings { Standing }
import ./troubles { Trouble, Troubles, trouble_of }
import ./verdicts { Retest, has_been_read, read_as }

pub spec fn is_worth_measuring(
  pair: Pair,
  suspect: Suspect,
  retests: [Retest],
  second_look: Bool,
) -> Bool {
  if second_look and has_no_first_look_left(suspect, retests) {
    is_worth_a_second_look(pair, suspect, retests)
  } else {
    is_worth_a_first_look(pair, suspect, retests)
  }
}

pub spec fn is_worth_a_first_look(pair: Pair, suspect: Suspect, retests: [Retest]) -> Bool {
  joins_two_groups(pair, suspect, retests)
    and failed_retests_between(pair, suspect, retests) < 2
    and not failures(suspect, retests).has(pair)
}

pub spec fn is_worth_a_second_look(pair: Pair, suspect: Suspect, retests: [Retest]) -> Bool {
  joins_two_groups(pair, suspect, retests)
    and failed_retests_between(pair, suspect, retests) < 2
    and suspect.failed.has(pair)
    and not has_been_read(pair, retests)
}

pub spec fn has_no_first_look_left(suspect: Suspect, retests: [Retest]) -> Bool {
  opaque

  every pair: Pair { not is_worth_a_first_look(pair, suspect, retests) }
}

pub spec fn is_finished(suspect: Suspect, retests: [Retest], second_look: Bool) -> Bool {
  opaque

  every pair: Pair { not is_worth_measuring(pair, suspect, retests, second_look) }
}

// The rules for the pair that's measured after these retests.
pub spec fn is_well_chosen(
  pair: Pair,
  suspect: Suspect,
  retests: [Retest],
  second_look: Bool,
) -> Bool {
  opaque

  is_worth_measuring(pair, suspect, retests, second_look) and every other: Pair {
    if is_worth_measuring(other, suspect, retests, second_look) {
      rank(pair, suspect, retests) <= rank(other, suspect, retests)
    }
  }
}

// A lower rank is preferred.
spec fn rank(pair: Pair, suspect: Suspect, retests: [Retest]) -> (Bool, Int, Bool, Int) {
  (is_repeat, unread, failed) =
    trouble_of(pair, failures(suspect, retests), read_as(retests, :no_reading))
  (is_repeat, unread, not has_failure_between(pair, suspect, retests), failed)
}

// Where a trace stands, and what its earlier searches found. Until a pass, a retest can only make
// the pairs outside its own gap worse. So the best that a search finds is a floor, and that search
// needn't be made again while another has something better.
pub type Survey {
  pub readonly standing: Standing,
  agenda: Agenda,
  partners: Map<Pad, Partners> = Map(),
}

// What's left for a pad to pair with, in the groups that its own has no gap with.
type Partners = none_left | no_better_than(Trouble)

pub fn Survey.new(suspect: Suspect) -> Survey {
  standing = Standing(suspect)
  Survey { agenda: list_gaps(standing), standing }
}

// Takes in the last of these retests.
pub fn Survey.update(edit self, suspect: Suspect, retests: [Retest]) {
  @standing.update(suspect, retests)

  retest = retests[retests.size - 1]
  if retest.reading == :passed {
    @agenda = list_gaps(@standing)
    @partners.clear()
  } else if gap_of(retest.pair, @standing.groups.leader_of) is some(ends) {
    _ = refresh(edit @agenda, ends, @standing)
  }
}

// Returns the best pair that's still worth measuring.
pub fn Survey.next_pair(edit self, suspect: Suspect, second_look: Bool) -> Pair? {
  across = best_across_a_gap(edit @agenda, @standing)
  elsewhere = best_elsewhere(edit @partners, @standing)
  first_look = @standing.prefer(across, elsewhere)
  if first_look is not none or not second_look { return first_look }

  @standing.best_second_look(suspect.failed)
}

fn list_gaps(standing: Standing) -> Agenda {
  var agenda = Agenda()
  for ends, _ in standing.groups.gaps { _ = refresh(edit agenda, ends, standing) }
  agenda
}

// Returns the best pair across this gap, and makes its rank the gap's floor.
fn refresh(edit agenda: Agenda, ends: Pair, standing: Standing) -> Pair? {
  best = standing.best_across(ends)
  if best is some(pair) { agenda.set(ends, standing.rank_of(pair)) } else { agenda.remove(ends) }
  best
}

// Returns the best pair that hasn't failed, across an open gap. A retest only dates the floors of
// the gaps beside its two groups, so on average there are no more than those to refresh.
fn best_across_a_gap(edit agenda: Agenda, standing: Standing) -> Pair? {
  loop {
    (ends, lowest) = try agenda.first()
    best = refresh(edit agenda, ends, standing) else continue
    if standing.rank_of(best) <= lowest { return best }
  }
}

// Returns the least troubled pair between groups that have no gap. Any of their pads would do, so
// only the best of each competes.
fn best_elsewhere(edit partners: Map<Pad, Partners>, standing: Standing) -> Pair? {
  troubles = standing.troubles
  pads = standing.best_pads()
  var best: Pair? = none
  for pad in pads {
    if partners.get(pad) is some(known) and not may_beat(best, pad, known, troubles) { continue }

    partner = pads.first_where(other => standing.groups.are_unexplored(pad, other)) else {
      partners[pad] = :none_left
      continue
    }

    partners[pad] = :no_better_than(troubles.of_pad(partner))
    best = troubles.better(best, Pair(pad, partner))
    if partner == pads[0] { break }  // No later pad can do better.
  }

  best
}

// Whether this pad and one of its partners might be less troubled than `best`.
fn may_beat(best: Pair?, pad: Pad, partners: Partners, troubles: Troubles) -> Bool {
  :no_better_than(floor) = partners else return false
  pair = best else return true
  own = troubles.of_pad(pad)
  (false, own.0 + floor.0, own.1 + floor.1) < troubles.of_pair(pair)
}
