// Chooses the pair that a trace should measure next.

part proofs/candidates

import ../groups { leaders_joined_by }
import ../nets { Pad, Pair, Suspect }
import ../preferences { ExactRank, ExactTrouble, PadTrouble, PairTrouble, Rank }
import ../readings { Retest, has_been_read, read_as }
import ../troubles { Troubles, trouble_of }
import ./agendas { Agenda, Item }
import ./gaps { leaders_stand_for_groups }
import ./standings { Standing }
import ./terms {
  are_on_net, failed_retests_between, failures, has_failure_between, joins_two_groups,
}

pub spec fn is_worth_measuring(
  pair: Pair,
  suspect: Suspect,
  retests: [Retest],
  second_look: Bool,
) -> Bool {
  if second_look and has_no_first_look_left(suspect, retests) {
    is_worth_a_second_look(pair, suspect, retests)
  } else {
    is_worth_a_first_look(pair, suspect, retests)
  }
}

pub spec fn is_worth_a_first_look(pair: Pair, suspect: Suspect, retests: [Retest]) -> Bool {
  joins_two_groups(pair, suspect, retests)
    and failed_retests_between(pair, suspect, retests) < 2
    and not failures(suspect, retests).has(pair)
}

pub spec fn is_worth_a_second_look(pair: Pair, suspect: Suspect, retests: [Retest]) -> Bool {
  joins_two_groups(pair, suspect, retests)
    and failed_retests_between(pair, suspect, retests) < 2
    and suspect.failed.has(pair)
    and not has_been_read(pair, retests)
}

pub spec fn has_no_first_look_left(suspect: Suspect, retests: [Retest]) -> Bool {
  opaque

  every pair: Pair { not is_worth_a_first_look(pair, suspect, retests) }
}

pub spec fn is_finished(suspect: Suspect, retests: [Retest], second_look: Bool) -> Bool {
  opaque

  every pair: Pair { not is_worth_measuring(pair, suspect, retests, second_look) }
}

// The rules for the pair that's measured after these retests.
pub spec fn is_well_chosen(
  pair: Pair,
  suspect: Suspect,
  retests: [Retest],
  second_look: Bool,
) -> Bool {
  opaque

  is_worth_measuring(pair, suspect, retests, second_look) and every other: Pair {
    if is_worth_measuring(other, suspect, retests, second_look) {
      rank(pair, suspect, retests) <= rank(other, suspect, retests)
    }
  }
}

// A pair's rank, by the rules.
pub spec fn rank(pair: Pair, suspect: Suspect, retests: [Retest]) -> ExactRank {
  ExactTrouble { is_repeat, unread, failed } =
    trouble_of(pair, failures(suspect, retests), read_as(retests, :no_reading))
  has_failure = has_failure_between(pair, suspect, retests)
  ExactRank { is_repeat, unread, has_no_failure_between: not has_failure, failed }
}

// Where a trace stands, and what its earlier searches found. Until a pass, a retest can only make
// the pairs outside its own gap worse. So the best that a search finds is a floor, and that search
// needn't be made again while another has something better.
pub type Survey {
  pub readonly standing: Standing,
  agenda: Agenda,
  partners: Map<Pad, Partners> = Map(),
}
  claim has_every_floor(@agenda, @standing)
  claim are_partners_true(@partners, @standing)

// What's left for a pad to pair with, in the groups that its own has no gap with.
type Partners = none_left | no_better_than(PadTrouble)

// Whether each candidate across a gap is no better than that gap's floor.
spec fn has_every_floor(agenda: Agenda, standing: Standing) -> Bool {
  opaque

  every pair: Pair {
    if standing.is_gap_candidate(pair) { has_a_floor(pair, agenda, standing) }
  }
}

spec fn has_a_floor(pair: Pair, agenda: Agenda, standing: Standing) -> Bool {
  standing.groups.leaders_of(pair) is some(leaders)
    and agenda.floor_of(leaders) is some(floor)
    and floor.exact() <= standing.exact_rank(pair)
}

spec fn are_partners_true(partners: Map<Pad, Partners>, standing: Standing) -> Bool {
  opaque

  every pad, known in partners {
    every other: Pad {
      if standing.are_unexplored(pad, other) {
        known is :no_better_than(floor) and floor <= standing.troubles.of_pad(other)
      }
    }
  }
}

pub fn Survey.new(suspect: Suspect) -> Survey {
  proved require suspect.has_no_stray_pad()
  claim result.standing.describes(suspect, [])

  standing = Standing(suspect)
  Survey { agenda: list_gaps(standing), standing }
}

// Takes in the last of these retests.
pub fn Survey.update(edit self, suspect: Suspect, retests: [Retest]) {
  proved require not retests.is_empty(), @standing.describes(suspect, retests[..retests.size - 1])
  proved require are_on_net(retests, suspect)
  claim @standing.describes(suspect, retests)

  @standing.update(suspect, retests)

  retest = retests[retests.size - 1]
  if retest.reading == :passed {
    @agenda = list_gaps(@standing)
    @partners.clear()
  } else if leaders_joined_by(retest.pair, @standing.groups.leader_of) is some(leaders) {
    _ = refresh(edit @agenda, leaders, @standing)
  }
}

// Returns the best pair that's still worth measuring after these retests.
pub fn Survey.next_pair(
  edit self,
  suspect: Suspect,
  retests: ProofOnly<[Retest]>,
  second_look: Bool,
) -> Pair? {
  proved require @standing.describes(suspect, retests)
  claim identical(@standing, old @standing)
  claim (result is none) == is_finished(suspect, retests, second_look)
  claim if result is some(pair) { is_well_chosen(pair, suspect, retests, second_look) }
  claim if result is some(pair) { suspect.pads.has(pair.low) and suspect.pads.has(pair.high) }

  proof the_standing_knows_the_candidates(@standing, suspect, retests)
  across = best_across_a_gap(edit @agenda, @standing)
  elsewhere = best_elsewhere(edit @partners, @standing)
  first_look = @standing.prefer(across, elsewhere)
  if first_look is not none or not second_look { return first_look }

  @standing.best_second_look(suspect.failed)
}

fn list_gaps(standing: Standing) -> Agenda {
  claim has_every_floor(result, standing)

  var agenda = Agenda()
  for leaders, _ in standing.gaps {
    invariant every pair: Pair {
      if standing.is_gap_candidate(pair)
          and standing.groups.leaders_of(pair) is some(done)
          and not _rest.has(done) {
        has_a_floor(pair, agenda, standing)
      }
    }

    _ = refresh(edit agenda, leaders, standing)
  }

  agenda
}

// Returns the best pair across this gap, and makes its rank the gap's floor.
fn refresh(edit agenda: Agenda, leaders: Pair, standing: Standing) -> Pair? {
  claim if result is some(pair) { standing.is_gap_candidate(pair) }
  claim every pair: Pair {
    if standing.is_gap_candidate(pair)
        and (standing.groups.leaders_of(pair) == leaders
          or has_a_floor(pair, old agenda, standing)) {
      has_a_floor(pair, agenda, standing)
    }
  }

  best = standing.best_across(leaders)
  if best is some(pair) {
    agenda.set(leaders, standing.rank_of(pair))
  } else {
    agenda.remove(leaders)
  }

  best
}

// Returns the best candidate across any gap. Each turn of the loop makes a floor exact, and a
// retest can only make it too low for a gap that touches one of its two groups.
fn best_across_a_gap(edit agenda: Agenda, standing: Standing) -> Pair? {
  proved require has_every_floor(agenda, standing)
  claim has_every_floor(agenda, standing)
  claim if result is some(pair) { standing.is_gap_candidate(pair) }
  claim every other: Pair {
    if standing.is_gap_candidate(other) {
      result is some(pair) and standing.exact_rank(pair) <= standing.exact_rank(other)
    }
  }

  loop {
    Item { leaders, floor } = try agenda.first()
    best = refresh(edit agenda, leaders, standing) else continue
    if standing.rank_of(best) <= floor { return best }
  }
}

// Returns the least troubled pair between groups that have no gap. Any of their pads would do, so
// only the best of each competes.
fn best_elsewhere(edit partners: Map<Pad, Partners>, standing: Standing) -> Pair? {
  proved require are_partners_true(partners, standing)
  claim are_partners_true(partners, standing)
  claim if result is some(pair) { standing.are_unexplored(pair.low, pair.high) }
  claim every other: Pair {
    if standing.are_unexplored(other.low, other.high) {
      standing.troubles.is_no_worse(result, other)
    }
  }

  troubles = standing.troubles
  pads = standing.best_pads()
  var best: Pair? = none
  for at, pad in pads {
    invariant are_partners_true(partners, standing)
    invariant if best is some(pair) { standing.are_unexplored(pair.low, pair.high) }
    invariant every done in pads[..at] {
      every other: Pad {
        if standing.are_unexplored(done, other) { troubles.is_no_worse(best, Pair(done, other)) }
      }
    }

    if partners.get(pad) is some(known) and not may_beat(best, pad, known, troubles) { continue }

    partner = standing.best_partner(pad, pads) else {
      partners[pad] = :none_left
      continue
    }

    partners[pad] = :no_better_than(troubles.of_pad(partner))
    best = troubles.better(best, Pair(pad, partner))
    if partner == pads[0] { break }  // No later pad can do better.
  }

  prove every pad in pads {
    every other: Pad {
      if standing.are_unexplored(pad, other) { troubles.is_no_worse(best, Pair(pad, other)) }
    }
  }

  prove every other: Pair {
    if standing.are_unexplored(other.low, other.high) {
      any pad in pads {
        standing.are_unexplored(pad, other.high)
          and troubles.of_pad(pad) <= troubles.of_pad(other.low)
      }
    }
  }

  best
}

// Whether this pad and one of its partners might be less troubled than `best`.
fn may_beat(best: Pair?, pad: Pad, partners: Partners, troubles: Troubles) -> Bool {
  :no_better_than(floor) = partners else return false
  pair = best else return true
  own = troubles.of_pad(pad)
  at_best = PairTrouble {
    is_repeat: false,  // A pair that had gone unread would have given its groups a gap.
    unread: own.unread + floor.unread,
    failed: own.failed + floor.failed,
  }

  at_best < troubles.of_pair(pair)
}
