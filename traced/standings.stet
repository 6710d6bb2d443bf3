// Keeps what a trace's measurements show, so that choosing a pair needn't go over them again.
import ../groups { Groups, leaders_joined_by }
import ../nets { Pad, Pair, Suspect }
import ../preferences { ExactRank, ExactTrouble, PairTrouble, Rank }
import ../readings { Reading, Retest, has_been_read, pairs_with, read_as }
import ../searches { best_untried }
import ../troubles { Troubles, a_failure_counts_once }
import ./gaps {
  Gaps, are_the_gaps, find_gaps, gap_across, gaps_end_at_leaders, has_failure_across,
  noting_keeps_the_gaps, unread_pairs_have_gaps,
}
import ./terms { are_on_net, failures, passes }

// Where a trace stands after its retests so far.
pub type Standing {
  pub readonly groups: Groups,
  pub readonly gaps: Gaps,
  pub readonly troubles: Troubles,
  pads: List<Pad>,        // Each pad once, with the least troubled first. Groups keep this order.
  read_pairs: Set<Pair>,  // The pairs whose retest gave a reading.
}
  claim @groups.are_indexed() and @groups.are_separate()
  claim every leaders, _ in @gaps {
    @groups.members.has(leaders.low) and @groups.members.has(leaders.high)
  }
  claim every _, group in @groups.members { @troubles.are_in_order(group) }
  claim every pair: Pair {
    not (gaps.are_unexplored(pair.low, pair.high, @groups, @gaps)
      and @troubles.has_gone_unread(pair))
  }
  claim @troubles.are_in_order(@pads) and @pads.all_distinct(pad => pad)

// Where a trace stands before its first retest.
pub fn Standing.new(suspect: Suspect) -> Standing {
  proved require suspect.has_no_stray_pad()
  claim result.describes(suspect, [])

  troubles = Troubles(suspect.failed, [])
  pads = troubles.least_first(suspect.pads)
  groups = Groups(pads, suspect.passed)
  gaps = find_gaps(suspect.failed, [], groups.leader_of)
  Standing { groups, gaps, troubles, pads, read_pairs: Set() }
}

// Takes in the last of these retests.
pub fn Standing.update(edit self, suspect: Suspect, retests: [Retest]) {
  proved require not retests.is_empty(), @describes(suspect, retests[..retests.size - 1])
  proved require are_on_net(retests, suspect)
  claim @describes(suspect, retests)
  claim retests[retests.size - 1].reading == :passed
    or @is_no_better_than(old self, retests[retests.size - 1].pair)

  spec earlier = retests[..retests.size - 1]
  retest = retests[retests.size - 1]
  prove every reading: Reading {
    read_as(retests, reading)
      == if retest.reading == reading {
        read_as(earlier, reading) + [retest.pair]
      } else {
        read_as(earlier, reading)
      }
  }

  if retest.reading != :no_reading { @read_pairs.add(retest.pair) }

  // This goes over all of the retests, but a net has fewer passes than pads.
  if retest.reading == :passed {
    @groups = Groups(@pads, suspect.passed + pairs_with(retests, :passed))
    @gaps = find_gaps(suspect.failed, retests, @groups.leader_of)
    proof gaps_end_at_leaders(@groups, @gaps, suspect.failed, retests)
    proof unread_pairs_have_gaps(@groups, @gaps, suspect.failed, retests)
    return
  }

  if retest.reading == :failed {
    proof a_failure_counts_once(failures(suspect, earlier), retest.pair)
    @troubles.add_failure(retest.pair)
  } else {
    @troubles.add_unread(retest.pair)
  }

  @pads = @troubles.least_first(suspect.pads)
  @groups.reorder(@pads)
  gaps.note(edit @gaps, retest, @groups.leader_of)
  proof noting_keeps_the_gaps(old @gaps, @gaps, suspect.failed, retests, @groups.leader_of)
  proof gaps_end_at_leaders(@groups, @gaps, suspect.failed, retests)
}

// Whether it holds just what the sweep and these retests show.
pub spec fn Standing.describes(self, suspect: Suspect, retests: [Retest]) -> Bool {
  opaque

  suspect.has_no_stray_pad()
    and are_on_net(retests, suspect)
    and @groups.are_linked_by(passes(suspect, retests), suspect.pads)
    and are_the_gaps(@gaps, suspect.failed, retests, @groups.leader_of)
    and @troubles.are_of(failures(suspect, retests), read_as(retests, :no_reading))
    and (every pad: Pad { @pads.has(pad) == suspect.pads.has(pad) })
    and every pair: Pair { @read_pairs.has(pair) == has_been_read(pair, retests) }
}

// Whether no pair has improved since `earlier`, apart from those between the groups of `retested`.
pub spec fn Standing.is_no_better_than(self, earlier: Standing, retested: Pair) -> Bool {
  identical(@groups.leader_of, earlier.groups.leader_of)
    and (every pad: Pad { earlier.troubles.of_pad(pad) <= @troubles.of_pad(pad) })
    and (every leaders, _ in earlier.gaps { @gaps.has(leaders) })
    and every pair: Pair {
      if @is_gap_candidate(pair) and @groups.leaders_of(pair) != @groups.leaders_of(retested) {
        earlier.is_gap_candidate(pair) and earlier.exact_rank(pair) <= @exact_rank(pair)
      }
    }
}

// Whether the pair lies across a gap that's worth measuring, and hasn't failed.
pub spec fn Standing.is_gap_candidate(self, pair: Pair) -> Bool {
  gap_across(pair, @groups, @gaps) is some(gap)
    and gap.is_worth_measuring()
    and not @troubles.failed_pairs.has(pair)
}

// Whether the pair lies across a gap that's worth measuring, and no retest has read it.
pub spec fn Standing.is_second_look_candidate(self, pair: Pair) -> Bool {
  gap_across(pair, @groups, @gaps) is some(gap)
    and gap.is_worth_measuring()
    and not @read_pairs.has(pair)
}

// Whether these pads are in different groups, with no gap between them.
pub fn Standing.are_unexplored(self, a: Pad, b: Pad) -> Bool {
  gaps.are_unexplored(a, b, @groups, @gaps)
}

// The pair's rank, with sums that can't overflow.
pub spec fn Standing.exact_rank(self, pair: Pair) -> ExactRank {
  ExactTrouble { is_repeat, unread, failed } = @troubles.sum_for(pair)
  has_failure = gap_across(pair, @groups, @gaps) is some(gap) and not gap.failed.is_empty()
  ExactRank { is_repeat, unread, has_no_failure_between: not has_failure, failed }
}

pub fn Standing.rank_of(self, pair: Pair) -> Rank {
  claim result.exact() == @exact_rank(pair)

  PairTrouble { is_repeat, unread, failed } = @troubles.of_pair(pair)
  has_failure = has_failure_across(pair, @groups, @gaps)
  Rank { is_repeat, unread, has_no_failure_between: not has_failure, failed }
}

// Returns the pair of lower rank, or the first if they tie.
pub fn Standing.prefer(self, first: Pair?, second: Pair?) -> Pair? {
  a = first else return second
  b = second else return a
  if @rank_of(a) <= @rank_of(b) { a } else { b }
}

// Returns the best pair across this gap that hasn't failed, if the gap is worth measuring.
pub fn Standing.best_across(self, leaders: Pair) -> Pair? {
  claim if result is some(pair) {
    @is_gap_candidate(pair) and @groups.leaders_of(pair) == leaders
  }

  claim every other: Pair {
    if @is_gap_candidate(other) and @groups.leaders_of(other) == leaders {
      result is some(pair) and @exact_rank(pair) <= @exact_rank(other)
    }
  }

  gap = try @gaps.get(leaders)
  if not gap.is_worth_measuring() { return none }

  (left, right) = (@groups.members[leaders.low], @groups.members[leaders.high])
  best_untried(left, right, @troubles.failed_pairs, @troubles)
}

// Returns the least troubled pad of each group, in order.
pub fn Standing.best_pads(self) -> List<Pad> {
  claim @are_best_pads(result)

  prove every pad, leader in @groups.leader_of {
    @troubles.of_pad(@groups.members[leader][0]) <= @troubles.of_pad(pad)
  }

  @groups.members.map((_, group) => group[0]).sorted_by(pad => @troubles.of_pad(pad))
}

// Whether these pads are in order, and each group has one here that's as good as any of its others.
pub spec fn Standing.are_best_pads(self, pads: [Pad]) -> Bool {
  @troubles.are_in_order(pads) and every pad, leader in @groups.leader_of {
    any best in pads {
      @groups.leader_of.get(best) == leader and @troubles.of_pad(best) <= @troubles.of_pad(pad)
    }
  }
}

// Returns the least troubled pad in any group that has no gap with this pad's.
pub fn Standing.best_partner(self, pad: Pad, best_pads: [Pad]) -> Pad? {
  proved require @are_best_pads(best_pads)
  claim if result is some(partner) { @are_unexplored(pad, partner) }
  claim every other: Pad {
    if @are_unexplored(pad, other) {
      result is some(partner) and @troubles.of_pad(partner) <= @troubles.of_pad(other)
    }
  }

  best_pads.first_where(other => @are_unexplored(pad, other))
}

// Returns the least troubled of the sweep's failed pairs that's a candidate for a second look. Each
// is itself a failure between its groups, so only trouble ranks them.
pub fn Standing.best_second_look(self, failed: [Pair]) -> Pair? {
  claim if result is some(pair) { failed.has(pair) and @is_second_look_candidate(pair) }
  claim every other in failed {
    if @is_second_look_candidate(other) { @troubles.is_no_worse(result, other) }
  }

  var best: Pair? = none
  for at, pair in failed {
    invariant if best is some(found) { failed.has(found) and @is_second_look_candidate(found) }
    invariant every other in failed[..at] {
      if @is_second_look_candidate(other) { @troubles.is_no_worse(best, other) }
    }

    leaders = leaders_joined_by(pair, @groups.leader_of) else continue
    if @gaps[leaders].is_worth_measuring() and not @read_pairs.has(pair) {
      best = @troubles.better(best, pair)
    }
  }

  best
}
