// Keeps what a trace's measurements show, so that choosing a pair needn't go over them again.
import ./groups { Groups, are_on_net, are_the_gaps, failures, gap_of, lies_across, passes }
import ./nets { Pad, Pair, Suspect }
import ./pairing { best_untried }
import ./troubles { Troubles }
import ./verdicts { Retest, has_been_read, read_as }

// Whether a pair has gone unread, how often its pads have, whether no pair has failed between its
// groups, and how many failed pairs its pads were in. A lower rank is preferred.
pub type Rank = (Bool, Int, Bool, Int)

pub type Standing {
  pub readonly groups: Groups,
  pub readonly troubles: Troubles,
  pads: List<Pad>,     // Each pad once, with the least troubled first. Groups keep this order.
  settled: Set<Pair>,  // The pairs whose retest gave a reading.
}

// Where a trace stands before its first retest.
pub fn Standing.new(suspect: Suspect) -> Standing {
  proved require suspect.has_no_stray_pad()
  claim result.describes(suspect, [])

  troubles = Troubles(suspect.failed, [])
  pads = troubles.least_first(suspect.pads)
  Standing { groups: Groups(suspect, [], pads), troubles, pads, settled: Set() }
}

// Takes in the last of these retests.
pub fn Standing.update(edit self, suspect: Suspect, retests: [Retest]) {
  proved require not retests.is_empty(), @describes(suspect, retests[..retests.size - 1])
  proved require are_on_net(retests, suspect)
  claim @describes(suspect, retests)

  retest = retests[retests.size - 1]
  if retest.reading != :no_reading { @settled.add(retest.pair) }

  // This goes over all of the retests, but a net has fewer passes than pads.
  if retest.reading == :passed {
    @groups = Groups(suspect, retests, @pads)
    return
  }

  if retest.reading == :failed {
    @troubles.add_failure(retest.pair)
  } else {
    @troubles.add_unread(retest.pair)
  }

  @pads = @troubles.least_first(suspect.pads)
  @groups.add(retest, @pads)
}

pub spec fn Standing.describes(self, suspect: Suspect, retests: [Retest]) -> Bool {
  suspect.has_no_stray_pad()
    and are_on_net(retests, suspect)
    and @groups.are_linked_by(passes(suspect, retests), suspect.pads)
    and are_the_gaps(@groups.gaps, suspect.failed, retests, @groups.leader_of)
    and @troubles.are_of(failures(suspect, retests), read_as(retests, :no_reading))
    and (every pad: Pad { @pads.has(pad) == suspect.pads.has(pad) })
    and every pair: Pair { @settled.has(pair) == has_been_read(pair, retests) }
}

pub fn Standing.rank_of(self, pair: Pair) -> Rank {
  (is_repeat, unread, failed) = @troubles.of_pair(pair)
  (is_repeat, unread, not @groups.has_failure_across(pair), failed)
}

// Returns the pair of lower rank, or the first if they tie.
pub fn Standing.prefer(self, first: Pair?, second: Pair?) -> Pair? {
  a = first else return second
  b = second else return a
  if @rank_of(a) <= @rank_of(b) { a } else { b }
}

// Returns the best pair across this gap that hasn't failed, if the gap is open.
pub fn Standing.best_across(self, ends: Pair) -> Pair? {
  gap = try @groups.gaps.get(ends)
  if not gap.is_open() { return none }

  (left, right) = (@groups.members[ends.low], @groups.members[ends.high])
  best_untried(left, right, @troubles.failed_pairs, @troubles)
}

// Returns the least troubled pad of each group, in order.
pub fn Standing.best_pads(self) -> List<Pad> {
  @groups.members.map((_, group) => group[0]).sorted_by(pad => @troubles.of_pad(pad))
}

// Returns the least troubled of the sweep's failed pairs that no retest has read, across an open
// gap. Each is itself a failure between its groups, so only trouble ranks them.
pub fn Standing.best_second_look(self, failed: [Pair]) -> Pair? {
  var best: Pair? = none
  for pair in failed {
    ends = gap_of(pair, @groups.leader_of) else continue
    if @groups.gaps[ends].is_open() and not @settled.has(pair) {
      best = @troubles.better(best, pair)
    }
  }

  best
}
