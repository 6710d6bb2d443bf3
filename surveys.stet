// Works out where a trace stands, and which pair it should measure next.
import ./groups { Groups, are_on_net }
import ./nets { Pad, Pair, Suspect }
import ./pairing { best_untried }
import ./troubles { Troubles }
import ./verdicts { Retest, pairs_with }

// Returns the net's groups after these retests, and the best pair that's still worth measuring.
pub fn survey(suspect: Suspect, retests: [Retest]) -> (Groups, Pair?) {
  proved require suspect.has_no_stray_pad(), are_on_net(retests, suspect)

  failed = suspect.failed + pairs_with(retests, :failed)
  troubles = Troubles(failed, pairs_with(retests, :no_reading))
  pads = troubles.least_first(suspect.pads)
  groups = Groups(suspect, retests, pads)

  across = best_across_a_gap(groups, Set.of(failed), troubles)
  elsewhere = best_elsewhere(groups, pads, troubles)
  (groups, prefer(across, elsewhere, troubles))
}

// Returns the least troubled pair that hasn't failed, between groups that have a failed pair
// between them and aren't shown apart.
fn best_across_a_gap(groups: Groups, failed: Set<Pair>, troubles: Troubles) -> Pair? {
  var best: Pair? = none
  for gap in groups.gaps {
    if groups.apart.has(gap) { continue }

    (left, right) = (groups.members[gap.low], groups.members[gap.high])
    pair = best_untried(left, right, failed, troubles) else continue
    best = troubles.better(best, pair)
  }

  best
}

// Returns the least troubled pair between groups that have no failed pair between them. Any of
// their pads would do, and a group's leader is its least troubled, so only leaders compete.
fn best_elsewhere(groups: Groups, pads: [Pad], troubles: Troubles) -> Pair? {
  leaders = pads.filter(pad => groups.leader_of[pad] == pad)
  best_untried(leaders, leaders, groups.gaps, troubles)
}

// The pair across a gap wins, unless its pads were in more retests with no reading.
fn prefer(across: Pair?, elsewhere: Pair?, troubles: Troubles) -> Pair? {
  near = across else return elsewhere
  far = elsewhere else return near
  if troubles.of_pair(far).0 < troubles.of_pair(near).0 { far } else { near }
}
