// Sorts a traced net's pads into the groups that passes link, and finds those that are shown apart.
import ./islands
import ./nets { Pad, Pair, Suspect }
import ./verdicts { Retest, pairs_with }

// What a net's measurements show so far. A group is named by its first pad, which is its leader, so
// a pair of leaders stands for two groups.
pub data Groups {
  members: Map<Pad, List<Pad>>,  // Each group's pads, by its leader.
  gaps: Set<Pair>,               // The groups that have a failed pair between them.
  apart: Set<Pair>,              // The groups that are shown apart.
}

// `pads` has each of the net's pads once, in the order that each group is to list them.
pub fn Groups.new(suspect: Suspect, retests: [Retest], pads: [Pad]) -> Groups {
  leader_of = islands.label_islands(pads, suspect.passed + pairs_with(retests, :passed))
  failed_retests = pairs_with(retests, :failed)
  failed_across = group_by_gap(suspect.failed + failed_retests, leader_of)

  var apart = Set<Pair>()
  for pair in failed_retests {
    gap = gap_of(pair, leader_of) else continue
    if verdicts.has_different_pairs(failed_across[gap]) { apart.add(gap) }
  }

  Groups {
    members: islands.group_by_label(pads, leader_of),
    gaps: Set.of(failed_across.keys()),
    apart,
  }
}

// Returns each group's pads in rising order, with the groups in order of their lowest pads.
pub fn Groups.in_order(self) -> List<List<Pad>> {
  @members.values().map(group => group.sorted()).sorted_by(group => group[0])
}

// Returns the leaders of the two groups that the pair joins, or none if it's inside one group.
fn gap_of(pair: Pair, leader_of: Map<Pad, Pad>) -> Pair? {
  (a, b) = (leader_of[pair.low], leader_of[pair.high])
  if a == b { none } else { Pair(a, b) }
}

// Lists the pairs that lie across each gap.
fn group_by_gap(pairs: [Pair], leader_of: Map<Pad, Pad>) -> Map<Pair, List<Pair>> {
  var across = Map<Pair, List<Pair>>()
  for pair in pairs {
    gap = gap_of(pair, leader_of) else continue
    across.get_or_insert(gap, []).push(pair)
  }

  across
}
