// Sorts a traced net's pads into the groups that passes link, and finds those that are shown apart.

part proofs/leaders

import ./islands { are_linked, keeps_order, spans }
import ./nets { Pad, Pair, Suspect }
import ./verdicts { Retest, pairs_with, read_as }

// The pairs that have passed, in the sweep or in a retest.
pub spec fn passes(suspect: Suspect, retests: [Retest]) -> [Pair] {
  suspect.passed + read_as(retests, :passed)
}

// The pairs that have failed, in the sweep or in a retest.
pub spec fn failures(suspect: Suspect, retests: [Retest]) -> [Pair] {
  suspect.failed + read_as(retests, :failed)
}

// Whether the pair's pads are on the net, and in different groups.
pub spec fn joins_two_groups(pair: Pair, suspect: Suspect, retests: [Retest]) -> Bool {
  suspect.pads.has(pair.low)
    and suspect.pads.has(pair.high)
    and not are_linked(passes(suspect, retests), pair.low, pair.high)
}

// Whether any pair has failed between the groups of this pair's pads.
pub spec fn has_failure_between(pair: Pair, suspect: Suspect, retests: [Retest]) -> Bool {
  opaque

  any failure in failures(suspect, retests) { spans(pair, failure, passes(suspect, retests)) }
}

// Whether two different pairs have failed between those groups, at least one of them in a retest.
pub spec fn is_shown_apart(pair: Pair, suspect: Suspect, retests: [Retest]) -> Bool {
  opaque

  passed = passes(suspect, retests)
  any retested in read_as(retests, :failed) {
    spans(pair, retested, passed) and any other in failures(suspect, retests) {
      other != retested and spans(pair, other, passed)
    }
  }
}

pub spec fn are_on_net(retests: [Retest], suspect: Suspect) -> Bool {
  every retest in retests {
    suspect.pads.has(retest.pair.low) and suspect.pads.has(retest.pair.high)
  }
}

// What a net's measurements show so far. A group is named by its first pad, which is its leader, so
// a pair of leaders stands for two groups.
pub data Groups {
  leader_of: Map<Pad, Pad>,
  members: Map<Pad, List<Pad>>,  // Each group's pads, by its leader.
  gaps: Set<Pair>,               // The groups that have a failed pair between them.
  apart: Set<Pair>,              // The groups that are shown apart.
}

// `pads` has each of the net's pads once, in the order that each group is to list them.
pub fn Groups.new(suspect: Suspect, retests: [Retest], pads: [Pad]) -> Groups {
  proved require suspect.has_no_stray_pad(), are_on_net(retests, suspect)
  proved require pads.all_distinct(pad => pad),
    every pad: Pad { pads.has(pad) == suspect.pads.has(pad) }
  claim result.are_linked_by(passes(suspect, retests), suspect.pads)
  claim result.are_separate()
  claim result.have_failures_of(suspect, retests)
  claim every _, group in result.members { keeps_order(group, pads) }
  claim every late, pad in pads {
    any early in 0..=late { pads[early] == result.leader_of[pad] }
  }

  leader_of = islands.label_islands(pads, suspect.passed + pairs_with(retests, :passed))
  members = islands.group_by_label(pads, leader_of)
  retested = pairs_with(retests, :failed)
  (gaps, apart) = find_gaps(suspect.failed + retested, retested, leader_of)
  proof leaders_stand_for_groups(leader_of, suspect, retests)
  Groups { leader_of, members, gaps, apart }
}

// Whether `leader_of` and `members` sort these pads into the groups that the passes link.
pub spec fn Groups.are_linked_by(self, passed: [Pair], pads: [Pad]) -> Bool {
  (every pad in pads { @leader_of.has(pad) and @members.has(@leader_of[pad]) })
    and (every a in pads {
      every b in pads { (@leader_of[a] == @leader_of[b]) == are_linked(passed, a, b) }
    })
    and every leader, group in @members {
      group.has(leader) and every pad: Pad {
        group.has(pad) == (pads.has(pad) and @leader_of[pad] == leader)
      }
    }
}

// Whether `gaps` and `apart` hold just the groups that they should.
pub spec fn Groups.have_failures_of(self, suspect: Suspect, retests: [Retest]) -> Bool {
  (every gap in @gaps { @members.has(gap.low) and @members.has(gap.high) })
    and (every gap in @apart { @gaps.has(gap) })
    and every pair: Pair {
      every gap: Pair {
        if suspect.pads.has(pair.low)
            and suspect.pads.has(pair.high)
            and lies_across(pair, gap, @leader_of) {
          @gaps.has(gap) == has_failure_between(pair, suspect, retests)
            and @apart.has(gap) == is_shown_apart(pair, suspect, retests)
        }
      }
    }
}

// Whether the gap's pads are the leaders of the pair's.
pub spec fn lies_across(pair: Pair, gap: Pair, leader_of: Map<Pad, Pad>) -> Bool {
  (leader_of.get(pair.low) == gap.low and leader_of.get(pair.high) == gap.high)
    or (leader_of.get(pair.low) == gap.high and leader_of.get(pair.high) == gap.low)
}

// Returns each group's pads in rising order, with the groups in order of their lowest pads.
pub fn Groups.in_order(self) -> List<List<Pad>> {
  proved require @are_separate()
  claim are_in_rising_order(result)
  claim every group in result {
    any members in @members.values() { has_same_pads(group, members) }
  }

  claim every members in @members.values() {
    any group in result { has_same_pads(group, members) }
  }

  sort_lists(@members.values())
}

// Sorts each list, and then the lists by their lowest pads.
fn sort_lists(lists: [List<Pad>]) -> List<List<Pad>> {
  proved require every list in lists { not list.is_empty() and list.all_distinct(pad => pad) }
  proved require every j in 0..lists.size {
    every i in 0..j {
      every pad in lists[i] { not lists[j].has(pad) }
    }
  }

  claim are_in_rising_order(result)
  claim every group in result {
    any list in lists { has_same_pads(group, list) }
  }

  claim every list in lists {
    any group in result { has_same_pads(group, list) }
  }

  rising = lists.map(list => sort_pads(list))
  prove every at, list in lists {
    has_same_pads(rising[at], list) and is_rising(rising[at]) and list.has(rising[at][0])
  }

  prove rising.all_distinct(group => group[0])
  rising.sorted_by(group => group[0])
}

fn sort_pads(pads: [Pad]) -> List<Pad> {
  claim has_same_pads(result, pads) and result.size == pads.size
  claim if pads.all_distinct(pad => pad) and not pads.is_empty() { is_rising(result) }

  pads.sorted()
}

pub spec fn is_rising(group: [Pad]) -> Bool {
  not group.is_empty() and every j in 0..group.size {
    every i in 0..j { group[i] < group[j] }
  }
}

// Whether no group is empty, and no pad is listed twice.
pub spec fn Groups.are_separate(self) -> Bool {
  every leader, group in @members {
    not group.is_empty()
      and group.all_distinct(pad => pad)
      and every pad in group { @leader_of.get(pad) == leader }
  }
}

pub spec fn has_same_pads(a: [Pad], b: [Pad]) -> Bool {
  every pad: Pad { a.has(pad) == b.has(pad) }
}

// Whether each group's pads rise, and so do the groups' lowest pads.
pub spec fn are_in_rising_order(groups: [List<Pad>]) -> Bool {
  (every group in groups { is_rising(group) }) and every j in 0..groups.size {
    every i in 0..j { groups[i][0] < groups[j][0] }
  }
}

// Returns the gaps that the failed pairs lie across, and those of them that are shown apart.
// `retested` has the ones that failed in a retest.
fn find_gaps(failed: [Pair], retested: [Pair], leader_of: Map<Pad, Pad>) -> (Set<Pair>, Set<Pair>) {
  proved require every pair in retested { failed.has(pair) }
  claim every gap: Pair { result.0.has(gap) == has_one_across(gap, failed, leader_of) }
  claim every gap: Pair {
    result.1.has(gap) == has_two_across(gap, retested, failed, leader_of)
  }

  claim every gap in result.1 { result.0.has(gap) }

  failed_across = group_by_gap(failed, leader_of)
  var apart = Set<Pair>()
  for at, pair in retested {
    invariant every gap: Pair {
      apart.has(gap) == has_two_across(gap, retested[..at], failed, leader_of)
    }

    gap = gap_of(pair, leader_of) else continue
    if verdicts.has_different_pairs(failed_across[gap]) { apart.add(gap) }
  }

  (Set.of(failed_across.keys()), apart)
}

// Returns the leaders of the two groups that the pair joins, or none if it's inside one group.
pub fn gap_of(pair: Pair, leader_of: Map<Pad, Pad>) -> Pair? {
  (a, b) = (leader_of[pair.low], leader_of[pair.high])
  if a == b { none } else { Pair(a, b) }
}

// Lists the pairs that lie across each gap.
fn group_by_gap(pairs: [Pair], leader_of: Map<Pad, Pad>) -> Map<Pair, List<Pair>> {
  claim lists_by_gap(result, pairs, leader_of)

  var across = Map<Pair, List<Pair>>()
  for at, pair in pairs {
    invariant lists_by_gap(across, pairs[..at], leader_of)

    gap = gap_of(pair, leader_of) else continue
    across.get_or_insert(gap, []).push(pair)
  }

  across
}

spec fn lists_by_gap(
  across: Map<Pair, List<Pair>>,
  pairs: [Pair],
  leader_of: Map<Pad, Pad>,
) -> Bool {
  (every gap: Pair { across.has(gap) == has_one_across(gap, pairs, leader_of) })
    and every gap, listed in across {
      every pair: Pair {
        listed.has(pair) == (pairs.has(pair) and lies_across(pair, gap, leader_of))
      }
    }
}
