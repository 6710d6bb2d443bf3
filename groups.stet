// Sorts a traced net's pads into the groups that passes link, and notes what lies between them.

part proofs/leaders

import ./islands { are_linked, keeps_order, spans }
import ./nets { Pad, Pair, Suspect }
import ./verdicts { Retest, pairs_with, read_as }

// The pairs that have passed, in the sweep or in a retest.
pub spec fn passes(suspect: Suspect, retests: [Retest]) -> [Pair] {
  suspect.passed + read_as(retests, :passed)
}

// The pairs that have failed, in the sweep or in a retest.
pub spec fn failures(suspect: Suspect, retests: [Retest]) -> [Pair] {
  suspect.failed + read_as(retests, :failed)
}

// Whether the pair's pads are on the net, and in different groups.
pub spec fn joins_two_groups(pair: Pair, suspect: Suspect, retests: [Retest]) -> Bool {
  suspect.pads.has(pair.low)
    and suspect.pads.has(pair.high)
    and not are_linked(passes(suspect, retests), pair.low, pair.high)
}

// Whether any pair has failed between the groups of this pair's pads.
pub spec fn has_failure_between(pair: Pair, suspect: Suspect, retests: [Retest]) -> Bool {
  opaque

  any failure in failures(suspect, retests) { spans(pair, failure, passes(suspect, retests)) }
}

// Whether two different pairs have failed between those groups, at least one of them in a retest.
pub spec fn is_shown_apart(pair: Pair, suspect: Suspect, retests: [Retest]) -> Bool {
  opaque

  passed = passes(suspect, retests)
  any retested in read_as(retests, :failed) {
    spans(pair, retested, passed) and any other in failures(suspect, retests) {
      other != retested and spans(pair, other, passed)
    }
  }
}

// How many retests have failed between those groups.
pub spec fn failed_retests_between(pair: Pair, suspect: Suspect, retests: [Retest]) -> Int {
  opaque

  passed = passes(suspect, retests)
  retests.count(retest => retest.reading == :failed and spans(pair, retest.pair, passed))
}

pub spec fn are_on_net(retests: [Retest], suspect: Suspect) -> Bool {
  every retest in retests {
    suspect.pads.has(retest.pair.low) and suspect.pads.has(retest.pair.high)
  }
}

// What a net's measurements show so far. A group is named by one of its pads, which is its leader,
// so a pair of leaders stands for two groups.
pub data Groups {
  leader_of: Map<Pad, Pad>,
  members: Map<Pad, List<Pad>>,  // Each group's pads, by its leader.
  gaps: Map<Pair, Gap>,          // For groups that have a failed or an unread pair between them.
}

// What has been measured between two groups.
pub data Gap {
  failed: List<Pair> = [],  // In the sweep or in retests.
  failed_retests: Int = 0,
}

pub fn Gap.is_shown_apart(self) -> Bool {
  @failed_retests > 0 and verdicts.has_different_pairs(@failed)
}

// One failed retest may be no more than a missed probe, so it takes two to end the measuring.
pub fn Gap.is_worth_measuring(self) -> Bool { @failed_retests < 2 }

// `pads` has each of the net's pads once, in the order that each group is to list them.
pub fn Groups.new(suspect: Suspect, retests: [Retest], pads: [Pad]) -> Groups {
  proved require suspect.has_no_stray_pad(), are_on_net(retests, suspect)
  proved require pads.all_distinct(pad => pad),
    every pad: Pad { pads.has(pad) == suspect.pads.has(pad) }
  claim result.are_linked_by(passes(suspect, retests), suspect.pads)
  claim result.are_separate()
  claim are_the_gaps(result.gaps, suspect.failed, retests, result.leader_of)
  claim every _, group in result.members { keeps_order(group, pads) }

  leader_of = islands.label_islands(pads, suspect.passed + pairs_with(retests, :passed))
  members = islands.group_by_label(pads, leader_of)
  Groups { leader_of, members, gaps: find_gaps(suspect.failed, retests, leader_of) }
}

// Takes in a retest that didn't pass, and lists each group's pads in this new order.
pub fn Groups.note_retest(edit self, retest: Retest, pads: [Pad]) {
  proved require @are_indexed(), pads.all_distinct(pad => pad)
  proved require every pad: Pad { pads.has(pad) == @leader_of.has(pad) }
  claim @are_indexed() and @are_separate() and identical(@leader_of, old @leader_of)
  claim every _, group in @members { keeps_order(group, pads) }
  claim is_noted(retest, old @gaps, @gaps, @leader_of)

  note(edit @gaps, retest, @leader_of)
  @members = islands.group_by_label(pads, @leader_of)
}

// Whether `leader_of` and `members` agree.
pub spec fn Groups.are_indexed(self) -> Bool {
  (every _, leader in @leader_of { @members.has(leader) }) and every leader, group in @members {
    group.has(leader) and every pad: Pad { group.has(pad) == (@leader_of.get(pad) == leader) }
  }
}

// Whether they sort these pads into the groups that the passes link.
pub spec fn Groups.are_linked_by(self, passed: [Pair], pads: [Pad]) -> Bool {
  @are_indexed() and (every pad: Pad { @leader_of.has(pad) == pads.has(pad) }) and every a in pads {
    every b in pads { (@leader_of[a] == @leader_of[b]) == are_linked(passed, a, b) }
  }
}

// Whether `gaps` has a record of just the groups that it should, and each record is right.
pub spec fn are_the_gaps(
  gaps: Map<Pair, Gap>,
  swept: [Pair],
  retests: [Retest],
  leader_of: Map<Pad, Pad>,
) -> Bool {
  opaque

  every leaders: Pair {
    is_the_gap(gaps.get(leaders), leaders, swept, retests, leader_of)
  }
}

spec fn is_the_gap(
  record: Gap?,
  leaders: Pair,
  swept: [Pair],
  retests: [Retest],
  leader_of: Map<Pad, Pad>,
) -> Bool {
  gap = record
    else return (every pair in swept { not lies_across(pair, leaders, leader_of) })
      and every retest in retests {
        retest.reading == :passed or not lies_across(retest.pair, leaders, leader_of)
      }

  (any _, leader in leader_of { leader == leaders.low })
    and (any _, leader in leader_of { leader == leaders.high })
    and gap.failed_retests == failed_retests_across(leaders, retests, leader_of)
    and every pair: Pair {
      gap.failed.has(pair)
        == (lies_across(pair, leaders, leader_of)
          and (swept.has(pair) or retests.has(Retest { pair, reading: :failed })))
    }
}

// Whether `after` is what the retest makes of the gaps `before` it.
pub spec fn is_noted(
  retest: Retest,
  before: Map<Pair, Gap>,
  after: Map<Pair, Gap>,
  leader_of: Map<Pad, Pad>,
) -> Bool {
  every leaders: Pair {
    if retest.reading == :passed or not lies_across(retest.pair, leaders, leader_of) {
      after.get(leaders) == before.get(leaders)
    } else {
      was = before.get(leaders) else Gap {}
      has_failed = retest.reading == :failed
      after.get(leaders) is some(gap)
        and gap.failed_retests == was.failed_retests + Int(has_failed)
        and every pair: Pair {
          gap.failed.has(pair) == (was.failed.has(pair) or (has_failed and pair == retest.pair))
        }
    }
  }
}

spec fn failed_retests_across(leaders: Pair, retests: [Retest], leader_of: Map<Pad, Pad>) -> Int {
  retests.count(
    retest => retest.reading == :failed and lies_across(retest.pair, leaders, leader_of)
  )
}

// Whether these are the leaders of the pair's pads.
pub spec fn lies_across(pair: Pair, leaders: Pair, leader_of: Map<Pad, Pad>) -> Bool {
  (leader_of.get(pair.low) == leaders.low and leader_of.get(pair.high) == leaders.high)
    or (leader_of.get(pair.low) == leaders.high and leader_of.get(pair.high) == leaders.low)
}

// The leaders of the two groups that the pair joins, or none if it doesn't join two.
pub spec fn Groups.leaders_of(self, pair: Pair) -> Pair? {
  claim every leaders: Pair {
    (result == leaders) == lies_across(pair, leaders, @leader_of)
  }

  (a, b) = (try @leader_of.get(pair.low), try @leader_of.get(pair.high))
  if a == b { none } else { Pair(a, b) }
}

pub spec fn Groups.gap_across(self, pair: Pair) -> Gap? { @gaps.get(try @leaders_of(pair)) }

// Whether any pair has failed between the groups of this pair's pads.
pub fn Groups.has_failure_across(self, pair: Pair) -> Bool {
  leaders_joined_by(pair, @leader_of) is some(leaders)
    and @gaps.get(leaders) is some(gap)
    and not gap.failed.is_empty()
}

// Whether these pads are in different groups, with no failed or unread pair between them.
pub fn Groups.are_unexplored(self, a: Pad, b: Pad) -> Bool {
  @leader_of.get(a) is some(left)
    and @leader_of.get(b) is some(right)
    and left != right
    and not @gaps.has(Pair(left, right))
}

// Counts the failed retests that join two groups.
pub fn Groups.count_joining_failures(self, retests: [Retest]) -> Size {
  claim result
    == retests.count(retest => retest.reading == :failed and @leaders_of(retest.pair) is not none)

  retests.count(
    retest => retest.reading == :failed and leaders_joined_by(retest.pair, @leader_of) is not none
  )
}

// Returns each group's pads in rising order, with the groups in order of their lowest pads.
pub fn Groups.in_order(self) -> List<List<Pad>> {
  proved require @are_separate()
  claim are_in_rising_order(result)
  claim every group in result {
    any members in @members.values() { has_same_pads(group, members) }
  }

  claim every members in @members.values() {
    any group in result { has_same_pads(group, members) }
  }

  sort_lists(@members.values())
}

// Sorts each list, and then the lists by their lowest pads.
fn sort_lists(lists: [List<Pad>]) -> List<List<Pad>> {
  proved require every list in lists { not list.is_empty() and list.all_distinct(pad => pad) }
  proved require every j in 0..lists.size {
    every i in 0..j {
      every pad in lists[i] { not lists[j].has(pad) }
    }
  }

  claim are_in_rising_order(result)
  claim every group in result {
    any list in lists { has_same_pads(group, list) }
  }

  claim every list in lists {
    any group in result { has_same_pads(group, list) }
  }

  rising = lists.map(list => sort_pads(list))
  prove every at, list in lists {
    has_same_pads(rising[at], list) and is_rising(rising[at]) and list.has(rising[at][0])
  }

  prove rising.all_distinct(group => group[0])
  rising.sorted_by(group => group[0])
}

fn sort_pads(pads: [Pad]) -> List<Pad> {
  claim has_same_pads(result, pads) and result.size == pads.size
  claim if pads.all_distinct(pad => pad) and not pads.is_empty() { is_rising(result) }

  pads.sorted()
}

pub spec fn is_rising(group: [Pad]) -> Bool {
  not group.is_empty() and every j in 0..group.size {
    every i in 0..j { group[i] < group[j] }
  }
}

// Whether no group is empty, and no pad is listed twice.
pub spec fn Groups.are_separate(self) -> Bool {
  every leader, group in @members {
    not group.is_empty()
      and group.all_distinct(pad => pad)
      and every pad in group { @leader_of.get(pad) == leader }
  }
}

pub spec fn has_same_pads(a: [Pad], b: [Pad]) -> Bool {
  every pad: Pad { a.has(pad) == b.has(pad) }
}

// Whether each group's pads rise, and so do the groups' lowest pads.
pub spec fn are_in_rising_order(groups: [List<Pad>]) -> Bool {
  (every group in groups { is_rising(group) }) and every j in 0..groups.size {
    every i in 0..j { groups[i][0] < groups[j][0] }
  }
}

// `swept` has the pairs that failed in the sweep.
fn find_gaps(swept: [Pair], retests: [Retest], leader_of: Map<Pad, Pad>) -> Map<Pair, Gap> {
  claim are_the_gaps(result, swept, retests, leader_of)

  var gaps = Map<Pair, Gap>()
  for at, pair in swept {
    invariant are_the_gaps(gaps, swept[..at], [], leader_of)

    leaders = leaders_joined_by(pair, leader_of) else continue
    gaps.get_or_insert(leaders, Gap {}).failed.push(pair)
  }

  for at, retest in retests {
    spec before = gaps
    note(edit gaps, retest, leader_of)
    proof noting_keeps_the_gaps(before, gaps, swept, retests[..at + 1], leader_of)
  }

  gaps
}

// Records a retest in the gap that it lies across.
fn note(edit gaps: Map<Pair, Gap>, retest: Retest, leader_of: Map<Pad, Pad>) {
  claim is_noted(retest, old gaps, gaps, leader_of)

  if retest.reading == :passed { return }

  leaders = leaders_joined_by(retest.pair, leader_of) else return
  edit gap = gaps.get_or_insert(leaders, Gap {})
  if retest.reading == :failed {
    gap.failed.push(retest.pair)
    gap.failed_retests += 1
  }
}

// Returns the leaders of the two groups that the pair joins, or none if it's inside one group.
pub fn leaders_joined_by(pair: Pair, leader_of: Map<Pad, Pad>) -> Pair? {
  (a, b) = (leader_of[pair.low], leader_of[pair.high])
  if a == b { none } else { Pair(a, b) }
}
