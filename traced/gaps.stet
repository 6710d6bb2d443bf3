// Keeps what a trace has measured between its groups. Two groups have a gap once a pair between
// them has failed or gone unread, and are unexplored until then.

part proofs/leaders

import ../groups { Groups, leaders_joined_by, lies_across, spans }
import ../nets { Pad, Pair, Suspect }
import ../readings { Retest, read_as }
import ./terms {
  are_on_net, failed_retests_between, failures, has_failure_between, is_shown_apart,
  joins_two_groups, passes,
}

// Each gap, by the leaders of its two groups.
pub type Gaps = Map<Pair, Gap>

// What has been measured between two groups.
pub data Gap {
  failed: List<Pair> = [],  // In the sweep or in retests.
  failed_retests: Int = 0,
}

pub fn Gap.is_shown_apart(self) -> Bool {
  @failed_retests > 0 and nets.has_different_pairs(@failed)
}

// One failed retest may be no more than a missed probe, so it takes two to end the measuring.
pub fn Gap.is_worth_measuring(self) -> Bool { @failed_retests < 2 }

// `swept` has the pairs that failed in the sweep.
pub fn find_gaps(swept: [Pair], retests: [Retest], leader_of: Map<Pad, Pad>) -> Gaps {
  claim are_the_gaps(result, swept, retests, leader_of)

  var gaps: Gaps = Map()
  for at, pair in swept {
    invariant are_the_gaps(gaps, swept[..at], [], leader_of)

    leaders = leaders_joined_by(pair, leader_of) else continue
    gaps.get_or_insert(leaders, Gap {}).failed.push(pair)
  }

  for at, retest in retests {
    spec before = gaps
    note(edit gaps, retest, leader_of)
    proof noting_keeps_the_gaps(before, gaps, swept, retests[..at + 1], leader_of)
  }

  gaps
}

// Records a retest in the gap that it lies across.
pub fn note(edit gaps: Gaps, retest: Retest, leader_of: Map<Pad, Pad>) {
  claim is_noted(retest, old gaps, gaps, leader_of)

  if retest.reading == :passed { return }

  leaders = leaders_joined_by(retest.pair, leader_of) else return
  edit gap = gaps.get_or_insert(leaders, Gap {})
  if retest.reading == :failed {
    gap.failed.push(retest.pair)
    gap.failed_retests += 1
  }
}

pub spec fn gap_across(pair: Pair, groups: Groups, gaps: Gaps) -> Gap? {
  gaps.get(try groups.leaders_of(pair))
}

// Whether any pair has failed between the groups of this pair's pads.
pub fn has_failure_across(pair: Pair, groups: Groups, gaps: Gaps) -> Bool {
  leaders_joined_by(pair, groups.leader_of) is some(leaders)
    and gaps.get(leaders) is some(gap)
    and not gap.failed.is_empty()
}

// Whether these pads are in different groups, with no gap between them.
pub fn are_unexplored(a: Pad, b: Pad, groups: Groups, gaps: Gaps) -> Bool {
  groups.leader_of.get(a) is some(left)
    and groups.leader_of.get(b) is some(right)
    and left != right
    and not gaps.has(Pair(left, right))
}

// Whether `gaps` has a record of just the groups that it should, and each record is right.
pub spec fn are_the_gaps(
  gaps: Gaps,
  swept: [Pair],
  retests: [Retest],
  leader_of: Map<Pad, Pad>,
) -> Bool {
  opaque

  every leaders: Pair {
    is_the_gap(gaps.get(leaders), leaders, swept, retests, leader_of)
  }
}

spec fn is_the_gap(
  record: Gap?,
  leaders: Pair,
  swept: [Pair],
  retests: [Retest],
  leader_of: Map<Pad, Pad>,
) -> Bool {
  gap = record
    else return (every pair in swept { not lies_across(pair, leaders, leader_of) })
      and every retest in retests {
        retest.reading == :passed or not lies_across(retest.pair, leaders, leader_of)
      }

  (any _, leader in leader_of { leader == leaders.low })
    and (any _, leader in leader_of { leader == leaders.high })
    and gap.failed_retests == failed_retests_across(leaders, retests, leader_of)
    and every pair: Pair {
      gap.failed.has(pair)
        == (lies_across(pair, leaders, leader_of)
          and (swept.has(pair) or retests.has(Retest { pair, reading: :failed })))
    }
}

// Whether `after` is what the retest makes of the gaps `before` it.
pub spec fn is_noted(retest: Retest, before: Gaps, after: Gaps, leader_of: Map<Pad, Pad>) -> Bool {
  every leaders: Pair {
    if retest.reading == :passed or not lies_across(retest.pair, leaders, leader_of) {
      after.get(leaders) == before.get(leaders)
    } else {
      was = before.get(leaders) else Gap {}
      has_failed = retest.reading == :failed
      after.get(leaders) is some(gap)
        and gap.failed_retests == was.failed_retests + Int(has_failed)
        and every pair: Pair {
          gap.failed.has(pair) == (was.failed.has(pair) or (has_failed and pair == retest.pair))
        }
    }
  }
}

spec fn failed_retests_across(leaders: Pair, retests: [Retest], leader_of: Map<Pad, Pad>) -> Int {
  retests.count(
    retest => retest.reading == :failed and lies_across(retest.pair, leaders, leader_of)
  )
}
