// Traces a net, until every pad is accounted for or it has to stop.
//
// `settle` asks a Survey for the next pair, runs the action on it, and updates the Survey with the
// reading. The Survey is made of these:
// - A Standing, which holds what the measurements show so far. It has three parts:
//   - Groups, the pads that passes link.
//   - Gaps, what has failed or gone unread between each two groups. They decide which pairs are
//     still worth measuring, and whether two groups are shown apart.
//   - Troubles, how often each pad has failed or gone unread. With the gaps, they give each pair
//     its Rank.
// - An Agenda, which keeps the gaps in order of the best rank that each could offer, and a like
//   record of each pad's partners in groups that it has no gap with. These only save searching.
//
// A pass merges two groups, so all but the Troubles are then made afresh. Any other reading is just
// added to what's there. When the trace ends, its verdict comes from the Groups and the Gaps.

part proofs/reports

import ../findings { Finding, Trace, Verdict, first_reason }
import ../groups { Groups, are_linked, leaders_joined_by }
import ../nets { Pad, Pair, Suspect }
import ../readings { Reading, Retest, run_action }
import ./gaps { Gaps, are_the_gaps, gaps_end_at_leaders, leaders_stand_for_groups }
import ./listings { are_in_rising_order, has_same_pads, list_groups }
import ./surveys { Survey }
import ./terms { are_on_net, is_shown_apart, joins_two_groups, passes }

pub fn settle(suspect: Suspect, action: fn(Pair) -> Reading, second_look: Bool = false) -> Finding {
  proved require not suspect.failed.is_empty(), suspect.has_no_stray_pad()
  claim is_sound(result, suspect, second_look)

  // The finding lists just the retests that ran.
  claim run_action.calls.map(call => call.result) == result.retests.map(retest => some(retest))

  var retests = List<Retest>(), survey = Survey(suspect)
  loop {
    decreases suspect.limit - retests.size
    invariant readings.stopped_in_time(suspect, retests)
    invariant are_well_chosen(retests, suspect, second_look)
      and survey.standing.describes(suspect, retests)

    next = survey.next_pair(suspect, proof_only(retests), second_look)
    if next is some(pair) and readings.may_retest(suspect, retests) {
      retests.push(run_action(pair, action))
      survey.update(suspect, retests)
      continue
    }

    is_finished = next is none
    groups = survey.standing.groups
    gaps = survey.standing.gaps
    listed = list_groups(groups)
    proof the_listed_groups_are_linked(listed, groups, suspect, retests)
    proof groups_decide_the_verdict(groups, gaps, suspect, retests)
    return Finding {
      net: suspect.net,
      verdict: judge(suspect, retests, groups, gaps, is_finished),
      retests,
      trace: Trace { groups: listed, is_finished },
    }
  }
}

fn judge(
  suspect: Suspect,
  retests: [Retest],
  groups: Groups,
  gaps: Gaps,
  is_finished: Bool,
) -> Verdict {
  if groups.members.size == 1 { return :clean }
  if gaps.any((_, gap) => gap.is_shown_apart()) { return :confirmed_open }

  // Only one pair joins two lone pads, so they're never shown apart. Until the trace is finished,
  // though, passes may yet link the ends of its failures.
  if is_finished and count_joining_failures(retests, groups) >= 2 { return :confirmed_open }

  reason = first_reason(
    has_untried_pair: suspect.has_untried_pair(),
    has_next_pair: not is_finished,
    is_at_limit: retests.size == suspect.limit,
  )

  :unresolved(reason)
}

// Counts the failed retests that join two groups.
fn count_joining_failures(retests: [Retest], groups: Groups) -> Size {
  claim result == retests.count(
    retest => retest.reading == :failed and groups.leaders_of(retest.pair) is not none
  )

  retests.count(
    retest => retest.reading == :failed
      and leaders_joined_by(retest.pair, groups.leader_of) is not none
  )
}

// The rules that the finding of a traced net keeps.
pub spec fn is_sound(finding: Finding, suspect: Suspect, second_look: Bool) -> Bool {
  retests = finding.retests
  is_finished = surveys.is_finished(suspect, retests, second_look)

  finding.net == suspect.net
    and are_well_chosen(retests, suspect, second_look)
    and readings.stopped_in_time(suspect, retests)
    and (is_finished or readings.has_to_stop(suspect, retests))
    and finding.verdict == verdict_for(suspect, retests, second_look)
    and finding.trace is some(found)
    and found.is_finished == is_finished
    and are_in_rising_order(found.groups)
    and are_the_groups(found.groups, passes(suspect, retests), suspect.pads)
}

spec fn are_well_chosen(retests: [Retest], suspect: Suspect, second_look: Bool) -> Bool {
  every at, retest in retests {
    surveys.is_well_chosen(retest.pair, suspect, retests[..at], second_look)
  }
}

spec fn verdict_for(suspect: Suspect, retests: [Retest], second_look: Bool) -> Verdict {
  is_finished = surveys.is_finished(suspect, retests, second_look)
  if is_one_group(suspect, retests) {
    :clean
  } else if has_groups_apart(suspect, retests)
      or (is_finished and failed_retests_joining_groups(suspect, retests) >= 2) {
    :confirmed_open
  } else if suspect.has_tried_all() {
    :unresolved(:no_untried_pair)
  } else if is_finished {
    :unresolved(:no_spanning_pair)
  } else if retests.size == suspect.limit {
    :unresolved(:limit_reached)
  } else {
    :unresolved(:no_readings)
  }
}

spec fn is_one_group(suspect: Suspect, retests: [Retest]) -> Bool {
  opaque

  every a in suspect.pads {
    every b in suspect.pads { are_linked(passes(suspect, retests), a, b) }
  }
}

spec fn has_groups_apart(suspect: Suspect, retests: [Retest]) -> Bool {
  opaque

  any pair: Pair {
    joins_two_groups(pair, suspect, retests) and is_shown_apart(pair, suspect, retests)
  }
}

// How many failed retests join two groups.
pub spec fn failed_retests_joining_groups(suspect: Suspect, retests: [Retest]) -> Int {
  opaque

  retests.count(
    retest => retest.reading == :failed and joins_two_groups(retest.pair, suspect, retests)
  )
}

// Whether each pad is in a group, and each group has just the pads that are linked to its own.
spec fn are_the_groups(listed: [List<Pad>], passed: [Pair], pads: [Pad]) -> Bool {
  opaque

  (every pad in pads {
    any group in listed { group.has(pad) }
  })
    and every group in listed {
      every a in group {
        every b: Pad { group.has(b) == (pads.has(b) and are_linked(passed, a, b)) }
      }
    }
}
