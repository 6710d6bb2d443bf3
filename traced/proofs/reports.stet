// Lemmas for `settle`, which tie what a traced net's finding says to its measurements.

part of tracing

proof fn the_listed_groups_are_linked(
  listed: [List<Pad>],
  groups: Groups,
  suspect: Suspect,
  retests: [Retest],
) {
  spec passed = passes(suspect, retests)
  spec pads = suspect.pads

  require groups.are_linked_by(passed, pads)
  require every group in listed {
    any members in groups.members.values() { has_same_pads(group, members) }
  }

  require every members in groups.members.values() {
    any group in listed { has_same_pads(group, members) }
  }

  claim are_the_groups(listed, passed, pads)

  prove every pad in pads {
    any group in listed { group.has(pad) }
  } by {
    members = groups.members[groups.leader_of[pad]]
    prove members.has(pad) and groups.members.values().has(members)
  }

  prove every _, members in groups.members {
    every a in members {
      every b: Pad { members.has(b) == (pads.has(b) and are_linked(passed, a, b)) }
    }
  }

  prove every members in groups.members.values() {
    every a in members {
      every b: Pad { members.has(b) == (pads.has(b) and are_linked(passed, a, b)) }
    }
  }
}

proof fn groups_decide_the_verdict(
  groups: Groups,
  gaps: Gaps,
  suspect: Suspect,
  retests: [Retest],
) {
  require not suspect.failed.is_empty(), suspect.has_no_stray_pad(), are_on_net(retests, suspect)
  require groups.are_linked_by(passes(suspect, retests), suspect.pads)
  require are_the_gaps(gaps, suspect.failed, retests, groups.leader_of)
  claim (groups.members.size == 1) == is_one_group(suspect, retests)
  claim gaps.any((_, gap) => gap.is_shown_apart()) == has_groups_apart(suspect, retests)
  claim retests.count(
    retest => retest.reading == :failed and groups.leaders_of(retest.pair) is not none
  ) == failed_retests_joining_groups(suspect, retests)

  prove suspect.pads.has(suspect.failed[0].low)

  gaps_end_at_leaders(groups, gaps, suspect.failed, retests)
  prove groups.members.has(groups.leader_of[suspect.pads[0]])
  prove every leader, _ in groups.members {
    suspect.pads.has(leader) and groups.leader_of[leader] == leader
  }

  if groups.members.size > 1 {
    (a, b) = (groups.members.key_at(0), groups.members.key_at(1))
    prove not are_linked(passes(suspect, retests), a, b)
  }

  prove every leaders, gap in gaps {
    joins_two_groups(leaders, suspect, retests)
      and is_shown_apart(leaders, suspect, retests) == gap.is_shown_apart()
  } by {
    leaders_stand_for_groups(groups, gaps, suspect, retests, leaders)
  }

  prove every pair: Pair {
    if joins_two_groups(pair, suspect, retests) and is_shown_apart(pair, suspect, retests) {
      any _, gap in gaps { gap.is_shown_apart() }
    }
  } by {
    leaders_stand_for_groups(groups, gaps, suspect, retests, pair)
    leaders = Pair(groups.leader_of[pair.low], groups.leader_of[pair.high])
    prove gaps[leaders].is_shown_apart()
  }
}
