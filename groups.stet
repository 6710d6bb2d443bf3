// Sorts a net's pads into the groups that passes link.
import ./islands { are_linked, keeps_order }
import ./nets { Pad, Pair }

// A group is named by one of its pads, which is its leader, so a pair of leaders stands for two
// groups.
pub data Groups {
  leader_of: Map<Pad, Pad>,
  members: Map<Pad, List<Pad>>,  // Each group's pads, by its leader.
}

// `pads` has each of the net's pads once, in the order that each group is to list them.
pub fn Groups.new(pads: [Pad], passed: [Pair]) -> Groups {
  proved require pads.all_distinct(pad => pad)
  proved require every pair in passed { pads.has(pair.low) and pads.has(pair.high) }
  claim result.are_linked_by(passed, pads)
  claim result.are_separate()
  claim every _, group in result.members { keeps_order(group, pads) }

  leader_of = islands.label_islands(pads, passed)
  Groups { members: islands.group_by_label(pads, leader_of), leader_of }
}

// Lists each group's pads in this new order.
pub fn Groups.reorder(edit self, pads: [Pad]) {
  proved require @are_indexed(), pads.all_distinct(pad => pad)
  proved require every pad: Pad { pads.has(pad) == @leader_of.has(pad) }
  claim @are_indexed() and @are_separate() and identical(@leader_of, old @leader_of)
  claim every _, group in @members { keeps_order(group, pads) }

  @members = islands.group_by_label(pads, @leader_of)
}

// Whether `leader_of` and `members` agree.
pub spec fn Groups.are_indexed(self) -> Bool {
  (every _, leader in @leader_of { @members.has(leader) }) and every leader, group in @members {
    group.has(leader) and every pad: Pad { group.has(pad) == (@leader_of.get(pad) == leader) }
  }
}

// Whether they sort these pads into the groups that the passes link.
pub spec fn Groups.are_linked_by(self, passed: [Pair], pads: [Pad]) -> Bool {
  @are_indexed() and (every pad: Pad { @leader_of.has(pad) == pads.has(pad) }) and every a in pads {
    every b in pads { (@leader_of[a] == @leader_of[b]) == are_linked(passed, a, b) }
  }
}

// Whether these are the leaders of the pair's pads.
pub spec fn lies_across(pair: Pair, leaders: Pair, leader_of: Map<Pad, Pad>) -> Bool {
  (leader_of.get(pair.low) == leaders.low and leader_of.get(pair.high) == leaders.high)
    or (leader_of.get(pair.low) == leaders.high and leader_of.get(pair.high) == leaders.low)
}

// The leaders of the two groups that the pair joins, or none if it doesn't join two.
pub spec fn Groups.leaders_of(self, pair: Pair) -> Pair? {
  claim every leaders: Pair {
    (result == leaders) == lies_across(pair, leaders, @leader_of)
  }

  (a, b) = (try @leader_of.get(pair.low), try @leader_of.get(pair.high))
  if a == b { none } else { Pair(a, b) }
}

// Whether no group is empty, and no pad is listed twice.
pub spec fn Groups.are_separate(self) -> Bool {
  every leader, group in @members {
    not group.is_empty()
      and group.all_distinct(pad => pad)
      and every pad in group { @leader_of.get(pad) == leader }
  }
}

// Returns the leaders of the two groups that the pair joins, or none if it's inside one group.
pub fn leaders_joined_by(pair: Pair, leader_of: Map<Pad, Pad>) -> Pair? {
  (a, b) = (leader_of[pair.low], leader_of[pair.high])
  if a == b { none } else { Pair(a, b) }
}
