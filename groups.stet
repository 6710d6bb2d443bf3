// Sorts a net's pads into the groups that passes link.
import graph
import ./nets { Pad, Pair }

// A group is named by one of its pads, which is its leader, so a pair of leaders stands for two
// groups.
pub data Groups {
  leader_of: Map<Pad, Pad>,
  members: Map<Pad, List<Pad>>,  // Each group's pads, by its leader.
}

// `pads` has each of the net's pads once, in the order that each group is to list them.
pub fn Groups.new(pads: [Pad], passed: [Pair]) -> Groups {
  proved require pads.all_distinct(pad => pad)
  proved require every pair in passed { pads.has(pair.low) and pads.has(pair.high) }
  claim result.are_linked_by(passed, pads)
  claim result.are_separate()
  claim every _, group in result.members { keeps_order(group, pads) }

  leader_of = find_leaders(pads, passed)
  Groups { members: list_members(pads, leader_of), leader_of }
}

// Lists each group's pads in this new order.
pub fn Groups.reorder(edit self, pads: [Pad]) {
  proved require @are_indexed(), pads.all_distinct(pad => pad)
  proved require every pad: Pad { pads.has(pad) == @leader_of.has(pad) }
  claim @are_indexed() and @are_separate() and identical(@leader_of, old @leader_of)
  claim every _, group in @members { keeps_order(group, pads) }

  @members = list_members(pads, @leader_of)
}

// Returns the leaders of the two groups that the pair joins, or none if it's inside one group.
pub fn leaders_joined_by(pair: Pair, leader_of: Map<Pad, Pad>) -> Pair? {
  (a, b) = (leader_of[pair.low], leader_of[pair.high])
  if a == b { none } else { Pair(a, b) }
}

// Gives two pads the same leader exactly when they're linked. A leader is a pad of its own group.
fn find_leaders(pads: [Pad], passed: [Pair]) -> Map<Pad, Pad> {
  proved require every pair in passed { pads.has(pair.low) and pads.has(pair.high) }
  claim every pad: Pad { result.has(pad) == pads.has(pad) }
  claim every a in pads {
    every b in pads { (result[a] == result[b]) == are_linked(passed, a, b) }
  }

  claim every pad in pads { pads.has(result[pad]) and result[result[pad]] == result[pad] }

  var positions = Map<Pad, Size>(), sets = graph.UnionFind.new()
  for position, pad in pads {
    invariant every done in pads[..position] { positions.has(done) }
    invariant every done, at in positions { at < position and pads[at] == done }

    positions[pad] = position
  }

  for at, pair in passed {
    invariant every a in pads {
      every b in pads {
        (sets.smallest_in_set(positions[a]) == sets.smallest_in_set(positions[b]))
          == are_linked(passed[..at], a, b)
      }
    }

    invariant every a in pads {
      root = sets.smallest_in_set(positions[a])
      0 <= root <= positions[a]
        and positions[pads[root]] == root
        and sets.smallest_in_set(root) == root
    }

    _ = sets.union(positions[pair.low], positions[pair.high])
  }

  roots = sets.labels(pads.size)
  Map.of(pads, pad => (pad, pads[roots[positions[pad]]]))
}

fn list_members(pads: [Pad], leader_of: Map<Pad, Pad>) -> Map<Pad, List<Pad>> {
  proved require every pad in pads { leader_of.has(pad) }
  claim every pad in pads { result.has(leader_of[pad]) }
  claim every leader, group in result {
    every pad: Pad {
      group.has(pad) == (pads.has(pad) and leader_of[pad] == leader)
    }
  }

  claim every _, group in result { not group.is_empty() and keeps_order(group, pads) }

  pads.group_by(pad => leader_of[pad])
}

// Whether these are the same pad, or a chain of the pairs leads from one to the other.
pub spec fn are_linked(pairs: [Pair], a: Pad, b: Pad) -> Bool {
  opaque

  last = pairs.last() else return a == b
  rest = pairs[..pairs.size - 1]
  are_linked(rest, a, b)
    or (are_linked(rest, a, last.low) and are_linked(rest, last.high, b))
    or (are_linked(rest, a, last.high) and are_linked(rest, last.low, b))
}

// Whether the passes link one pad of the pair to each end of the failure.
pub spec fn spans(pair: Pair, failure: Pair, passed: [Pair]) -> Bool {
  opaque

  (are_linked(passed, pair.low, failure.low) and are_linked(passed, pair.high, failure.high))
    or (are_linked(passed, pair.high, failure.low) and are_linked(passed, pair.low, failure.high))
}

// Whether the pair has a pad from each list.
pub spec fn joins(pair: Pair, left: [Pad], right: [Pad]) -> Bool {
  (left.has(pair.low) and right.has(pair.high)) or (left.has(pair.high) and right.has(pair.low))
}

// Whether every two of these pads are in `pads`, in the same order.
pub spec fn keeps_order(group: [Pad], pads: [Pad]) -> Bool {
  every j in 0..group.size {
    every i in 0..j {
      any late in 0..pads.size {
        any early in 0..late { pads[early] == group[i] and pads[late] == group[j] }
      }
    }
  }
}

// Whether `leader_of` and `members` agree.
pub spec fn Groups.are_indexed(self) -> Bool {
  (every _, leader in @leader_of { @members.has(leader) }) and every leader, group in @members {
    group.has(leader) and every pad: Pad { group.has(pad) == (@leader_of.get(pad) == leader) }
  }
}

// Whether they sort these pads into the groups that the passes link.
pub spec fn Groups.are_linked_by(self, passed: [Pair], pads: [Pad]) -> Bool {
  @are_indexed() and (every pad: Pad { @leader_of.has(pad) == pads.has(pad) }) and every a in pads {
    every b in pads { (@leader_of[a] == @leader_of[b]) == are_linked(passed, a, b) }
  }
}

// Whether these are the leaders of the pair's pads.
pub spec fn lies_across(pair: Pair, leaders: Pair, leader_of: Map<Pad, Pad>) -> Bool {
  (leader_of.get(pair.low) == leaders.low and leader_of.get(pair.high) == leaders.high)
    or (leader_of.get(pair.low) == leaders.high and leader_of.get(pair.high) == leaders.low)
}

// The leaders of the two groups that the pair joins, or none if it doesn't join two.
pub spec fn Groups.leaders_of(self, pair: Pair) -> Pair? {
  claim every leaders: Pair {
    (result == leaders) == lies_across(pair, leaders, @leader_of)
  }

  (a, b) = (try @leader_of.get(pair.low), try @leader_of.get(pair.high))
  if a == b { none } else { Pair(a, b) }
}

// Whether no group is empty, and no pad is listed twice.
pub spec fn Groups.are_separate(self) -> Bool {
  every leader, group in @members {
    not group.is_empty()
      and group.all_distinct(pad => pad)
      and every pad in group { @leader_of.get(pad) == leader }
  }
}
