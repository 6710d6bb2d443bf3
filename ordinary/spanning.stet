// Finds the groups that an ordinary net's retest has to join, if it's to span a failure.
import ../groups { Groups, are_linked, joins, spans }
import ../nets { Pad, Pair, Suspect }

// The sweep has disproved a failure if its passes link the two ends. A retest of that one would
// pass whatever else is broken, so it only counts if the net's other failures are disproved too.
pub spec fn counts(failure: Pair, suspect: Suspect) -> Bool {
  not are_linked(suspect.passed, failure.low, failure.high)
    or every other in suspect.failed { are_linked(suspect.passed, other.low, other.high) }
}

// Whether the pair spans one of the failures that count.
pub spec fn spans_a_failure(suspect: Suspect, pair: Pair) -> Bool {
  opaque

  any failure in suspect.failed {
    counts(failure, suspect) and spans(pair, failure, suspect.passed)
  }
}

// Whether any pair that the sweep didn't try spans a failure.
pub spec fn can_span(suspect: Suspect) -> Bool {
  any pair: Pair { suspect.is_untried(pair) and spans_a_failure(suspect, pair) }
}

// The leaders of the groups on each side of a failure. They're the same if it's disproved.
pub data Sides { left: Pad, right: Pad }

// Returns the sides of each failure that counts. Many failures may have the same ones.
pub fn sides_to_span(suspect: Suspect, groups: Groups) -> Set<Sides> {
  spec leader_of = groups.leader_of
  spec members = groups.members
  spec pads = suspect.pads

  proved require suspect.has_no_stray_pad(), groups.are_linked_by(suspect.passed, pads)
  claim every sides in result { members.has(sides.left) and members.has(sides.right) }
  claim every pair: Pair {
    (pads.has(pair.low) and pads.has(pair.high) and spans_a_failure(suspect, pair))
      == any sides in result { joins(pair, members[sides.left], members[sides.right]) }
  }

  found = find_sides(suspect.failed, groups.leader_of)
  prove every failure in suspect.failed {
    if counts(failure, suspect) {
      found.has(Sides { left: leader_of[failure.low], right: leader_of[failure.high] })
    }
  }

  prove every sides in found {
    any failure in suspect.failed {
      counts(failure, suspect)
        and sides.left == leader_of[failure.low]
        and sides.right == leader_of[failure.high]
    }
  }

  prove every failure in suspect.failed {
    members.has(leader_of[failure.low]) and members.has(leader_of[failure.high])
  }

  prove every failure in suspect.failed {
    every pair: Pair {
      joins(pair, members[leader_of[failure.low]], members[leader_of[failure.high]])
        == (pads.has(pair.low) and pads.has(pair.high) and spans(pair, failure, suspect.passed))
    }
  }

  found
}

// Returns the sides of the failures that lie between two groups, or of them all if none does.
fn find_sides(failed: [Pair], leader_of: Map<Pad, Pad>) -> Set<Sides> {
  spec has_between = any pair in failed { leader_of[pair.low] != leader_of[pair.high] }

  proved require every pair in failed { leader_of.has(pair.low) and leader_of.has(pair.high) }
  claim every sides in result {
    (sides.left != sides.right or not has_between) and any pair in failed {
      sides.left == leader_of[pair.low] and sides.right == leader_of[pair.high]
    }
  }

  all = failed.map(pair => Sides { left: leader_of[pair.low], right: leader_of[pair.high] })
  between = all.filter(sides => sides.left != sides.right)
  Set.of(if between.is_empty() { all } else { between })
}
