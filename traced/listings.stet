// Lists a net's groups in the order that a finding reports them.
import ../groups { Groups }
import ../nets { Pad }

// Returns each group's pads in rising order, with the groups in order of their lowest pads.
pub fn list_groups(groups: Groups) -> List<List<Pad>> {
  proved require groups.are_separate()
  claim are_in_rising_order(result)
  claim every group in result {
    any members in groups.members.values() { has_same_pads(group, members) }
  }

  claim every members in groups.members.values() {
    any group in result { has_same_pads(group, members) }
  }

  sort_lists(groups.members.values())
}

// Sorts each list, and then the lists by their lowest pads.
fn sort_lists(lists: [List<Pad>]) -> List<List<Pad>> {
  proved require every list in lists { not list.is_empty() and list.all_distinct(pad => pad) }
  proved require every j in 0..lists.size {
    every i in 0..j {
      every pad in lists[i] { not lists[j].has(pad) }
    }
  }

  claim are_in_rising_order(result)
  claim every group in result {
    any list in lists { has_same_pads(group, list) }
  }

  claim every list in lists {
    any group in result { has_same_pads(group, list) }
  }

  rising = lists.map(list => sort_pads(list))
  prove every at, list in lists {
    has_same_pads(rising[at], list) and is_rising(rising[at]) and list.has(rising[at][0])
  }

  prove rising.all_distinct(group => group[0])
  rising.sorted_by(group => group[0])
}

fn sort_pads(pads: [Pad]) -> List<Pad> {
  claim has_same_pads(result, pads) and result.size == pads.size
  claim if pads.all_distinct(pad => pad) and not pads.is_empty() { is_rising(result) }

  pads.sorted()
}

pub spec fn is_rising(group: [Pad]) -> Bool {
  not group.is_empty() and every j in 0..group.size {
    every i in 0..j { group[i] < group[j] }
  }
}

pub spec fn has_same_pads(a: [Pad], b: [Pad]) -> Bool {
  every pad: Pad { a.has(pad) == b.has(pad) }
}

// Whether each group's pads rise, and so do the groups' lowest pads.
pub spec fn are_in_rising_order(groups: [List<Pad>]) -> Bool {
  (every group in groups { is_rising(group) }) and every j in 0..groups.size {
    every i in 0..j { groups[i][0] < groups[j][0] }
  }
}
