import ../nets { Pair }

test "groups are listed in rising order, whichever pads lead them" {
  groups = Groups([9, 5, -1, 7], [Pair(9, 5), Pair(7, -1)])
  expect groups.members.keys() == [9, -1] and list_groups(groups) == [[-1, 7], [5, 9]]
}
