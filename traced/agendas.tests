fn floor(failed: Int) -> Rank {
  Rank { is_repeat: false, unread: 0, has_no_failure_between: false, failed }
}

test "the lowest floor comes first, and a gap keeps its turn among those that tie" {
  var agenda = Agenda()
  agenda.set(Pair(5, 6), floor(2))
  agenda.set(Pair(1, 2), floor(3))
  agenda.set(Pair(3, 4), floor(1))
  expect agenda.first() == Item { leaders: Pair(3, 4), floor: floor(1) }

  agenda.remove(Pair(3, 4))
  agenda.set(Pair(5, 6), floor(3))
  expect agenda.first() == Item { leaders: Pair(5, 6), floor: floor(3) }

  agenda.remove(Pair(5, 6))
  agenda.remove(Pair(1, 2))
  expect agenda.first() is none
}
