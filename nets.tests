expect Pair(7, 2) == Pair(2, 7)
expect Pair(2, 7) != Pair(2, 8)
expect "{Pair(7, 2)}" == "2-7"
