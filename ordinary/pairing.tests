import /test/samples { swept }

const all_tried = Choice { pair: none, has_untried_pair: false }
const nothing_spans = Choice { pair: none, has_untried_pair: true }

test "a retest spans the failed pair, and avoids its pads if it can" {
  suspect = swept(4, [Pair(2, 3)], [Pair(1, 2), Pair(3, 4)])
  expect choose(suspect, []).pair == Pair(1, 4)
}

test "a pad that nothing has reached is in the retest" {
  suspect = swept(4, [Pair(3, 4)], [Pair(1, 2), Pair(2, 3)])
  expect choose(suspect, []).pair == Pair(1, 4)
}

test "after no reading, it moves to another pair that spans the failure" {
  suspect = swept(4, [Pair(3, 4)], [Pair(1, 2), Pair(2, 3)])
  expect choose(suspect, [Pair(1, 4)]).pair == Pair(2, 4)
}

test "it would sooner repeat an unread pair than take one that spans nothing" {
  suspect = swept(4, [Pair(3, 4)], [Pair(1, 2), Pair(2, 3)])
  expect choose(suspect, [Pair(1, 4), Pair(2, 4)]).pair == Pair(1, 4)
}

test "if nothing spans the one failure, the retest keeps a pad of it" {
  expect choose(swept(4, [Pair(3, 4)]), []).pair == Pair(1, 3)
}

test "as a last resort, any untried pair will do" {
  passed = [Pair(1, 2), Pair(1, 3), Pair(2, 3), Pair(1, 4), Pair(2, 4)].list()
  expect choose(swept(4, [Pair(1, 2)], passed), []).pair == Pair(3, 4)
}

test "two failures get a retest only if it spans one of them" {
  expect choose(swept(4, [Pair(1, 2), Pair(2, 3)], [Pair(3, 4)]), []).pair == Pair(2, 4)
  expect choose(swept(4, [Pair(1, 2), Pair(1, 3), Pair(1, 4)]), []) == nothing_spans
}

test "a failure that the passes disprove is only spanned if they disprove them all" {
  passed = [Pair(1, 2), Pair(2, 3), Pair(3, 4)].list()
  expect choose(swept(5, [Pair(1, 3), Pair(4, 5)], passed), []).pair == Pair(2, 5)
  expect choose(swept(5, [Pair(1, 3), Pair(4, 5)], passed), [Pair(2, 5)]).pair == Pair(1, 5)
  expect choose(swept(5, [Pair(1, 3), Pair(1, 4)], passed), []).pair == Pair(2, 4)
}

test "a net whose pairs were all tried has none to choose" {
  expect choose(swept(2, [Pair(2, 1)]), []) == all_tried
  expect choose(swept(3, [Pair(1, 2)], [Pair(3, 1), Pair(3, 2)]), []) == all_tried
  expect choose(swept(3, [Pair(1, 2), Pair(2, 3)], [Pair(1, 3)]), []) == all_tried
}

test "a pad that's listed twice isn't paired with itself" {
  expect choose(Suspect { ..swept(2, [Pair(1, 2)]), pads: [1, 2, 2, 1] }, []) == all_tried
}

test "an unread pad is avoided even if that means spanning another failure" {
  suspect = swept(5, [Pair(2, 3), Pair(3, 4)], [Pair(1, 2), Pair(4, 5)])
  expect choose(suspect, []).pair == Pair(1, 3)
  expect choose(suspect, [Pair(1, 3)]).pair == Pair(3, 5)
}

test "a pad that has failed is preferred to one that has gone unread" {
  suspect = swept(6, [Pair(1, 4), Pair(2, 5)], [Pair(1, 2), Pair(2, 3), Pair(4, 5), Pair(5, 6)])
  expect choose(suspect, []).pair == Pair(3, 6)
  expect choose(suspect, [Pair(3, 6)]).pair == Pair(1, 5)
}

test "a pad in a later failed pair is avoided too" {
  suspect = swept(5, [Pair(1, 2), Pair(3, 5)], [Pair(2, 3), Pair(3, 4)])
  expect choose(suspect, []).pair == Pair(1, 4)
}

test "a failed pair that's listed twice counts once against its pads" {
  passed = [Pair(1, 2), Pair(3, 4)].list()
  once = swept(6, [Pair(2, 3), Pair(1, 5), Pair(4, 6)], passed)
  twice = Suspect { ..once, failed: once.failed + [Pair(5, 1)] }
  expect choose(once, []).pair == Pair(1, 3) and choose(twice, []).pair == Pair(1, 3)
}

fn second_look_at(a: Pad, b: Pad) -> Choice { Choice { pair: Pair(a, b), has_untried_pair: false } }

test "a second look takes the only failed pair of a net whose pairs were all tried" {
  expect choose_second_look(swept(2, [Pair(2, 1)])) == second_look_at(1, 2)
  expect choose_second_look(swept(3, [Pair(2, 3)], [Pair(1, 2), Pair(1, 3)]))
    == second_look_at(2, 3)
}

test "a pair gets a second look though it's listed twice, or also passed" {
  expect choose_second_look(swept(2, [Pair(1, 2), Pair(2, 1)])) == second_look_at(1, 2)
  expect choose_second_look(swept(2, [Pair(1, 2)], [Pair(1, 2)])) == second_look_at(1, 2)
}

test "there's no second look if a pair is untried, or two have failed" {
  expect choose_second_look(swept(3, [Pair(2, 3)], [Pair(1, 2)])) is none
  expect choose_second_look(swept(3, [Pair(1, 2), Pair(2, 3)], [Pair(1, 3)])) is none
}
