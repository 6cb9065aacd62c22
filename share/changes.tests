import ./counts { counted }

// Twenty of each generation were asked in both rounds.
fn among_children(earlier: Int, later: Int) -> Change {
  Change {
    earlier: counted((20, 20), (5, 20), (earlier, 20)),
    later: counted((0, 20), (20, 20), (later, 20)),
  }
}

// The exact shares are 66.7% and 67.5%, and 33.4% and 32.6%.
test "a change is the difference between the rounded shares" {
  change = Change {
    earlier: counted((20, 30), (334, 1000), (1, 2)),
    later: counted((27, 40), (326, 1000), (1, 4)),
  }

  expect Generation.all.map(it => change.points(it)) == [1, 0, -25]
}

test "a change rests on few answers if either slope does" {
  (enough, few) = (counted((1, 20), (1, 20), (1, 20)), counted((1, 20), (1, 19), (1, 20)))
  (earlier, later) = (each(enough, few), each(enough, few))
  expect Change { earlier, later }.has_few_answers() == (earlier == few or later == few)
}

test "there's no change unless both rounds have a slope" {
  (whole, partial) = (counted((1, 2), (1, 2), (1, 2)), counted((1, 2), (1, 2), (0, 0)))
  expect between(whole, partial) is none and between(partial, whole) is none and pool([]) is none
}

test "the largest gain and loss are among children, ties included, and 0 is neither" {
  all = [among_children(8, 12), among_children(4, 8), among_children(9, 10), among_children(10, 7)]
  expect all.map(it => is_largest(:gain, it, all)) == [true, true, false, false]
  expect all.map(it => is_largest(:loss, it, all)) == [false, false, false, true]

  level = among_children(5, 5)
  expect not is_largest(each(Direction.all), level, [level])
}
