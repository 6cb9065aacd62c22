// Each pair is a generation's speakers, and how many were asked.
pub fn counted(grandparents: (Int, Int), parents: (Int, Int), children: (Int, Int)) -> Counts {
  PerGeneration {
    grandparents: count(grandparents),
    parents: count(parents),
    children: count(children),
  }
}

fn count(pair: (Int, Int)) -> Count { Count { speakers: pair.0, asked: pair.1 } }

expect count((0, 0)).percent() is none
expect count((1, 3)).percent() == 33 and count((2, 3)).percent() == 67
expect count((1, 8)).percent() == 13
expect count((0, 500)).percent() == 0 and count((1, 500)).percent() == 1
expect count((499, 500)).percent() == 99 and count((500, 500)).percent() == 100

test "a large community weighs more than a small one" {
  pooled = pool([counted((2, 2), (2, 2), (2, 2)), counted((90, 98), (48, 98), (8, 98))])
  expect pooled == counted((92, 100), (50, 100), (10, 100))
}

test "a community is left out until each generation has answered, even if only with a no" {
  whole = counted((9, 10), (5, 10), (2, 10))
  partial = each(
    counted((0, 0), (4, 4), (4, 4)),
    counted((4, 4), (0, 0), (4, 4)),
    counted((4, 4), (4, 4), (0, 0)),
  )
  expect pool([partial, whole]) == whole and missing_generations(partial).size == 1
  expect pool([counted((4, 4), (4, 4), (0, 1)), whole]) == counted((13, 14), (9, 14), (2, 11))
}

expect pool([]) == counted((0, 0), (0, 0), (0, 0))
expect missing_generations(counted((1, 1), (0, 0), (0, 0))) == [:parents, :children]
expect not has_few_answers(counted((0, 20), (0, 20), (0, 20)))
expect has_few_answers(counted((20, 20), (19, 19), (20, 20)))
