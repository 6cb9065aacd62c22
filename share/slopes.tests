import ./counts { counted }

pub fn slope(grandparents: Percent, parents: Percent, children: Percent) -> Slope {
  PerGeneration { grandparents, parents, children }
}

expect slope_of(counted((9, 10), (2, 3), (0, 7))) == slope(90, 67, 0)
expect slope_of(counted((9, 10), (0, 0), (1, 7))) is none

test "the largest drop is one step, and not the whole fall" {
  (steady, sudden) = (slope(100, 70, 40), slope(80, 80, 45))
  all = [steady, sudden]
  expect falls_furthest(sudden, :to_children, all) and not falls_furthest(sudden, :to_parents, all)
  expect not falls_furthest(steady, each(Step.all), all)
}

test "a flat slope isn't the strongest if it's low" {
  (low, high) = (slope(20, 20, 20), slope(100, 80, 60))
  expect holds_strongest(high, [low, high]) and not holds_strongest(low, [low, high])
}

test "settings that tie are all named" {
  all = [slope(90, 60, 50), slope(80, 80, 50)]
  expect all.all(it => holds_strongest(it, all))
  expect falls_furthest(all[0], :to_parents, all) and falls_furthest(all[1], :to_children, all)
}

test "a rise isn't a drop, and Quechua doesn't hold where no child uses it" {
  (rising, lost) = (slope(10, 50, 50), slope(40, 10, 0))
  expect largest_drop(rising) == 0 and not falls_furthest(rising, each(Step.all), [rising])
  expect not holds_strongest(lost, [lost])
}
