import ../share/counts { counted }

pub fn per<T: Copy + Owned>(grandparents: T, parents: T, children: T) -> PerGeneration<T> {
  PerGeneration { grandparents, parents, children }
}

pub fn meals_sheet(asked: PerGeneration<Headcount>, speakers: Speakers) -> Sheet {
  Sheet {
    group: "Grade 3",
    day: time.Date { year: 2000, month: 1, day: 1 },
    were_willing: true,
    asked,
    speakers: Map.of([speakers], it => ("meals", it)),
  }
}

test "one teacher's elders and another's children add up to a whole community" {
  sheets = [
    meals_sheet(per(10, 8, 0), per(9, 4, none)),
    meals_sheet(per(0, 2, 20), per(none, 2, 5)),
  ]
  expect add_up(sheets, "meals") == counted((9, 10), (6, 10), (5, 20))
  expect add_up(sheets, "market") == counted((0, 0), (0, 0), (0, 0))
}

test "a blank leaves people out, and a 0 counts them" {
  sheets = [meals_sheet(per(4, 4, 4), per(4, 4, 4)), meals_sheet(per(6, 6, 6), per(6, none, 0))]
  expect add_up(sheets, "meals") == counted((10, 10), (4, 4), (4, 10))
}

test "a sheet can't have more speakers than people" {
  expect is_possible(per(3, none, 0), per(3, 0, 0))
  expect not is_possible(each(per(4, 0, 0), per(0, 5, 0), per(0, 0, 6)), per(3, 4, 5))
}
