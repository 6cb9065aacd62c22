// A tally as it's typed, and the checks that make it a sheet.
import calls { CallError }
import time
import ../share/calendar
import ../share/generations { Generation, PerGeneration }
import ./setting_list
import ./sheet { Headcount, Sheet, Speakers }
import ./state { Name, State }

pub data Answer { key setting_id: Text, speakers: Speakers }

// A generation that wasn't asked is left blank.
pub data Entry {
  group: Name?,
  day: time.Date?,
  asked: PerGeneration<Headcount?>,
  answers: List<Answer>,
  were_willing: Bool,
}

// Every setting has a row, even if it's retired, so that retiring one can't disturb an open form.
pub fn Entry.new(db: State, saved: Sheet) -> Entry {
  claim result.shows(saved) and result.has_a_row_for_each_setting(db)

  Entry {
    group: saved.group,
    day: saved.day,
    asked: PerGeneration(generation => blank_if_zero(saved.asked.among(generation))),
    answers: setting_list.in_order(db).map(setting => Answer {
      setting_id: setting.id,
      speakers: saved.speakers.get(setting.id) else PerGeneration(_ => none),
    }),
    were_willing: saved.were_willing,
  }
}

fn blank_if_zero(count: Headcount) -> Headcount? {
  if count == 0 { none } else { count }
}

// Fails with a message at each field that's wrong.
pub fn Entry.to_sheet(self, db: State, now: Moment) -> Sheet {
  claim never panics  // So a Sheet's own `where` is never what stops one.
  claim succeeds == @is_acceptable(db, now)
  claim if succeeds { @is_saved_as(result) }

  group = @group else fail calls.invalid("Say which families these are.", field: "group")
  day = @day else fail calls.invalid("Say when you asked them.", field: "day")
  if day > calendar.today(now) {
    fail calls.invalid("That day hasn't come yet.", field: "day")
  }

  // Only the latest round takes tallies.
  if db.earlier_finished_on.last() is some(earliest) and day < earliest {
    fail calls.invalid(`That's before the previous round finished, on {day}.`, field: "day")
      .with_value("day", "{earliest}")
  }

  if day.year < calendar.first_year {
    fail calls.invalid("That's before the year 2000. Check the year.", field: "day")
  }

  problems = @impossible_counts()
  if not problems.is_empty() { fail calls.invalid_fields(problems) }

  speakers = @speakers_by_setting(db)
  if not @were_willing {
    fail calls.invalid("Report only families who were willing to take part.", field: "were_willing")
  }

  asked: PerGeneration<Headcount> = PerGeneration(generation => @asked.among(generation) else 0)
  Sheet { group, day, were_willing: @were_willing, asked, speakers }
}

fn Entry.impossible_counts(self) -> List<CallError> {
  claim result.is_empty() == (every generation: Generation { @is_possible_among(generation) })

  var problems = List<CallError>()
  for done, generation in Generation.all {
    invariant problems.is_empty() == (every i in 0..done { @is_possible_among(Generation.all[i]) })

    asked = @asked.among(generation) else 0
    if asked == 0 and @answers.any(answer => answer.speakers.among(generation) is not none) {
      problems.push(
        calls.invalid(
          "Say how many you asked, or clear this column.",
          field: "asked.{generation.name}",
        )
      )
      continue
    }

    spec had_none = problems.is_empty()
    for row, answer in @answers {
      invariant problems.is_empty()
        == (had_none
          and every i in 0..row { (@answers[i].speakers.among(generation) else 0) <= asked })

      if (answer.speakers.among(generation) else 0) <= asked { continue }
      field = "answers[{row}].speakers.{generation.name}"
      problems.push(calls.invalid(`You asked only {asked}.`, field).with_value("asked", "{asked}"))
    }
  }

  problems
}

// Rows that are all blank are left out.
fn Entry.speakers_by_setting(self, db: State) -> Map<Text, Speakers> {
  claim succeeds == @has_known_rows(db)
  claim if succeeds { are_same_answers(@answers, result) }

  var speakers = Map<Text, Speakers>()
  for answer in @answers {
    if Generation.all.all(generation => answer.speakers.among(generation) is none) { continue }
    if not db.settings.has(answer.setting_id) or speakers.has(answer.setting_id) {
      fail calls.invalid("This form doesn't match the list of settings. Reload the page.")
    }

    speakers[answer.setting_id] = answer.speakers
  }

  if speakers.size == 0 {
    fail calls.invalid("Enter the answers for at least one setting.")
  }

  speakers
}

// ## What the claims mean

spec fn Answer.is_filled(self) -> Bool {
  @speakers.grandparents is not none
    or @speakers.parents is not none
    or @speakers.children is not none
}

pub spec fn Entry.is_acceptable(self, db: State, now: Moment) -> Bool {
  @were_willing
    and @group is not none
    and (@day is some(day) and day <= calendar.today(now) and not is_too_early(day, db))
    and (every generation: Generation { @is_possible_among(generation) })
    and @has_known_rows(db)
}

spec fn is_too_early(day: time.Date, db: State) -> Bool {
  day.year < 2000
    or (db.latest_round() > 1 and db.finished_on(db.latest_round() - 1) is some(end) and day < end)
}

// Even a 0 needs someone to have been asked.
spec fn Entry.is_possible_among(self, generation: Generation) -> Bool {
  every row in @answers {
    if row.speakers.among(generation) is some(speakers) {
      @asked.among(generation) is some(asked) and asked > 0 and speakers <= asked
    }
  }
}

// Some row is filled in, and each that is names a different setting from the list.
spec fn Entry.has_known_rows(self, db: State) -> Bool {
  (any row in @answers { row.is_filled() }) and are_different_settings(@answers, db)
}

spec fn are_different_settings(rows: [Answer], db: State) -> Bool {
  every i in 0..rows.size {
    if rows[i].is_filled() {
      db.settings.row(rows[i].setting_id) is not none and every j in 0..i {
        not rows[j].is_filled() or rows[j].setting_id != rows[i].setting_id
      }
    }
  }
}

pub spec fn Entry.is_saved_as(self, saved: Sheet) -> Bool {
  @group == saved.group
    and @day == saved.day
    and (every generation: Generation {
      saved.asked.among(generation) == (@asked.among(generation) else 0)
    })
    and are_same_answers(@answers, saved.speakers)
}

// Each row that's filled in is there box for box, so a blank is a blank and a 0 is a 0. Nothing
// else is there.
spec fn are_same_answers(rows: [Answer], saved: Map<Text, Speakers>) -> Bool {
  (every row in rows {
    if row.is_filled() { saved.get(row.setting_id) == row.speakers }
  })
    and every id, _ in saved {
      any row in rows { row.is_filled() and row.setting_id == id }
    }
}

pub spec fn Entry.shows(self, saved: Sheet) -> Bool {
  @group == saved.group and @day == saved.day and @were_willing and every generation: Generation {
    @asked.among(generation) != 0
      and (@asked.among(generation) else 0) == saved.asked.among(generation)
      and every row in @answers {
        row.speakers.among(generation) == saved.speakers.get(row.setting_id)?.among(generation)
      }
  }
}

pub spec fn Entry.has_a_row_for_each_setting(self, db: State) -> Bool {
  every id: Text {
    (db.settings.row(id) is not none) == (any row in @answers { row.setting_id == id })
  }
}
