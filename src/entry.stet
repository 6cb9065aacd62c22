// A tally as it's typed, and the checks that make it a sheet.
import calls { CallError }
import time
import ../share/calendar
import ../share/generations { Generation, PerGeneration }
import ./setting_list
import ./sheet { Headcount, Sheet, Speakers }
import ./state { Name, State }

pub data Answer { key setting_id: Text, speakers: Speakers }

// A generation that wasn't asked is left blank.
pub data Entry {
  group: Name?,
  day: time.Date?,
  asked: PerGeneration<Headcount?>,
  answers: List<Answer>,
  were_willing: Bool,
}

// Every setting has a row, even if it's retired, so that retiring one can't disturb an open form.
pub fn Entry.new(db: State, saved: Sheet) -> Entry {
  Entry {
    group: saved.group,
    day: saved.day,
    asked: PerGeneration(generation => blank_if_zero(saved.asked.among(generation))),
    answers: setting_list.in_order(db).map(setting => Answer {
      setting_id: setting.id,
      speakers: saved.speakers.get(setting.id) else PerGeneration(_ => none),
    }),
    were_willing: saved.were_willing,
  }
}

fn blank_if_zero(count: Headcount) -> Headcount? {
  if count == 0 { none } else { count }
}

// Fails with a message at each field that's wrong.
pub fn Entry.to_sheet(self, db: State, now: Moment) -> Sheet {
  group = @group else fail calls.invalid("Say which families these are.", field: "group")
  day = @day else fail calls.invalid("Say when you asked them.", field: "day")
  if day > calendar.today(now) {
    fail calls.invalid("That day hasn't come yet.", field: "day")
  }

  problems = @impossible_counts()
  if not problems.is_empty() { fail calls.invalid_fields(problems) }

  speakers = @speakers_by_setting(db)
  if not @were_willing {
    fail calls.invalid("Report only families who were willing to take part.", field: "were_willing")
  }

  asked: PerGeneration<Headcount> = PerGeneration(generation => @asked.among(generation) else 0)
  Sheet { group, day, were_willing: @were_willing, asked, speakers }
}

fn Entry.impossible_counts(self) -> List<CallError> {
  var problems = List<CallError>()
  for generation in Generation.all {
    asked = @asked.among(generation) else 0
    if asked == 0 and @answers.any(answer => answer.speakers.among(generation) is not none) {
      problems.push(
        calls.invalid(
          "Say how many you asked, or clear this column.",
          field: "asked.{generation.name}",
        )
      )
      continue
    }

    for row, answer in @answers {
      if (answer.speakers.among(generation) else 0) <= asked { continue }
      field = "answers[{row}].speakers.{generation.name}"
      problems.push(calls.invalid(`You asked only {asked}.`, field).with_value("asked", "{asked}"))
    }
  }

  problems
}

// Rows that are all blank are left out.
fn Entry.speakers_by_setting(self, db: State) -> Map<Text, Speakers> {
  var speakers = Map<Text, Speakers>()
  for answer in @answers {
    if Generation.all.all(generation => answer.speakers.among(generation) is none) { continue }
    if not db.settings.has(answer.setting_id) or speakers.has(answer.setting_id) {
      fail calls.invalid("This form doesn't match the list of settings. Reload the page.")
    }

    speakers[answer.setting_id] = answer.speakers
  }

  if speakers.size == 0 {
    fail calls.invalid("Enter the answers for at least one setting.")
  }

  speakers
}
