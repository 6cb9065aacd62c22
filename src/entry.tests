// Scenes of the tally's form.
import test_tabs { BrowserTab, css }
import server/scenarios { becomes_true, wait }
import ./communities { teacher_in }
import ./figures
import ./main { play }
import ./page { confirm }
import ./setting_list
import ./sheet { per }
import ./survey { Survey, report, round_1_refusal, start_survey }
import ./tallies

with scenarios, test_tabs

pub const willing = "Every family in this tally was willing to take part."

pub fn type_row(tab: BrowserTab, row: Str, grandparents: Str, parents: Str, children: Str) {
  tab.type("{row}: Grandparents", grandparents)
  tab.type("{row}: Parents", parents)
  tab.type("{row}: Children", children)
}

// With no `day`, the date is left to the form.
pub fn filled_form(survey: Survey, day: Text? = "2027-02-20") -> BrowserTab {
  tab = survey.ana.open_tab("/communities/{survey.amaru}")
  tab.click("Report a tally")
  tab.type("Which families", "Grade 3")
  if day is some(typed) { tab.type("When you asked", typed) }
  type_row(tab, "Asked", "5", "6", "7")
  type_row(tab, "Meals", "5", "3", "0")
  tab.click(willing)
  tab
}

pub fn boxes(tab: BrowserTab) -> List<Text> {
  counts = ["Asked", "Meals", "Market"].flat_map(
    row => ["Grandparents", "Parents", "Children"].map(it => tab.value("{row}: {it}"))
  )
  counts + [tab.value("Which families"), tab.value("When you asked"), "{tab.is_checked(willing)}"]
}

pub fn saved_entries(survey: Survey) -> List<Entry> {
  survey.ana.send(Server.tallies.list(survey.amaru)).map(listed => {
    survey.ana.send(Server.tallies.one(survey.amaru, listed.version.id)).entry
  })
}

test "a teacher reports a tally, corrects it and removes it" {
  play(() => {
    survey = start_survey()
    tab = filled_form(survey)
    tab.click("Save the tally")
    expect tab.texts(css("tr", showing: "Grade 3")) == ["Grade 3 ana Feb 20, 2027 5 6 7"]

    tab.click("Grade 3")
    expect tab.value("Meals: Children") == "0" and tab.value("Market: Children") == ""
    type_row(tab, "Market", "4", "", "1")
    tab.click("Save the tally")
    expect saved_entries(survey) == [survey.entry(per(5, 6, 7), per(5, 3, 0), per(4, none, 1))]

    tab.click("Grade 3")
    tab.click("Remove")
    confirm(tab, "Remove")
    expect tab.is_visible("No tallies have been reported here yet.")
  })
}

test "a mistake is explained at its box, and what was typed stays" {
  play(() => {
    survey = start_survey()
    tab = filled_form(survey)
    tab.type("Market: Parents", "9")
    tab.click("Save the tally")
    expect tab.is_visible("You asked only 6.") and tab.is_focused("Market: Parents")
    tab.type("Market: Parents", "-1")
    tab.click("Save the tally")
    expect tab.is_visible("Enter a whole number from 0 to 9,999.")
    tab.type("Market: Parents", "2")
    tab.click(willing)
    tab.click("Save the tally")
    expect tab.is_visible("Report only families who were willing to take part.")
    expect tab.value("Meals: Parents") == "3" and saved_entries(survey).is_empty()
  })
}

test "the form refuses tomorrow, at seven in the morning in Peru" {
  play(() => {
    survey = start_survey()
    wait(3h)
    tab = filled_form(survey)
    tab.type("When you asked", "2027-03-02")
    tab.click("Save the tally")
    expect tab.is_visible("That day hasn't come yet.") and saved_entries(survey).is_empty()
  })
}

test "either form refuses a day before 2000, says why, and keeps what was typed" {
  play(() => {
    survey = start_survey()
    tab = filled_form(survey)
    why = "That's before the year 2000. Check the year."

    // Stet's own date field stops the first, so src/tallies.tests sends it to the server.
    for (day, reason) in [("0026-11-03", "Enter the year in full."), ("1999-12-31", why)] {
      tab.type("When you asked", day)
      typed = boxes(tab)
      tab.click("Save the tally")
      expect tab.is_visible(reason) and boxes(tab) == typed and saved_entries(survey).is_empty()
    }

    tab.type("When you asked", "2000-01-01")
    tab.click("Save the tally")
    tab.click("Grade 3")
    tab.type("When you asked", "1926-11-03")
    tab.click("Save the tally")
    expect tab.is_visible(why) and tab.value("When you asked") == "1926-11-03"
    tab.click("Español")
    tab.click("Guardar el conteo")
    expect tab.is_visible("Esa fecha es anterior al año 2000. Revise el año.")
    expect saved_entries(survey).map(it => it.day) == [time.Date.parse("2000-01-01")]
  })
}

// The tab keeps UTC, where March 2 has begun.
test "the form fills in a day that can be saved, even on a device that's ahead of Peru" {
  play(() => {
    survey = start_survey()
    wait(17h)
    tab = survey.ana.open_tab("/communities/{survey.amaru}/report")
    tab.type("Which families", "Grade 3")
    expect tab.value("When you asked") == "2027-03-01"
  })
}

test "the form doesn't fill in the day over one that was typed first, or that was cleared" {
  play(() => {
    survey = start_survey()
    tab = survey.ana.open_tab("/communities/{survey.amaru}/report")
    for day in ["2027-02-20", ""] {
      tab.type("When you asked", day)
      tab.type("Which families", "Asked on {day}")
      expect tab.value("When you asked") == day
    }
  })
}

test "a tally is saved once, whatever the network does" {
  play(() => {
    survey = start_survey()
    tab = filled_form(survey)
    tab.set_network(each(:lost_request(1), :lost_reply(1), :repeat(5s)))
    tab.click("Save the tally")
    wait(45s)
    expect saved_entries(survey).size == 1
  })
}

test "either form that's open when the round finishes is refused, and keeps what was typed" {
  play(() => {
    survey = start_survey()
    id = report(survey.ana, survey.amaru, survey.entry(per(5, 6, 7), per(5, 3, 0)))
    tab = if each(true, false) {
      filled_form(survey)
    } else {
      survey.ana.open_tab("/communities/{survey.amaru}/tallies/{id}")
    }

    tab.type("Market: Parents", "2")
    var figures = survey.carmen.send(Server.figures.of_every_setting())
    survey.finish()
    for edit one in figures { one.setting.is_finished = true }
    expect becomes_true(15s, () => tab.screen().contains("Round 1 finished on Mar 1, 2027."))
    expect tab.value("Market: Parents") == "2" and not tab.is_visible("Remove")

    tab.type("Market: Children", "1")
    typed = boxes(tab)
    tab.click("Save the tally")
    expect tab.is_visible(round_1_refusal)
    expect boxes(tab) == typed and survey.carmen.send(Server.figures.of_every_setting()) == figures

    // There's then no form to put it back in.
    tab.reload()
    expect tab.screen().contains("Market: Parents\n2") and not tab.is_visible("Save the tally")
  })
}

test "no screen of a finished round offers to change a tally, and each gives the day" {
  play(() => {
    survey = start_survey()
    id = report(survey.ana, survey.amaru, survey.entry(per(5, 6, 7), per(5, 3, 0)))
    (beto, _) = teacher_in(survey.amaru, "beto")
    survey.finish()
    tab = each(survey.ana, survey.carmen, beto).open_tab("/")
    community = "/communities/{survey.amaru}"
    for address in ["/", copy community, "{community}/report", "{community}/tallies/{id}"] {
      tab.visit(address)
      expect tab.screen().contains("Round 1 finished on Mar 1, 2027.")
      expect ["Report a tally", "Save the tally", "Remove"].all(it => not tab.is_visible(it))
    }

    expect tab.value("Meals: Parents") == "3" and tab.is_disabled("Meals: Parents")
    expect tab.is_visible("Reported by ana.") and not tab.screen().contains("can change it")
  })
}

test "a count may be 9,999, and no more" {
  play(() => {
    survey = start_survey()
    tab = filled_form(survey)
    tab.type("Asked: Parents", "10000")
    tab.click("Save the tally")
    expect tab.is_visible("Enter a whole number from 0 to 9,999.")
      and saved_entries(survey).is_empty()
    tab.type("Asked: Parents", "9999")
    tab.type("Meals: Parents", "9999")
    tab.click("Save the tally")
    expect saved_entries(survey) == [survey.entry(per(5, 9999, 7), per(5, 9999, 0))]
  })
}

fn retire(survey: Survey, setting_id: Str) {
  survey.carmen.send(Server.setting_list.set_retired(setting_id, true))
  wait(15s)
}

test "answers in a setting that's retired while they're being typed stay in sight, and are saved" {
  play(() => {
    survey = start_survey()
    tab = filled_form(survey)
    tab.type("Market: Parents", "6")
    retire(survey, survey.market)
    if each(false, true) { tab.reload() }
    expect tab.is_visible("Retired") and tab.value("Market: Parents") == "6"

    tab.type("Asked: Parents", "4")
    tab.click("Save the tally")
    expect tab.is_visible("You asked only 4.") and tab.is_focused("Market: Parents")

    // The row mustn't vanish when its only box is emptied.
    tab.type("Market: Parents", "")
    tab.type("Market: Parents", "4")
    tab.click("Save the tally")
    expect saved_entries(survey) == [survey.entry(per(5, 4, 7), per(5, 3, 0), per(none, 4, none))]
  })
}

test "a retired setting stays on the form while a box in it holds something that isn't a number" {
  play(() => {
    survey = start_survey()
    tab = filled_form(survey)
    box = "Market: {each("Grandparents", "Parents", "Children")}"
    tab.type(box, "six")
    retire(survey, survey.market)
    tab.reload()
    tab.click("Save the tally")
    expect tab.is_visible("Enter a whole number.") and tab.is_focused(box)
  })
}

test "a retired setting that has no answers leaves the form, which can still be saved" {
  play(() => {
    survey = start_survey()
    tab = filled_form(survey)
    retire(survey, survey.market)
    expect not tab.is_visible("Market: Parents")
    retire(survey, survey.meals)
    tab.click("Save the tally")
    expect saved_entries(survey) == [survey.entry(per(5, 6, 7), per(5, 3, 0))]

    tab.click("Report a tally")
    expect tab.screen().contains("There's nothing to ask about yet.")
    expect not tab.is_visible("Save the tally")
  })
}

test "a half-typed correction is saved at the first press, though its setting has been retired" {
  play(() => {
    survey = start_survey()
    id = report(survey.ana, survey.amaru, survey.entry(per(5, 6, 7), per(5, 3, 0)))
    tab = survey.ana.open_tab("/communities/{survey.amaru}/tallies/{id}")
    tab.type("Market: Parents", "6")
    retire(survey, survey.market)
    tab.click("Save the tally")
    expect saved_entries(survey) == [survey.entry(per(5, 6, 7), per(5, 3, 0), per(none, 6, none))]
  })
}

test "a correction keeps the answers in a retired setting" {
  play(() => {
    survey = start_survey()
    id = report(survey.ana, survey.amaru, survey.entry(per(5, 6, 7), per(5, 3, 0), per(4, 4, 4)))
    survey.carmen.send(Server.setting_list.set_retired(survey.market, true))
    tab = survey.ana.open_tab("/communities/{survey.amaru}/tallies/{id}")
    expect tab.is_visible("Retired")
    tab.type("Meals: Children", "1")
    tab.click("Save the tally")
    expect saved_entries(survey) == [survey.entry(per(5, 6, 7), per(5, 3, 1), per(4, 4, 4))]
  })
}

test "two people's corrections to different boxes are both kept" {
  play(() => {
    survey = start_survey()
    id = report(survey.ana, survey.amaru, survey.entry(per(5, 6, 7), per(5, 3, 0)))
    address = "/communities/{survey.amaru}/tallies/{id}"
    (anas, carmens) = (survey.ana.open_tab(address), survey.carmen.open_tab(address))
    anas.type("Meals: Children", "1")
    carmens.type("Meals: Parents", "4")
    carmens.click("Save the tally")
    anas.click("Save the tally")
    expect anas.address() == address and anas.value("Meals: Parents") == "4"
    anas.click("Save the tally")
    expect saved_entries(survey) == [survey.entry(per(5, 6, 7), per(5, 4, 1))]
  })
}

test "a correction that's picked up again doesn't undo one that was saved meanwhile" {
  play(() => {
    survey = start_survey()
    id = report(survey.ana, survey.amaru, survey.entry(per(5, 6, 7), per(5, 3, 0)))
    address = "/communities/{survey.amaru}/tallies/{id}"
    (anas, carmens) = (survey.ana.open_tab(address), survey.carmen.open_tab(address))
    anas.type("Meals: Children", "1")
    anas.close()
    carmens.type("Meals: Parents", "4")
    carmens.click("Save the tally")
    survey.ana.open_tab(address).click("Save the tally")
    expect saved_entries(survey) == [survey.entry(per(5, 6, 7), per(5, 4, 1))]
  })
}

test "a colleague's tally can be read, and not changed" {
  play(() => {
    survey = start_survey()
    id = report(survey.ana, survey.amaru, survey.entry(per(5, 6, 7), per(5, 3, 0)))
    tab = teacher_in(survey.amaru, "beto").0.open_tab("/communities/{survey.amaru}/tallies/{id}")
    expect tab.value("Meals: Parents") == "3" and tab.is_disabled("Meals: Parents")
    expect not tab.is_visible("Save the tally") and not tab.is_visible("Remove")
  })
}

test "the form, the server's refusals and the slopes are in Spanish for whoever asks" {
  play(() => {
    survey = start_survey()
    tab = filled_form(survey)
    tab.click("Español")
    tab.type("Market: Padres", "9")
    tab.click("Guardar el conteo")
    expect tab.is_visible("Solo preguntó a 6.")
    tab.type("Market: Padres", "")
    tab.click("Guardar el conteo")
    expect tab.is_visible("Cae 50 puntos en cada tramo") and tab.is_visible("Aún sin respuestas")
  })
}

test "the form says which families have been counted, even if that has only just happened" {
  play(() => {
    survey = start_survey()
    tab = filled_form(survey)
    _ = report(
      teacher_in(survey.amaru, "beto").0,
      survey.amaru,
      survey.entry(per(5, 6, 7), per(5, 3, 0)),
    )
    expect becomes_true(15s, () => tab.is_visible("Already counted here: Grade 3."))
    expect tab.value("Meals: Parents") == "3"
  })
}

test "each box shows how many were asked, and marks a count that's over that as it's typed" {
  play(() => {
    tab = filled_form(start_survey())
    expect tab.texts(css(".out-of")) == ["of 5", "of 6", "of 7", "of 5", "of 6", "of 7"]
    expect tab.count(css(".too-many")) == 0
    tab.type("Market: Parents", "7")
    expect tab.texts(css(".too-many .out-of")) == ["of 6"]
  })
}
