// What becomes of a tally or a correction that has been typed, and not yet sent.
import test_tabs { BrowserTab, open_tab }
import server/scenarios { anonymous, becomes_true, checkpoint, wait }
import ./account { mailed_code, sign_in_by_form, signed_in }
import ./entry { Answer, boxes, filled_form, saved_entries, type_row, willing }
import ./main { play }
import ./reset
import ./setting_list { add_setting }
import ./sheet { per }
import ./survey { Survey, blank, report, round_1_refusal, start_survey }
import ./people
import ./tallies
import ./communities

with scenarios, test_tabs

// ## Interruptions

test "a half-typed tally lasts through a reload, and a change to the settings" {
  play(() => {
    survey = start_survey()
    tab = filled_form(survey)
    tab.reload()
    survey.carmen.send(Server.setting_list.move(survey.meals, none))
    phone = add_setting(survey.carmen, "Phone")
    expect becomes_true(15s, () => tab.is_visible("Phone: Parents"))
    tab.type("Phone: Parents", "2")
    tab.click("Save the tally")
    expect saved_entries(survey)[0].answers == [
      Answer { setting_id: survey.market, speakers: blank },
      Answer { setting_id: survey.meals, speakers: per(5, 3, 0) },
      Answer { setting_id: phone, speakers: per(none, 2, none) },
    ]
  })
}

test "a half-typed correction lasts through a reload" {
  play(() => {
    survey = start_survey()
    id = report(survey.ana, survey.amaru, survey.entry(per(5, 6, 7), per(5, 3, 0)))
    tab = survey.ana.open_tab("/communities/{survey.amaru}/tallies/{id}")
    type_row(tab, "Market", "4", "2", "1")
    tab.reload()
    tab.click("Save the tally")
    expect saved_entries(survey) == [survey.entry(per(5, 6, 7), per(5, 3, 0), per(4, 2, 1))]
  })
}

test "each community's form keeps its own half-typed tally" {
  play(() => {
    survey = start_survey()
    viacha = survey.community("Viacha")
    survey.carmen.send(Server.communities.add_teacher(viacha, survey.ana_id))
    tab = survey.ana.open_tab("/communities/{survey.amaru}/report")
    untouched = boxes(tab)
    tab.type("Which families", "The weavers")
    for link in ["Communities", "Viacha", "Report a tally"] { tab.click(link) }
    expect boxes(tab) == untouched

    tab.type("Which families", "The herders")
    tab.reload()
    expect tab.value("Which families") == "The herders"
    for link in ["Communities", "Amaru", "Report a tally"] { tab.click(link) }
    expect tab.value("Which families") == "The weavers"
  })
}

test "a tally that's begun with today's date keeps it, though it's finished two days later" {
  play(() => {
    survey = start_survey()
    tab = survey.ana.open_tab("/communities/{survey.amaru}/report")
    tab.type("Which families", "Grade 3")
    later = interrupt(survey, tab, :two_days)
    expect later.value("Which families") == "Grade 3"
    expect later.value("When you asked") == "2027-03-01"
  })
}

type Interruption = reload | back | closed_tab | two_days | new_setting | moved_setting

// Returns a tab that's back at the same address.
fn interrupt(survey: Survey, tab: BrowserTab, interruption: Interruption) -> BrowserTab {
  address = tab.address()
  match interruption {
    :reload => tab.reload()
    :back => {
      tab.click("Field sheet")
      tab.back()
    }
    :closed_tab => {
      tab.close()
      return survey.ana.open_tab(address)
    }
    :two_days => {
      tab.close()
      wait(48h)
      return survey.ana.open_tab(address)
    }
    :new_setting => {
      _ = add_setting(survey.carmen, "Phone")
      tab.reload()
    }
    :moved_setting => {
      survey.carmen.send(Server.setting_list.move(survey.meals, none))
      tab.reload()
    }
  }

  copy tab
}

test "either form of a tally comes back from any interruption as it was, and can be saved" {
  set_time_limit(5m)
  play(() => {
    survey = start_survey()
    (day, is_correction): (Text?, Bool) =
      each((none, false), ("2027-02-20", false), ("2027-02-20", true))
    tab = filled_form(survey, day)
    if is_correction {
      tab.click("Save the tally")
      tab.click("Grade 3")
    }

    tab.type("Which families", "The weavers")
    tab.type("Meals: Children", "")
    type_row(tab, "Market", "4", "0", "1")
    typed = boxes(tab)
    resumed = interrupt(survey, tab, each(Interruption.all))
    expect boxes(resumed) == typed

    resumed.click("Save the tally")
    resumed.click("The weavers")
    expect boxes(resumed) == typed and saved_entries(survey).size == 1
  })
}

test "a tally that was begun in round 1 never reaches round 2, and stays until it's discarded" {
  play(() => {
    survey = start_survey()
    _ = survey.add_reporting("Huilloc", survey.entry(per(10, 10, 10), per(8, 7, 2)))
    tab = filled_form(survey, day: none)
    survey.move_on_from(1)
    survey.report_meals(2, [("Viacha", per(10, 10, 10), per(9, 7, 4))])
    wait(15s)
    if each(true, false) {
      tab.type("Market: Parents", "2")
      typed = boxes(tab)
      tab.click("Save the tally")
      expect tab.is_visible(round_1_refusal)
      expect boxes(tab) == typed
    }

    tab.reload()
    expect tab.screen().contains("Meals: Parents\n3") and tab.value("Meals: Parents") == ""
    expect saved_entries(survey).is_empty() and not tab.is_visible("Continue here")
    tab.click("Discard")
    expect not tab.screen().contains("Meals: Parents\n3")

    tab.type("Which families", "Grade 4")
    type_row(tab, "Asked", "9", "9", "9")
    type_row(tab, "Market", "4", "2", "1")
    tab.reload()
    tab.click(willing)
    tab.click("Save the tally")
    expect saved_entries(survey).map(entry => entry.answers.map(row => row.speakers))
      == [[blank, per(4, 2, 1)]]
    expect survey.ana.send(Server.tallies.list(survey.amaru, 1)).is_empty()
  })
}

// ## A session that ends by itself

fn type_some(tab: BrowserTab) {
  tab.type("Which families", "The weavers")
  tab.type("Asked: Parents", "6")
  tab.type("Meals: Parents", "3")
}

fn some_boxes(tab: BrowserTab) -> List<Text> {
  ["Which families", "Asked: Parents", "Meals: Parents"].map(label => tab.value(label))
}

test "an unsent tally comes back after its session has run out" {
  play(() => {
    survey = start_survey()
    wait(29 * 24h + 23h)
    tab = survey.ana.open_tab("/communities/{survey.amaru}/report")
    type_some(tab)
    run_out(tab)
    tab.reload()
    sign_in_by_form(tab, "ana", "a-password")
    expect some_boxes(tab) == ["The weavers", "6", "3"]
  })
}

// Ana's tab, at a new tally's form or a correction's, and what that form starts with.
data Typing { survey: Survey, tab: BrowserTab, address: Text, untouched: List<Text> }

fn begin_typing(is_correction: Bool, has_an_hour_left: Bool) -> Typing {
  survey = start_survey()
  id = report(survey.ana, survey.amaru, survey.entry(per(9, 9, 9), per(5, 5, 5)))
  if has_an_hour_left { wait(29 * 24h + 23h) }
  address = "/communities/{survey.amaru}/{if is_correction { "tallies/{id}" } else { "report" }}"
  tab = survey.ana.open_tab(address)
  untouched = some_boxes(tab)
  type_some(tab)
  Typing { survey, tab, address, untouched }
}

fn run_out(tab: BrowserTab) {
  tab.hide()
  wait(2h)
  tab.show()
}

fn reset_code() -> Text {
  since = checkpoint()
  anonymous().send(Server.reset.send_link("ana@example.com"))
  mailed_code("ana", since)
}

fn choose_password(tab: BrowserTab, code: Str) {
  tab.visit("/reset#{code}")
  tab.type("Password", "a-password")
  tab.click("Set password")
  tab.click("Sign in with it")
}

// Opens the form afresh on Ana's device, as this person.
fn Typing.reopen(self, name: Str) -> BrowserTab {
  tab = open_tab(@address, browser: "ana")
  sign_in_by_form(tab, name, "a-password")
  tab
}

type Lapse =
  | runs_out
  | runs_out_after_failed_save
  | continued_as_visitor
  | carmen_signs_in_over_it
  | changed_elsewhere
  | reset_elsewhere
  | reset_here

test "either form outlasts any session that ends by itself, and is shown to nobody else" {
  set_time_limit(5m)
  play(() => {
    lapse = each(Lapse.all)
    is_by_password = lapse is :changed_elsewhere | :reset_elsewhere | :reset_here
    typing = begin_typing(is_correction: each(false, true), has_an_hour_left: not is_by_password)
    tab = typing.tab
    match lapse {
      :runs_out => run_out(tab)
      :runs_out_after_failed_save => {
        fail_to_save(tab)
        run_out(tab)
        tab.set_network(:ok)
      }
      :continued_as_visitor => {
        run_out(tab)
        tab.click("Continue as a visitor")
      }
      :carmen_signs_in_over_it => {
        run_out(tab)
        sign_in_by_form(tab, "carmen", "a-password")
        expect some_boxes(tab) == typing.untouched and not tab.screen().contains("The weavers")
        tab.click("Sign out")
      }
      :changed_elsewhere =>
        signed_in("ana").send(Server.account.change_password("a-password", "a-password"))
      :reset_elsewhere => anonymous().send(Server.reset.set_password(reset_code(), "a-password"))
      :reset_here => choose_password(tab, reset_code())
    }

    tab.close()
    carmens = typing.reopen("carmen")
    expect some_boxes(carmens) == typing.untouched and not carmens.screen().contains("The weavers")
    carmens.click("Sign out")
    carmens.close()
    expect some_boxes(typing.reopen("ana")) == ["The weavers", "6", "3"]
  })
}

test "an unsent tally waits while its account is disabled, and is shown to nobody else" {
  play(() => {
    typing = begin_typing(is_correction: false, has_an_hour_left: false)
    _ = typing.survey.carmen.send(Server.people.set_disabled(typing.survey.ana_id, true))
    wait(15s)
    typing.tab.close()

    carmens = typing.reopen("carmen")
    expect some_boxes(carmens) == ["", "", ""] and not carmens.screen().contains("The weavers")
    for label in ["People", "Change ana@example.com", "Enable the account", "Sign out"] {
      carmens.click(label)
    }

    carmens.close()
    expect some_boxes(typing.reopen("ana")) == ["The weavers", "6", "3"]
  })
}

// The save never arrives, and the page goes on trying for 30 seconds.
fn begin_doomed_save(tab: BrowserTab) {
  if not tab.is_checked(willing) { tab.click(willing) }
  tab.set_network(:lost_request(1_000))
  tab.click("Save the tally")
}

fn begin_refused_save(tab: BrowserTab) {
  tab.type("Market: Parents", "7")
  tab.set_network(:late_reply(5s))
  tab.click("Save the tally")
}

// Leaves the tab offline.
fn fail_to_save(tab: BrowserTab) {
  if not tab.is_checked(willing) { tab.click(willing) }
  tab.set_network(:offline)
  tab.click("Save the tally")
  wait(40s)
}

// ## Signing out

test "a half-typed tally is erased from the device at a sign-out" {
  play(() => {
    survey = start_survey()
    tab = filled_form(survey)
    tab.type("Which families", "The weavers")
    tab.reload()
    expect tab.value("Which families") == "The weavers"
    tab.click("Sign out")
    sign_in_by_form(tab, "ana", "a-password")
    tab.visit("/communities/{survey.amaru}/report")
    expect tab.value("Which families") == "" and tab.value("Meals: Parents") == ""
    expect not tab.screen().contains("The weavers")
  })
}

type SignOut =
  | at_the_form
  | on_another_screen
  | in_another_tab
  | after_closing_its_tab
  | while_saving
  | before_a_refusal
  | closed_before_a_refusal
  | before_another_tabs_refusal
  | while_another_tab_saves
  | after_failed_save
  | unaware_that_it_ran_out
  | by_someone_elses_link

test "neither form outlasts any sign-out" {
  set_time_limit(5m)
  play(() => {
    how = each(SignOut.all)
    typing = begin_typing(
      is_correction: each(false, true),
      has_an_hour_left: how is :unaware_that_it_ran_out,
    )
    tab = typing.tab
    match how {
      :at_the_form => tab.click("Sign out")
      :on_another_screen => {
        tab.click("Field sheet")
        tab.click("Sign out")
      }
      :in_another_tab => open_tab("/account", browser: "ana").click("Sign out")
      :after_closing_its_tab => {
        tab.close()
        open_tab("/account", browser: "ana").click("Sign out")
      }
      :while_saving => {
        begin_doomed_save(tab)
        tab.click("Sign out")
        wait(1m)
        tab.set_network(:ok)
      }
      :before_a_refusal => {
        begin_refused_save(tab)
        tab.click("Sign out")
        wait(10s)
      }
      :closed_before_a_refusal => {
        begin_refused_save(tab)
        tab.click("Sign out")
        tab.close()
        wait(10s)
      }
      :before_another_tabs_refusal => {
        other = open_tab("/account", browser: "ana")
        begin_refused_save(tab)
        other.click("Sign out")
        wait(10s)
      }
      :while_another_tab_saves => {
        other = open_tab("/account", browser: "ana")
        begin_doomed_save(tab)
        other.click("Sign out")
        wait(1m)
        tab.set_network(:ok)
      }
      :after_failed_save => {
        fail_to_save(tab)
        tab.click("Sign out")
        tab.set_network(:ok)
      }
      :unaware_that_it_ran_out => {
        tab.set_network(:offline)
        run_out(tab)
        tab.click("Sign out")
        tab.set_network(:ok)
      }
      :by_someone_elses_link => {
        since = checkpoint()
        typing.survey.carmen.send(Server.people.invite("beto", "beto@example.com", :teacher))
        choose_password(tab, mailed_code("beto", since))
      }
    }

    wait(5s)
    reopened = typing.reopen("ana")
    expect some_boxes(reopened) == typing.untouched
      and not reopened.screen().contains("The weavers")
    expect reopened.stored_keys(:unsent).is_empty()
  })
}
