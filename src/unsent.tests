// What becomes of an unsent tally when its session is over.
import test_tabs { BrowserTab, open_tab }
import server/scenarios { anonymous, checkpoint, wait }
import ./account { mailed_code, sign_in_by_form, signed_in }
import ./entry { willing }
import ./main { play }
import ./reset
import ./sheet { per }
import ./survey { Survey, report, start_survey }
import ./people

with scenarios, test_tabs

fn type_some(tab: BrowserTab) {
  tab.type("Which families", "The weavers")
  tab.type("Asked: Parents", "6")
  tab.type("Meals: Parents", "3")
}

fn boxes(tab: BrowserTab) -> List<Text> {
  ["Which families", "Asked: Parents", "Meals: Parents"].map(label => tab.value(label))
}

test "an unsent tally comes back after its session has run out" {
  play(() => {
    survey = start_survey()
    wait(29 * 24h + 23h)
    tab = survey.ana.open_tab("/communities/{survey.amaru}/report")
    type_some(tab)
    run_out(tab)
    tab.reload()
    sign_in_by_form(tab, "ana", "a-password")
    expect boxes(tab) == ["The weavers", "6", "3"]
  })
}

// Ana's tab, at a new tally's form or a correction's, and what that form starts with.
data Typing { survey: Survey, tab: BrowserTab, address: Text, untouched: List<Text> }

fn begin_typing(is_correction: Bool, has_an_hour_left: Bool) -> Typing {
  survey = start_survey()
  id = report(survey.ana, survey.amaru, survey.entry(per(9, 9, 9), per(5, 5, 5)))
  if has_an_hour_left { wait(29 * 24h + 23h) }
  address = "/communities/{survey.amaru}/{if is_correction { "tallies/{id}" } else { "report" }}"
  tab = survey.ana.open_tab(address)
  untouched = boxes(tab)
  type_some(tab)
  Typing { survey, tab, address, untouched }
}

fn run_out(tab: BrowserTab) {
  tab.hide()
  wait(2h)
  tab.show()
}

fn reset_code() -> Text {
  since = checkpoint()
  anonymous().send(Server.reset.send_link("ana@example.com"))
  mailed_code("ana", since)
}

fn choose_password(tab: BrowserTab, code: Str) {
  tab.visit("/reset#{code}")
  tab.type("Password", "a-password")
  tab.click("Set password")
  tab.click("Sign in with it")
}

// Opens the form afresh on Ana's device, as this person.
fn Typing.reopen(self, name: Str) -> BrowserTab {
  tab = open_tab(@address, browser: "ana")
  sign_in_by_form(tab, name, "a-password")
  tab
}

type Lapse =
  | runs_out
  | runs_out_after_failed_save
  | continued_as_visitor
  | carmen_signs_in_over_it
  | changed_elsewhere
  | reset_elsewhere
  | reset_here

test "either form outlasts any session that ends by itself, and is shown to nobody else" {
  set_time_limit(5m)
  play(() => {
    lapse = each(Lapse.all)
    is_by_password = lapse is :changed_elsewhere | :reset_elsewhere | :reset_here
    typing = begin_typing(is_correction: each(false, true), has_an_hour_left: not is_by_password)
    tab = typing.tab
    match lapse {
      :runs_out => run_out(tab)
      :runs_out_after_failed_save => {
        fail_to_save(tab)
        run_out(tab)
        tab.set_network(:ok)
      }
      :continued_as_visitor => {
        run_out(tab)
        tab.click("Continue as a visitor")
      }
      :carmen_signs_in_over_it => {
        run_out(tab)
        sign_in_by_form(tab, "carmen", "a-password")
        expect boxes(tab) == typing.untouched and not tab.screen().contains("The weavers")
        tab.click("Sign out")
      }
      :changed_elsewhere =>
        signed_in("ana").send(Server.account.change_password("a-password", "a-password"))
      :reset_elsewhere => anonymous().send(Server.reset.set_password(reset_code(), "a-password"))
      :reset_here => choose_password(tab, reset_code())
    }

    tab.close()
    carmens = typing.reopen("carmen")
    expect boxes(carmens) == typing.untouched and not carmens.screen().contains("The weavers")
    carmens.click("Sign out")
    carmens.close()
    expect boxes(typing.reopen("ana")) == ["The weavers", "6", "3"]
  })
}

// The save never arrives, and the page goes on trying for 30 seconds.
fn begin_doomed_save(tab: BrowserTab) {
  if not tab.is_checked(willing) { tab.click(willing) }
  tab.set_network(:lost_request(1_000))
  tab.click("Save the tally")
}

fn begin_refused_save(tab: BrowserTab) {
  tab.type("Market: Parents", "7")
  tab.set_network(:late_reply(5s))
  tab.click("Save the tally")
}

// Leaves the tab offline.
fn fail_to_save(tab: BrowserTab) {
  if not tab.is_checked(willing) { tab.click(willing) }
  tab.set_network(:offline)
  tab.click("Save the tally")
  wait(40s)
}

type SignOut =
  | at_the_form
  | on_another_screen
  | in_another_tab
  | after_closing_its_tab
  | while_saving
  | before_a_refusal
  | closed_before_a_refusal
  | before_another_tabs_refusal
  | while_another_tab_saves
  | after_failed_save
  | unaware_that_it_ran_out
  | by_someone_elses_link

test "neither form outlasts any sign-out" {
  set_time_limit(5m)
  play(() => {
    how = each(SignOut.all)
    typing = begin_typing(
      is_correction: each(false, true),
      has_an_hour_left: how is :unaware_that_it_ran_out,
    )
    tab = typing.tab
    match how {
      :at_the_form => tab.click("Sign out")
      :on_another_screen => {
        tab.click("Field sheet")
        tab.click("Sign out")
      }
      :in_another_tab => open_tab("/account", browser: "ana").click("Sign out")
      :after_closing_its_tab => {
        tab.close()
        open_tab("/account", browser: "ana").click("Sign out")
      }
      :while_saving => {
        begin_doomed_save(tab)
        tab.click("Sign out")
        wait(1m)
        tab.set_network(:ok)
      }
      :before_a_refusal => {
        begin_refused_save(tab)
        tab.click("Sign out")
        wait(10s)
      }
      :closed_before_a_refusal => {
        begin_refused_save(tab)
        tab.click("Sign out")
        tab.close()
        wait(10s)
      }
      :before_another_tabs_refusal => {
        other = open_tab("/account", browser: "ana")
        begin_refused_save(tab)
        other.click("Sign out")
        wait(10s)
      }
      :while_another_tab_saves => {
        other = open_tab("/account", browser: "ana")
        begin_doomed_save(tab)
        other.click("Sign out")
        wait(1m)
        tab.set_network(:ok)
      }
      :after_failed_save => {
        fail_to_save(tab)
        tab.click("Sign out")
        tab.set_network(:ok)
      }
      :unaware_that_it_ran_out => {
        tab.set_network(:offline)
        run_out(tab)
        tab.click("Sign out")
        tab.set_network(:ok)
      }
      :by_someone_elses_link => {
        since = checkpoint()
        typing.survey.carmen.send(Server.people.invite("beto", "beto@example.com", :teacher))
        choose_password(tab, mailed_code("beto", since))
      }
    }

    wait(5s)
    reopened = typing.reopen("ana")
    expect boxes(reopened) == typing.untouched and not reopened.screen().contains("The weavers")
    expect reopened.stored_keys(:unsent).is_empty()
  })
}
