import calls { Edit, Seen }
import tasks
import test_tabs { BrowserTab, css }
import server/scenarios { TestClient, becomes_true, kill, start, wait }
import ../share/slopes { Slope, slope }
import ./account { signed_in }
import ./entry { Entry }
import ./figures
import ./finishing
import ./main { play }
import ./page { confirm, in_card }
import ./sheet { per }
import ./survey {
  Survey, first_round, march_1, meals_survey, report, round_1_notice, round_1_refusal, ten_each,
  two_rounds,
}
import ./tallies
import ./communities

with scenarios

fn latest(survey: Survey) -> ShownRound { survey.ana.send(Server.rounds.one()) }

fn under_way(number: Round) -> ShownRound {
  ShownRound { number, finished_on: none, latest: number }
}

pub fn meals_slope(client: TestClient, round: Round) -> Slope? {
  client.send(Server.figures.pooled(round))[0].pooled?.slope
}

fn dated(survey: Survey, day: Str) -> Entry {
  Entry { ..survey.march_entry(), day: time.Date.parse(day) }
}

test "only a coordinator starts a round, once the latest is finished, and it has no tallies" {
  play(() => {
    survey = meals_survey(first_round)
    expect survey.carmen.send(Server.rounds.start_next(1)) fails e
      and e.message == "The next round can't start until this one is finished."
    survey.finish()
    expect survey.ana.send(Server.rounds.start_next(1)) fails e and e.kind is :forbidden
    expect survey.carmen.send(Server.rounds.start_next(2)) fails e and e.kind is :invalid
    expect latest(survey) == ShownRound { number: 1, finished_on: march_1, latest: 1 }

    survey.carmen.send(Server.rounds.start_next(1))
    expect survey.carmen.send(Server.figures.coverage()).map(it => it.tallies) == [0, 0, 0, 0]
    expect survey.finish(2) fails e
      and e.message == "There are no tallies yet, so the round can't be finished."
    expect latest(survey) == under_way(2)
  })
}

test "a round that hasn't started can't be opened, reported to or finished" {
  play(() => {
    survey = meals_survey(first_round)
    expect survey.ana.send(Server.rounds.one(2)) fails e and e.kind is :not_found
    expect report(survey.ana, survey.amaru, survey.march_entry(), 2) fails e
      and e.kind is :not_found
    expect survey.finish(2) fails e and e.kind is :not_found
    expect latest(survey) == under_way(1)
  })
}

// It's then March 1, 2028, and the sessions have long since ended.
fn a_year_later(survey: Survey) -> Survey {
  wait(366 * 24h)
  Survey { ..survey, carmen: signed_in("carmen"), ana: signed_in("ana") }
}

test "each round has its own figures and its own day of finishing, also after a restart" {
  play(() => {
    survey = a_year_later(two_rounds())
    expect meals_slope(survey.carmen, 2) == slope(94, 81, 63) and meals_slope(survey.ana, 2) is none
    expect meals_slope(survey.ana, 1) == slope(85, 58, 28)

    survey.finish(2)
    kill()
    start([])
    expect survey.ana.send(Server.figures.pooled())[0].pooled?.communities == 4
    expect [1, 2].map(round => meals_slope(survey.ana, round))
      == [some(slope(85, 58, 28)), some(slope(94, 81, 63))]
    expect [1, 2].map(round => survey.ana.send(Server.rounds.one(round)).finished_on)
      == [some(march_1), time.Date.parse("2028-03-01")]
  })
}

test "nobody adds, corrects or removes a tally in an earlier round" {
  play(() => {
    survey = meals_survey([])
    (amaru, entry) = (survey.amaru, survey.march_entry())
    id = report(survey.ana, amaru, entry)
    saved = survey.ana.send(Server.tallies.one(amaru, id))
    survey.move_on_from(1)
    change = Edit.of(entry, Entry { ..entry, group: "Grade 4" })
    for client in [copy survey.ana, copy survey.carmen] {
      expect report(client, amaru, entry, 1) fails e and e.message == round_1_refusal
      expect client.send(Server.tallies.correct(amaru, id, change)) fails e
        and e.message == round_1_refusal
      expect client.send(Server.tallies.remove(Seen.of(saved.version))) fails e
        and e.message == round_1_refusal
    }

    expect survey.ana.send(Server.tallies.list(amaru, 1)).map(it => it.version) == [saved.version]
    expect survey.ana.send(Server.tallies.list(amaru, 2)).is_empty()
  })
}

test "a tally is reported or corrected to the day when the previous round finished, and no earlier" {
  play(() => {
    survey = a_year_later(two_rounds())
    survey.move_on_from(2)
    (early, in_time) = (dated(survey, "2028-02-29"), dated(survey, "2028-03-01"))
    expect report(survey.ana, survey.amaru, early, 3) fails e and e.field == "day"
    id = report(survey.ana, survey.amaru, in_time, 3)
    expect survey.ana.send(
      Server.tallies.correct(survey.amaru, id, Edit.of(in_time, early))
    ) fails e and e.message == "That's before the previous round finished, on 2028-03-01."
  })
}

test "on the day when round 1 finished, that's the only day that a tally in round 2 can have" {
  play(() => {
    survey = two_rounds()
    too_early = "That's before the previous round finished, on 2027-03-01."
    for (day, why) in [
      ("1999-12-31", too_early),
      ("2000-01-01", too_early),
      ("2027-02-28", too_early),
      ("2027-03-02", "That day hasn't come yet."),
    ] {
      expect report(survey.ana, survey.amaru, dated(survey, day), 2) fails e
        and e.field == "day"
        and e.message == why
    }

    id = report(survey.ana, survey.amaru, dated(survey, "2027-03-01"), 2)
    expect survey.ana.send(Server.tallies.one(survey.amaru, id)).entry.day == march_1
  })
}

test "a community with tallies in any round isn't deleted, and the refusal says if that can change" {
  play(() => {
    survey = two_rounds()
    for_good = "This community has tallies in a finished round, so it can't be deleted."
    expect delete(survey, "Viacha") fails e and e.message == for_good
    expect delete(survey, "Sacaca") fails e and e.message.ends_with("until they're removed.")
    survey.finish(2)
    expect delete(survey, "Sacaca") fails e and e.message == for_good
    survey.carmen.send(Server.rounds.start_next(2))
    expect delete(survey, "Sacaca") fails e and e.message == for_good
  })
}

fn delete(survey: Survey, name: Str) {
  seen = Seen.of(survey.carmen.send(Server.communities.one(survey.community(name))))
  survey.carmen.send(Server.communities.delete(seen))
}

test "a confirmation from round 1 neither finishes round 2 nor starts round 3" {
  play(() => {
    survey = two_rounds()
    everyone = survey.carmen.send(Server.communities.list()).map(it => it.id)
    survey.carmen.send(Server.finishing.finish(1, everyone))
    expect latest(survey) == under_way(2)
    survey.finish(2)
    survey.carmen.send(Server.rounds.start_next(1))
    expect latest(survey).number == 2
  })
}

test "when two people move on to round 2 as a tally is sent, it's in round 1 or refused" {
  play(() => {
    survey = meals_survey([("Amaru", ten_each, per(10, 6, 3))])
    adding = Server.tallies.add(1, survey.amaru, survey.march_entry())
    simulate(only: [], () => {
      replies = tasks.map_index(3, i => if i == 0 {
        survey.ana.post_call(adding)
      } else {
        survey.carmen.send(Server.finishing.finish(1, []))
        survey.carmen.post_call(Server.rounds.start_next(1))
      })

      is_saved = replies[0].status() == 200
      expect is_saved or replies[0].status() == 403
      expect [1, 2].map(round => survey.ana.send(Server.tallies.list(survey.amaru, round)).size)
        == [if is_saved { 2 } else { 1 }, 0]
      expect latest(survey) == under_way(2)
    })
  })
}

// ## The page

test "a coordinator starts a round only by confirming, and two tabs start just one" with test_tabs {
  play(() => {
    survey = meals_survey(first_round)
    (first, second) = (survey.carmen.open_tab("/"), survey.carmen.open_tab("/"))
    expect not first.is_visible("Start round 2")
    survey.finish()
    expect becomes_true(15s, () => [first, second].all(tab => tab.is_visible("Start round 2")))
    expect not survey.ana.open_tab("/").is_visible("Start round 2")
    first.click("Start round 2")
    first.click("Cancel")
    expect latest(survey).number == 1

    for tab in [first, second] { tab.click("Start round 2") }
    confirm(first, "Start round 2")
    wait(15s)
    confirm(second, "Start round 2")
    expect latest(survey) == under_way(2)
    expect second.is_visible("Finish round 2") and second.count(css(".main, ol li")) == 0
  })
}

test "a confirmation that's left open while its round finishes doesn't finish the next"
    with test_tabs {
  play(() => {
    survey = meals_survey([("Huilloc", ten_each, per(8, 7, 2))])
    tab = survey.carmen.open_tab("/")
    tab.click("Finish round 1")
    survey.move_on_from(1)
    survey.report_meals(2, [("Huilloc", ten_each, per(9, 7, 4))])
    expect becomes_true(15s, () => tab.texts(css(".main text")) == ["90%", "70%", "40%"])
    confirm(tab, "Finish round 1")
    expect latest(survey) == under_way(2)
  })
}

fn notice(tab: BrowserTab) -> Text { tab.texts(css(".round-notice")).join(" ") }

test "each screen with figures opens on the latest round, and shows another that's chosen"
    with test_tabs {
  play(() => {
    survey = two_rounds()
    (address, figures, second, first): (Text, Text, Text, Text) = each(
      (
        "/?compare={survey.amaru}",
        css(".main text, .compared-shares"),
        "94% 81% 63% 100% 70% 50%",
        "85% 58% 28% 100% 60% 30%",
      ),
      (
        "/slopes/{survey.meals}",
        css(".counts"),
        "66 of 70 57 of 70 44 of 70",
        "34 of 40 23 of 40 11 of 40",
      ),
      (
        "/communities",
        css("tr", showing: "Sacaca"),
        "Sacaca No teacher yet 1 90 1 of 1",
        "Sacaca No teacher yet 0 0 0 of 1",
      ),
      (
        "/communities/{survey.amaru}",
        css("td:nth-child(2), .main text"),
        "Mar 1, 2027 100% 70% 50%",
        "Feb 20, 2027 100% 60% 30%",
      ),
    )
    tab = survey.carmen.open_tab(address)
    expect notice(tab) == "Round 2 is unfinished." and tab.texts(figures).join(" ") == second
    tab.type("Round", "Round 1")
    expect notice(tab) == round_1_notice and tab.texts(figures).join(" ") == first
    expect ["Report a tally", "Finish round 1", "Start round 2"].all(it => not tab.is_visible(it))
    tab.reload()
    expect tab.value("Round") == "1" and tab.texts(figures).join(" ") == first
  })
}

test "the round that's chosen lasts through every link, a reload and a change of language"
    with test_tabs {
  set_time_limit(2m)
  play(() => {
    tab = two_rounds().ana.open_tab("/")
    tab.type("Round", "Round 1")
    tab.click(in_card(1, "h3 a"))
    tab.reload()
    expect tab.texts(css(".main text")) == ["85%", "58%", "28%"]
    for link in [css(".back"), "My community", "Grade 3", css(".back")] {
      tab.click(link)
      expect notice(tab) == round_1_notice and not tab.is_visible("Report a tally")
    }

    for link in ["Compare with the pooled slopes", "Field sheet", "Your account", css(".brand")] {
      tab.click(link)
    }

    tab.click("Español")
    expect notice(tab).starts_with("La ronda 1 finalizó el 1 mar 2027.")
    tab.reload()
    expect tab.value("Ronda") == "1"
    tab.click("English")
    expect notice(tab) == round_1_notice
  })
}

test "a link from before there were rounds opens its tally, and leads back to that round's list"
    with test_tabs {
  play(() => {
    survey = two_rounds()
    id = copy survey.ana.send(Server.tallies.list(survey.amaru, 1))[0].version.id
    tab = survey.carmen.open_tab("/communities/{survey.amaru}/tallies/{id}")
    expect notice(tab) == round_1_notice and tab.is_disabled("Meals: Parents")
    expect not tab.is_visible("Save the tally") and not tab.is_visible("Remove")
    tab.click(css(".back"))
    tab.click("Communities")
    tab.click("Viacha")
    expect notice(tab) == round_1_notice
  })
}

test "a coordinator who had chosen a round is taken to the one that she starts" with test_tabs {
  play(() => {
    survey = two_rounds()
    survey.finish(2)
    tab = survey.carmen.open_tab("/?round=2")
    tab.click("Start round 3")
    confirm(tab, "Start round 3")
    expect notice(tab) == "Round 3 is unfinished."
    tab.visit("/?round=4")
    expect tab.is_visible("That round hasn't started.")
  })
}
