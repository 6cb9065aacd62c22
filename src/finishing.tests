import calls { Edit, Seen }
import tasks
import test_tabs { css }
import time
import server/scenarios { becomes_true, kill, start, wait }
import ../share/counts { counted }
import ./account { signed_in }
import ./communities { add_community, teacher_in }
import ./main { play }
import ./page { confirm }
import ./setting_list { add_setting }
import ./sheet { per }
import ./survey {
  Survey, full_survey, march_1, report, round_1_notice, round_1_refusal, start_survey,
}
import ./tallies
import ./figures

with scenarios

fn finished_on(survey: Survey) -> time.Date? { survey.ana.send(Server.rounds.one(1)).finished_on }

fn missing_names(survey: Survey) -> List<Text> {
  survey.carmen.send(Server.finishing.missing(1)).map(community => community.place.name)
}

test "a teacher can't finish the round, or ask which communities are missing" {
  play(() => {
    survey = full_survey()
    ids = survey.carmen.send(Server.finishing.missing(1)).map(community => community.id)
    expect survey.ana.send(Server.finishing.missing(1)) fails e and e.kind is :forbidden
    expect survey.ana.send(Server.finishing.finish(1, ids)) fails e and e.kind is :forbidden
    expect finished_on(survey) is none
  })
}

test "a round with no tallies can't be finished, and still takes one" {
  play(() => {
    survey = start_survey()
    expect survey.finish() fails e
      and e.message == "There are no tallies yet, so the round can't be finished."
    _ = report(survey.carmen, survey.amaru, survey.entry(per(5, none, none), per(5, none, none)))
    survey.finish()
    expect finished_on(survey) == march_1
  })
}

test "a community is missing if any slope in use lacks it, even if it has no tallies" {
  play(() => {
    survey = full_survey()
    _ = add_community(survey.carmen, "Sacaca")
    expect missing_names(survey) == ["Paru Paru", "Sacaca", "Viacha"]
    survey.carmen.send(Server.setting_list.set_retired(survey.market, true))
    expect missing_names(survey) == ["Paru Paru", "Sacaca"]
  })
}

test "an old confirmation finishes the round only if it named all that are now missing" {
  play(() => {
    survey = full_survey()
    named = survey.carmen.send(Server.finishing.missing(1)).map(community => community.id)
    pupils = copy survey.ana.send(Server.tallies.list(survey.amaru))[1].version
    survey.ana.send(Server.tallies.remove(Seen.of(pupils)))
    expect survey.carmen.send(Server.finishing.finish(1, named)) fails e and e.kind is :invalid
    expect finished_on(survey) is none

    children = survey.entry(per(none, none, 5), per(none, none, 1), per(none, none, 1))
    for id in [copy survey.amaru, copy named[1]] { _ = report(survey.carmen, id, children) }
    expect missing_names(survey) == ["Paru Paru"]
    survey.carmen.send(Server.finishing.finish(1, named))
    expect finished_on(survey) == march_1
  })
}

test "nobody adds, corrects or removes a tally in a finished round, also after a restart" {
  play(() => {
    survey = start_survey()
    (amaru, entry) = (survey.amaru, survey.entry(per(10, 10, 10), per(10, 6, 3)))
    id = report(survey.ana, amaru, entry)
    saved = survey.ana.send(Server.tallies.one(amaru, id))
    survey.finish()
    if each(false, true) {
      kill()
      start([])
    }

    change = Edit.of(entry, survey.entry(per(10, 10, 10), per(1, 1, 1)))
    for client in [copy survey.ana, copy survey.carmen] {
      expect report(client, amaru, entry) fails e and e.message == round_1_refusal
      expect client.send(Server.tallies.correct(amaru, id, change)) fails e
        and e.message == round_1_refusal
      expect client.send(Server.tallies.remove(Seen.of(saved.version))) fails e
        and e.message == round_1_refusal
    }

    expect survey.ana.send(Server.tallies.list(amaru)).map(it => it.version) == [saved.version]
    expect survey.ana.send(Server.tallies.one(amaru, id)).entry == entry
  })
}

// After 17 hours it's March 2 in UTC, and nine in the evening of March 1 in Peru.
test "a round keeps the day in Peru on which it was first finished" {
  play(() => {
    survey = full_survey()
    wait(17h)
    survey.finish()
    wait(48h)
    survey.carmen.send(Server.finishing.finish(1, []))
    expect finished_on(survey) == march_1
  })
}

test "settings, communities and people are still managed in a finished round" {
  play(() => {
    survey = full_survey()
    survey.finish()
    survey.carmen.send(Server.setting_list.move(add_setting(survey.carmen, "Phone"), survey.meals))
    sacaca = add_community(survey.carmen, "Sacaca")
    expect teacher_in(sacaca, "beto").0.send(Server.communities.list()).size == 1
    seen = Seen.of(survey.carmen.send(Server.communities.one(sacaca)))
    survey.carmen.send(Server.communities.delete(seen))
    expect finished_on(survey) == march_1
  })
}

test "a tally that's sent as the round is finished is counted from the start, or refused" {
  play(() => {
    survey = start_survey()
    entry = survey.entry(per(10, 10, 10), per(8, 5, 2), per(8, 5, 2))
    _ = report(survey.ana, survey.amaru, entry)
    simulate(only: [], () => {
      replies = tasks.map_index(2, i => if i == 0 {
        survey.ana.post_call(Server.tallies.add(1, survey.amaru, entry))
      } else {
        survey.carmen.send(Server.finishing.finish(1, []))
        survey.carmen.post_call(Server.figures.pooled())
      })

      expect replies[0].status() == 200 or replies[0].contains(round_1_refusal)
      expect survey.carmen.post_call(Server.figures.pooled()).body == replies[1].body
      expect survey.carmen.send(Server.figures.pooled())[0].pooled?.counts
        == if replies[0].status() == 200 {
          counted((16, 20), (10, 20), (4, 20))
        } else {
          counted((8, 10), (5, 10), (2, 10))
        }
    })
  })
}

// ## The page

const warning = "This can't be undone. Nobody will be able to add, correct or remove a tally in this round, and teachers will get its pooled slopes."

test "a coordinator is told who's missing, and finishes the round only by confirming"
    with test_tabs {
  play(() => {
    survey = full_survey()
    _ = add_community(survey.carmen, "Viacha", "Pisac")
    (office, anas) = (survey.carmen.open_tab("/"), survey.ana.open_tab("/"))
    expect not anas.is_visible("Finish round 1")
    office.click("Finish round 1")
    expect office.is_visible(
      "Missing from one or more slopes: Paru Paru, Viacha, and Viacha (Pisac). {warning}"
    )
    office.click("Cancel")
    expect finished_on(survey) is none

    office.click("Finish round 1")
    confirm(office, "Finish round 1")
    expect office.is_visible(round_1_notice) and not office.is_visible("Finish round 1")
    expect becomes_true(15s, () => anas.is_visible(round_1_notice))
  })
}

test "the page says why a round with no tallies can't be finished" with test_tabs {
  play(() => {
    office = signed_in("carmen").open_tab("/")
    office.click("Finish round 1")
    expect office.is_visible(warning)
    confirm(office, "Finish round 1")
    expect office.screen().contains("There are no tallies yet, so the round can't be finished.")
    expect office.is_visible("Finish round 1")
  })
}

test "a tab that's still open from before finishes the round again, and shows the first day"
    with test_tabs {
  set_time_limit(2m)
  play(() => {
    survey = full_survey()
    other = survey.carmen.open_tab("/")
    other.click("Finish round 1")
    other.hide()
    survey.finish()
    wait(48h)

    // The line is slow, so the tab hasn't caught up when she confirms.
    other.set_network(:late_reply(10s), only: "rounds")
    other.show()
    confirm(other, "Finish round 1")
    wait(1m)
    expect other.is_visible(round_1_notice) and finished_on(survey) == march_1
  })
}

test "a finished round's screens don't speak as if more tallies could come" with test_tabs {
  set_time_limit(2m)
  play(() => {
    survey = start_survey()
    _ = report(survey.ana, survey.amaru, survey.entry(per(5, 6, 7), per(5, 3, 0), per(4, 2, none)))
    viacha = add_community(survey.carmen, "Viacha")
    screens: List<(Text, Text, Text)> = [
      ("/", "Nowhere yet", "Nowhere"),
      (
        "/",
        "No community has answers from all three generations yet.",
        "No community has answers from all three generations.",
      ),
      ("/slopes/{survey.market}", "Still to ask: children", "Not asked: children"),
      ("/slopes/{survey.market}", "No answers yet", "No answers"),
      ("/communities/{survey.amaru}", "Still to ask: children", "Not asked: children"),
      (
        "/communities/{survey.amaru}",
        "Among the settings that have a slope so far: 1 of 2.",
        "Among the settings that have a slope: 1 of 2.",
      ),
      (
        "/communities/{viacha}",
        "No tallies have been reported here yet.",
        "No tallies were reported here in this round.",
      ),
    ]
    is_finished = each(false, true)
    if is_finished { survey.move_on_from(1) }
    tab = survey.carmen.open_tab("/")
    for (path, before, after) in screens {
      tab.visit("{path}?round=1")
      expect [before, after].map(text => tab.count(css("main *", text: text)) > 0)
        == [not is_finished, is_finished]
    }
  })
}

test "finishing, and what a teacher is told before and after it, are in Spanish too"
    with test_tabs {
  play(() => {
    survey = full_survey()
    (office, anas) = (survey.carmen.open_tab("/?lang=es"), survey.ana.open_tab("/?lang=es"))
    expect anas.screen().contains("Las curvas conjuntas se mostrarán cuando finalice la ronda.")
    office.click("Finalizar la ronda 1")
    expect office.has_text(css("dialog"), "curvas: Paru Paru y Viacha. Esto no se puede deshacer.")
    confirm(office, "Finalizar la ronda 1")
    expect becomes_true(15s, () => anas.screen().contains("La ronda 1 finalizó el 1 mar 2027."))
    expect anas.screen().contains("Una curva conjunta necesita dos comunidades")
  })
}
