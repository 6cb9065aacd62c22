import test_tabs { BrowserTab, css }
import server/scenarios { TestClient, becomes_true }
import ../share/counts { counted }
import ../share/generations { Generation }
import ../share/slopes { slope }
import ./entry { Answer, Entry }
import ./main { play }
import ./page { dot_heights, in_card }
import ./setting_list { add_setting }
import ./sheet { Headcount, per }
import ./survey {
  Survey, first_round, meals_survey, report, start_survey, ten_each, three_rounds, two_rounds,
}

with scenarios

fn meals(client: TestClient, from: Round? = none, to: Round? = none) -> ComparedSetting {
  comparison = client.send(Server.comparison.between(from, to)) else panic("nothing to compare")
  copy comparison.settings[0]
}

// Each community's name, with its change in each generation.
fn points(setting: ComparedSetting) -> List<Text> {
  setting.compared
    .map(it => {
      [Text(it.place.name)] + Generation.all.map(generation => "{it.change.points(generation)}")
    })
    .map(cells => cells.join(" "))
}

fn left_out(setting: ComparedSetting) -> List<Text> { setting.left_out.map(it => it.place.name) }

test "a coordinator's comparison pools just the communities that entered in both rounds" {
  play(() => {
    survey = two_rounds()
    _ = survey.community("Chahuaytire")  // It's in neither, so it isn't named.
    shown = meals(survey.carmen)
    expect shown.pooled == Change {
      earlier: counted((27, 30), (20, 30), (9, 30)),
      later: counted((36, 40), (27, 40), (16, 40)),
    }

    expect points(shown) == ["Huilloc 0 -10 -10", "Viacha 0 0 10", "Amaru 0 10 20"]
    expect left_out(shown) == ["Paru Paru", "Sacaca"]
  })
}

test "communities whose children changed alike go by name" {
  play(() => {
    survey = meals_survey(first_round)
    survey.move_on_from(1)
    survey.report_meals(2, first_round[1..] + [("Amaru", ten_each, per(0, 0, 4))])
    expect points(meals(survey.carmen))
      == ["Huilloc 0 0 0", "Paru Paru 0 0 0", "Viacha 0 0 0", "Amaru -100 -60 10"]
  })
}

test "a teacher's comparison has only where she now teaches, and nothing pooled" {
  play(() => {
    survey = two_rounds()
    if each(false, true) { survey.finish(2) }
    shown = meals(survey.ana)
    expect points(shown) == ["Amaru 0 10 20"] and shown.pooled is none and left_out(shown) == []

    for name in ["Viacha", "Huilloc", "Sacaca"] {
      survey.carmen.send(Server.communities.add_teacher(survey.community(name), survey.ana_id))
    }

    survey.carmen.send(Server.communities.remove_teacher(survey.amaru, survey.ana_id))
    moved = meals(survey.ana)
    expect points(moved) == ["Huilloc 0 -10 -10", "Viacha 0 0 10"] and moved.pooled is none
    expect left_out(moved) == ["Sacaca"]
  })
}

test "any two rounds are compared, from the earlier to the later, and at first the latest two" {
  play(() => {
    carmen = copy three_rounds().carmen
    expect points(meals(carmen)) == ["Amaru 0 10 10"]
    (from, to): (Round, Round) = each((1, 3), (3, 1))
    shown = meals(carmen, from, to)
    expect points(shown) == ["Paru Paru 10 10 10", "Amaru 0 20 30"]
    expect shown.pooled?.earlier_slope() == slope(85, 45, 25)
    expect shown.pooled?.later_slope() == slope(90, 60, 45)
    for other in [from, 4] {
      expect meals(carmen, from, other) fails e and e.kind is :not_found
    }
  })
}

test "there's nothing to compare in round 1, and no comparison while round 2 has no tallies" {
  play(() => {
    survey = meals_survey(first_round[..1])
    expect survey.carmen.send(Server.comparison.between()) is none
    survey.move_on_from(1)
    shown = meals(survey.carmen)
    expect shown.pooled is none and points(shown) == [] and left_out(shown) == ["Amaru"]
  })
}

// ## The page

// What's under the drawing in the card that's at this place.
fn figures(tab: BrowserTab, place: Int = 1) -> List<Text> {
  tab.texts(in_card(place, ":is(h4, .compared-figures, .later-figures, .change-figures)"))
}

test "a coordinator sees both pooled slopes, each community's change and who was left out"
    with test_tabs {
  play(() => {
    tab = two_rounds().carmen.open_tab("/")
    tab.click("Changes")
    expect tab.texts(css(".round-notice")) == ["Round 2 is unfinished."]
    expect tab.texts(css(".legend li")) == ["Round 2", "Steeper step", "Round 1"]
    expect dot_heights(tab, 1, "compared") == ["10%", "33%", "70%"]
    expect dot_heights(tab, 1, "main") == ["10%", "32%", "60%"]
    expect figures(tab) == [
      "3 communities, pooled",
      "Round 1 90% 67% 30% 27 of 30 20 of 30 9 of 30",
      "Round 2 90% 68% 40% 36 of 40 27 of 40 16 of 40",
      "Change, in points 0 +1 +10",
    ]
    expect tab.texts(css(".community"))
      == ["Huilloc Few answers", "Viacha Few answers", "Amaru Few answers"]
    expect tab.texts(css("td .points")) == ["0", "−10", "−10", "0", "0", "+10", "0", "+10", "+20"]
    expect tab.texts(css(".change-cell"))[3..6] == [
      "0 90% → 90% 9 of 10 → 18 of 20",
      "0 70% → 70% 7 of 10 → 14 of 20",
      "+10 40% → 50% 4 of 10 → 10 of 20",
    ]
    expect tab.is_visible(
      "Left out for entering in only one of the two rounds: Paru Paru and Sacaca."
    )
  })
}

test "a teacher sees her own community's change, and is sent nothing of another's" with test_tabs {
  play(() => {
    survey = two_rounds()
    is_finished = each(false, true)
    if is_finished { survey.finish(2) }
    tab = survey.ana.open_tab("/changes")
    expect figures(tab) == [
      "Amaru Few answers",
      "Round 1 100% 60% 30% 10 of 10 6 of 10 3 of 10",
      "Round 2 100% 70% 50% 10 of 10 7 of 10 5 of 10",
      "Change, in points 0 +10 +20",
    ]
    expect tab.count(css(".finding")) == 0
      and tab.is_visible("Round 2 is unfinished.") != is_finished
    expect ["Viacha", "Huilloc", "Paru", "Sacaca"].all(it => not tab.received_text().contains(it))
  })
}

test "the comparison opens on the latest two rounds, and keeps another two through a reload"
    with test_tabs {
  play(() => {
    tab = three_rounds().carmen.open_tab("/?round=1")
    tab.click("Changes")
    expect (tab.value("Earlier round"), tab.value("Later round")) == ("2", "3")
    expect figures(tab)[0] == "1 community, pooled Few answers"
    tab.type("Earlier round", "Round 1")
    tab.reload()
    expect figures(tab)[1..3] == [
      "Round 1 85% 45% 25% 17 of 20 9 of 20 5 of 20",
      "Round 3 90% 60% 45% 18 of 20 12 of 20 9 of 20",
    ]

    tab.type("Later round", "Round 2")
    expect figures(tab)[3] == "Change, in points 0 +1 +10" and tab.count(css(".round-notice")) == 0
    tab.type("Earlier round", "Round 2")
    expect tab.value("Later round") == "3"
    tab.click("Slopes")
    expect tab.value("Round") == "1"
  })
}

// Amaru asks 20 of each generation, and this many of its children use Quechua in each setting.
fn report_children(survey: Survey, round: Round, children: [(Text, Headcount)]) {
  answers =
    children.map(((setting_id, count)) => Answer { setting_id, speakers: per(20, 15, count) })
  entry = Entry { ..survey.march_entry(), asked: per(20, 20, 20), answers }
  _ = report(survey.ana, survey.amaru, entry, round)
}

test "the largest gain and loss are named, with ties, among the settings in use" with test_tabs {
  play(() => {
    survey = start_survey()
    phone = add_setting(survey.carmen, "Phone calls")
    report_children(survey, 1, [(survey.meals, 8), (survey.market, 4), (phone, 10)])
    survey.move_on_from(1)
    farm = add_setting(survey.carmen, "Farm work")
    report_children(survey, 2, [(survey.meals, 12), (survey.market, 8), (phone, 7), (farm, 20)])

    tab = survey.carmen.open_tab("/changes")
    expect tab.texts(css(".finding p")) == [
      "Meals and Market 20 points",
      "Meals: from 40% of children to 60%.",
      "Market: from 20% of children to 40%.",
      "Phone calls 15 points",
      "Phone calls: from 50% of children to 35%.",
    ]
    expect tab.texts(in_card(4, "p"))
      == ["No comparison: no community entered this slope in both rounds."]

    survey.carmen.send(Server.setting_list.set_retired(phone, true))
    expect becomes_true(15s, () => tab.is_visible("No loss"))
    expect not tab.screen().contains("Phone calls")
  })
}

test "a gain that rests on few answers is marked, and a card with no loss isn't" with test_tabs {
  play(() => {
    survey = meals_survey([("Amaru", ten_each, per(10, 7, 5))])
    survey.move_on_from(1)
    survey.report_meals(2, [("Amaru", ten_each, per(10, 8, 6))])
    expect survey.carmen.open_tab("/changes").texts(css(".finding > *")) == [
      "Largest gain among children Few answers",
      "Meals 10 points",
      "Meals: from 50% of children to 60%.",
      "Largest loss among children",
      "No loss",
    ]
  })
}

test "a card that has no gain or no loss to name is neutral" with test_tabs {
  play(() => {
    survey = start_survey()
    report_children(survey, 1, [(survey.meals, 8)])
    survey.move_on_from(1)
    later: Headcount = each(7, 8, 9)
    report_children(survey, 2, [(survey.meals, later)])

    tab = survey.carmen.open_tab("/changes")
    neutral: List<Text> = match later {
      7 => ["No gain"]
      8 => ["No gain", "No loss"]
      else => ["No loss"]
    }

    expect tab.texts(css(".finding.neutral .headline")) == neutral
    expect tab.count(css(".finding.strongest")) == if later == 9 { 1 } else { 0 }
    expect tab.count(css(".finding.drop")) == if later == 7 { 1 } else { 0 }
  })
}

test "the screen says that there's nothing to compare, until there's a second round"
    with test_tabs {
  play(() => {
    survey = meals_survey(first_round[..1])
    survey.finish()
    tab = survey.ana.open_tab("/changes")
    expect tab.is_visible("There's nothing to compare until there's a second round.")
    tab.click("Español")
    survey.carmen.send(Server.rounds.start_next(1))
    expect becomes_true(15s, () => tab.is_visible("La ronda 2 no ha finalizado."))
    expect tab.is_visible(
      "Sin comparación: ninguna comunidad en la que enseña entró en esta curva en ambas rondas."
    )
  })
}
