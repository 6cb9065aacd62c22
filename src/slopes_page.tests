// Scenes that read the slopes page back. survey.tests works out the figures.
import calls { Seen }
import test_tabs { BrowserTab, css, role }
import server/scenarios { becomes_true }
import ./account { signed_in }
import ./communities { add_community }
import ./main { play }
import ./page { confirm, dot_heights, in_card }
import ./people { invited }
import ./setting_list { add_setting }
import ./sheet { Headcount, Speakers, per }
import ./survey { Survey, full_survey, meals_survey, report, start_survey, three_other_communities }
import ./tallies

with scenarios, test_tabs

test "each setting's slope is drawn from its pooled shares, with its steeper step marked" {
  play(() => {
    tab = full_survey().carmen.open_tab("/")
    expect tab.texts(css(".slope-card h3 b")) == ["Meals", "Market"]
    expect tab.texts(in_card(1, ".main text")) == ["90%", "75%", "40%"]
    expect tab.texts(in_card(2, ".main text")) == ["80%", "75%", "19%"]
    expect dot_heights(tab, 1, "main") == ["10%", "25%", "60%"]
    expect tab.attribute(in_card(1, ".area"), "points") == "17,100 17,10 50,25 83,60 83,100"
    expect ["x1", "y1", "x2", "y2"].map(
      name => tab.attribute(in_card(2, ".main .steepest"), name) else ""
    ) == ["50%", "25%", "83%", "81%"]
    expect tab.attribute(in_card(1, ".plot > svg"), "aria-label")
      == "90% of grandparents, 75% of parents and 40% of children use Quechua"
    expect tab.texts(css(".slope-card footer")) == [
      "Down 35 points, parents to children 3 communities",
      "Down 56 points, parents to children 2 communities",
    ]
  })
}

test "a teacher is told why a slope is held back, and sees it if a large enough community came in" {
  play(() => {
    survey = full_survey()
    tab = survey.ana.open_tab("/")

    // Huilloc asked 50 parents, which outweighs 10. With 20, the market has 40/50, 50/80 and
    // 20/100.
    parents: Headcount? = each(none, 10, 20)
    if parents is not none {
      entry = survey.entry(per(10, parents, 30), per(0, 0, 0), per(8, 5, 7))
      _ = survey.add_reporting("Sacaca", entry)
    }

    survey.finish()
    expect becomes_true(15s, () => tab.count(in_card(1, ".main")) == 1)
    shares: List<Text> = if parents == 20 { ["80%", "63%", "20%"] } else { [] }
    expect tab.texts(in_card(2, ".main text")) == shares
    expect tab.is_visible(
      "A pooled slope needs two communities besides yours, past or present, with answers from all three generations, and none far larger than the rest."
    ) == shares.is_empty()
  })
}

test "a slope says when it rests on few answers, and when it doesn't fall" {
  play(() => {
    survey = start_survey()
    _ = report(survey.ana, survey.amaru, survey.entry(per(4, 40, 40), per(1, 10, 20)))
    tab = survey.carmen.open_tab("/")
    expect tab.texts(in_card(1, "footer")) == ["No drop 1 community Few answers"]
    expect tab.count(in_card(1, ".steepest")) == 0
    expect tab.texts(css(".finding h2")) == ["Holds strongest Few answers", "Largest drop"]
    expect tab.texts(css(".finding.neutral .headline")) == ["No drop"]
    expect tab.screen().contains("No community has answers from all three generations yet.")
  })
}

test "a finding that has no setting to name is neutral" {
  play(() => {
    (speakers, neutral): (Speakers, List<Text>) = each(
      (per(9, 7, 4), []),
      (per(4, 4, 4), ["No drop"]),
      (per(9, 7, 0), ["Nowhere yet"]),
      (per(0, 0, 0), ["Nowhere yet", "No drop"]),
    )
    tab = meals_survey([("Amaru", per(10, 10, 10), speakers)]).carmen.open_tab("/")
    expect tab.texts(css(".finding.neutral .headline")) == neutral
    expect tab.count(css(".finding.strongest")) == if neutral.has("Nowhere yet") { 0 } else { 1 }
    expect tab.count(css(".finding.drop")) == if neutral.has("No drop") { 0 } else { 1 }
  })
}

test "the findings name where Quechua holds strongest, and where it drops most" {
  play(() => {
    survey = full_survey()
    tab = survey.carmen.open_tab("/")
    expect tab.texts(css(".finding")) == [
      "Holds strongest Meals 40% 40% of children use Quechua there.",
      "Largest drop Market 56 points Market: from 75% of parents to 19% of children.",
    ]
    expect [1, 2].map(place => tab.attribute(in_card(place, ".mark"), "aria-label") else "")
      == ["Holds strongest", "Largest drop"]

    // The market's slope is held back from Ana, so her findings mustn't give it away.
    survey.finish()
    anas = survey.ana.open_tab("/")
    expect anas.texts(css(".finding.drop .headline")) == ["Meals 35 points"]
    expect anas.is_visible("Among the settings that have a slope: 1 of 2.")
  })
}

test "a tie names both settings, each with its own step" {
  play(() => {
    survey = start_survey()
    _ = report(survey.ana, survey.amaru, survey.entry(per(10, 10, 10), per(10, 6, 5), per(9, 9, 5)))
    tab = survey.carmen.open_tab("/")
    expect tab.texts(css(".slope-card footer > :first-child"))
      == ["Down 40 points, grandparents to parents", "Down 40 points, parents to children"]
    expect tab.texts(css(".finding p")) == [
      "Meals and Market 50%",
      "50% of children use Quechua there.",
      "Meals and Market 40 points",
      "Meals: from 100% of grandparents to 60% of parents.",
      "Market: from 90% of parents to 50% of children.",
    ]
  })
}

test "the slopes can be ranked, and a setting with no slope goes last" {
  play(() => {
    survey = full_survey()
    survey.carmen.send(Server.setting_list.move(add_setting(survey.carmen, "Phone"), survey.meals))
    tab = survey.carmen.open_tab("/")
    expect tab.texts(css(".slope-card h3 b")) == ["Phone", "Meals", "Market"]
    tab.type("Order", "Largest drop first")
    expect tab.texts(css(".slope-card h3 b")) == ["Market", "Meals", "Phone"]
    tab.type("Order", "Strongest first")
    expect tab.texts(css(".slope-card h3 b")) == ["Meals", "Market", "Phone"]
  })
}

test "a teacher's own slopes are drawn beside the pooled ones, and no other community's" {
  play(() => {
    survey = full_survey()
    tab = survey.ana.open_tab("/")
    expect tab.texts(css(".compared-shares")) == ["100% 80% 60%", "80% 50% 10%"]
    expect dot_heights(tab, 1, "compared") == ["0%", "20%", "40%"]
    tab.type("Compare with", "No community")
    expect tab.count(css(".compared-shares")) == 0

    office = survey.carmen.open_tab("/")
    office.type("Compare with", "Viacha")
    expect office.texts(css(".compared-shares")) == ["80% 80% 33%"]
    tab.visit(office.address())
    expect tab.count(css(".compared-shares")) == 0 and not tab.screen().contains("Viacha")
  })
}

// At meals Amaru is 10 points above the pool, level with it, and 10 below. At the market it's above
// shares that are close to 0%.
test "a pooled share's label covers neither the compared community's dot nor a generation's name" {
  play(() => {
    survey = start_survey()
    amarus = survey.entry(per(10, 10, 10), per(10, 5, 2), per(4, 2, 1))
    _ = report(survey.ana, survey.amaru, amarus)
    _ = survey.add_reporting("Viacha", survey.entry(per(10, 10, 10), per(8, 5, 4), per(0, 0, 0)))
    tab = survey.carmen.open_tab("/?compare={survey.amaru}")
    expect tab.texts(css(".main text")) == ["90%", "50%", "30%", "20%", "10%", "5%"]
    expect_clear_labels(tab)

    tab.visit("/slopes/{each(survey.meals, survey.market)}")
    tab.click(role(:button, "Amaru"))
    expect_clear_labels(tab)
  })
}

fn expect_clear_labels(tab: BrowserTab) {
  for width in [360, 1280] {
    tab.resize(width, 800)
    others = tab.bounding_boxes(css("g.compared circle, .by-generation span"))
    expect tab.count(css("g.compared circle")) >= 3
    for label in tab.bounding_boxes(css(".main text")) {
      expect others.all(other => not label.overlaps(other))
    }
  }
}

test "a new coordinator is led through the first steps" {
  play(() => {
    carmen = signed_in("carmen")
    tab = carmen.open_tab("/")
    expect tab.count(css("ol li")) == 3 and tab.count(css("li.done")) == 0
    expect invited("dora").0
      .open_tab("/")
      .is_visible("The coordinator hasn't listed any settings yet.")
    _ = (add_setting(carmen, "Meals"), add_community(carmen, "Amaru"))
    tab.reload()
    expect tab.texts(css("li.done a")) == ["List the settings", "Add the communities"]
  })
}

fn expect_nothing_pooled(survey: Survey) {
  for address in ["/slopes/{survey.meals}", "/"] {
    tab = survey.ana.open_tab(address)
    expect tab.count(css(".main, .finding, .mark, .slope-card .badge")) == 0
    expect tab.texts(css(".slope-card footer, .plot > p"))
      == ["The pooled slopes come when the round is finished."]
  }
}

test "a teacher sees nothing pooled while she can move it, by adding a tally and removing it" {
  play(() => {
    survey = three_other_communities()
    expect survey.carmen.open_tab("/").texts(css(".main text")) == ["80%", "57%", "27%"]
    expect_nothing_pooled(survey)

    _ = report(survey.ana, survey.amaru, survey.entry(per(20, 20, 20), per(0, 0, 0)))
    expect_nothing_pooled(survey)

    version = copy survey.ana.send(Server.tallies.list(survey.amaru))[0].version
    survey.ana.send(Server.tallies.remove(Seen.of(version)))
    expect_nothing_pooled(survey)
  })
}

test "a teacher gets the pooled shares once the round is finished, and they stay as they are" {
  play(() => {
    survey = three_other_communities()
    _ = report(survey.ana, survey.amaru, survey.entry(per(10, 10, 10), per(10, 6, 3)))
    _ = survey.add_reporting("Sacaca", survey.entry(per(10, none, none), per(5, none, none)))
    office = survey.carmen.open_tab("/")
    office.click("Finish round 1")
    expect office.has_text(css("dialog"), "Missing from one or more slopes: Sacaca.")
    confirm(office, "Finish round 1")

    tab = survey.ana.open_tab("/")
    expect tab.texts(css(".main text")) == ["85%", "58%", "28%"]
    expect tab.texts(css(".slope-card footer"))
      == ["Down 30 points, parents to children 4 communities"]
    expect tab.texts(css(".finding.drop"))
      == ["Largest drop Meals 30 points Meals: from 58% of parents to 28% of children."]

    for is_retired in [true, false] {
      survey.carmen.send(Server.setting_list.set_retired(survey.meals, is_retired))
    }

    tab.visit("/slopes/{survey.meals}")
    expect tab.texts(css(".main text")) == ["85%", "58%", "28%"] and tab.count(css(".counts")) == 0
  })
}
