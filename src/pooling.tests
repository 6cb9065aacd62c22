// Scenes that read the pooled slopes back from the page. survey.tests works out the figures.
import test_tabs { BrowserTab, css }
import server/scenarios { becomes_true }
import ./main { play }
import ./sheet { per }
import ./survey { full_survey, report, start_survey }

with scenarios, test_tabs

// Finds elements in the card that's at this place, counting from 1.
pub fn in_card(place: Int, selector: Str) -> Text {
  css(".slope-card:nth-child({place}) {selector}")
}

// How far from the top a card's line has each generation's dot.
pub fn dot_heights(tab: BrowserTab, place: Int, line: Str) -> List<Text> {
  [1, 2, 3].map(n => tab.attribute(in_card(place, ".{line} circle:nth-of-type({n})"), "cy") else "")
}

test "each setting's slope is drawn from its pooled shares, with its steeper step marked" {
  play(() => {
    tab = full_survey().carmen.open_tab("/")
    expect tab.texts(css(".slope-card h3 b")) == ["Meals", "Market"]
    expect tab.texts(in_card(1, "text")) == ["90%", "75%", "40%"]
    expect tab.texts(in_card(2, "text")) == ["80%", "75%", "19%"]
    expect dot_heights(tab, 1, "main") == ["10%", "25%", "60%"]
    expect ["x1", "y1", "x2", "y2"].map(
      name => tab.attribute(in_card(2, ".main .steepest"), name) else ""
    ) == ["50%", "25%", "83%", "81%"]
    expect tab.attribute(in_card(1, "[role=img]"), "aria-label")
      == "90% of grandparents, 75% of parents and 40% of children use Quechua"
    expect tab.texts(css(".slope-card footer")) == [
      "Down 35 points, parents to children 3 communities",
      "Down 56 points, parents to children 2 communities",
    ]
  })
}

test "a teacher is told why a slope is held back, and sees it when another community comes in" {
  play(() => {
    survey = full_survey()
    tab = survey.ana.open_tab("/")
    expect tab.texts(in_card(2, "text")).is_empty()
    expect tab.screen().contains("two communities besides yours")

    // The market then has 40/50, 50/70 and 20/100.
    _ = survey.add_reporting("Sacaca", survey.entry(per(10, 10, 30), per(0, 0, 0), per(8, 5, 7)))
    expect becomes_true(15s, () => tab.texts(in_card(2, "text")) == ["80%", "71%", "20%"])
  })
}

test "a slope says when it rests on few answers, and when it doesn't fall" {
  play(() => {
    survey = start_survey()
    _ = report(survey.ana, survey.amaru, survey.entry(per(4, 40, 40), per(1, 10, 20)))
    tab = survey.carmen.open_tab("/")
    expect tab.texts(in_card(1, "footer")) == ["No drop 1 community Few answers"]
    expect tab.count(in_card(1, ".steepest")) == 0
    expect tab.screen().contains("No community has answers from all three generations yet.")
  })
}
