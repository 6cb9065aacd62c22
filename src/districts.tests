import calls
import test_tabs { BrowserTab, css }
import server/scenarios { TestClient, becomes_true, wait }
import ../share/counts { counted }
import ../share/slopes { slope }
import ./communities { add_community }
import ./figures
import ./main { play }
import ./page { in_card }
import ./people { invited }
import ./setting_list { add_setting }
import ./sheet { per }
import ./state { no_district }
import ./survey { district_survey, first_round, meals_survey, set_district, start_survey, ten_each }

with scenarios

fn names(client: TestClient) -> List<Text> {
  client.send(Server.districts.list()).map(district => Text(district.name else "(none)")).sorted()
}

test "districts that differ in capitals or end spaces are one, as its first community spells it" {
  play(() => {
    survey = district_survey()
    expect names(survey.carmen) == ["(none)", "Ollantaytambo", "Pisac"]
    set_district(survey, "Sacaca", each("pisac", " PISAC\u{a0}"))
    expect names(survey.carmen) == ["Ollantaytambo", "Pisac"]
    _ = add_community(survey.carmen, "accha", "  piSac ")
    _ = add_community(survey.carmen, "Zurite", "Písac")
    expect names(survey.carmen) == ["Ollantaytambo", "Písac", "piSac"]
  })
}

test "there are no districts to choose from until a community has one" {
  play(() => {
    survey = start_survey()
    expect names(survey.carmen).is_empty()
    set_district(survey, "Viacha", "NONE")
    expect names(survey.carmen) == ["(none)", "NONE"]
  })
}

test "a teacher is sent only the districts where she teaches" {
  play(() => {
    survey = district_survey()
    expect names(survey.ana) == ["Pisac"] and names(invited("dora").0).is_empty()
  })
}

test "a district's slope comes from the summed counts of its own communities" {
  play(() => {
    survey = district_survey()
    pisac = survey.carmen.send(Server.figures.pooled(1, "pisac"))
    expect pisac[0].pooled?.counts == counted((37, 40), (30, 40), (21, 40))
    expect pisac[1].pooled?.counts == counted((32, 40), (26, 40), (4, 40))
    rest = survey.carmen.send(Server.figures.of_setting(survey.meals, 1, no_district))
    expect rest.setting.pooled?.slope == slope(100, 100, 50)
    expect rest.communities.map(it => it.place.name) == ["Sacaca"]
  })
}

test "a district that no community has gives a screen all districts, and a spreadsheet nothing" {
  play(() => {
    carmen = district_survey().carmen
    expect carmen.send(Server.figures.pooled(1, "urubamba")) == carmen.send(Server.figures.pooled())
    sheet = carmen.send(Server.figures.of_every_setting(1, "urubamba"))
    expect sheet.all(it => it.setting.pooled is none and it.communities.is_empty())
  })
}

// Pisac has two communities of a size besides Ana's, so by itself its slope would pass the tests
// for a teacher. But the whole one less Pisac's would be Huilloc's.
test "a teacher gets no district's slope, whichever one she asks for" {
  play(() => {
    survey = meals_survey(first_round)
    for name in ["Amaru", "Viacha", "Paru Paru"] { set_district(survey, name, "Pisac") }
    set_district(survey, "Huilloc", "Ollantaytambo")
    survey.finish()
    whole = survey.ana.send(Server.figures.pooled())
    expect whole[0].pooled?.slope == slope(85, 58, 28)

    expect survey.ana.send(Server.figures.pooled(1, "pisac"))[0].pooled is none
    hers = survey.ana.send(Server.figures.of_setting(survey.meals, 1, "pisac"))
    expect hers.setting.pooled is none and hers.communities.map(it => it.place.name) == ["Amaru"]
    expect survey.ana.send(Server.figures.of_every_setting(1, "pisac")) == [hers]

    // She can't tell another's district from one that doesn't exist.
    for other in ["ollantaytambo", "urubamba"] {
      expect survey.ana.send(Server.figures.pooled(1, other)) == whole
      sheet = survey.ana.send(Server.figures.of_every_setting(1, other))
      expect sheet[0].setting.pooled is none and sheet[0].communities.is_empty()
    }
  })
}

// ## The page

fn choices(tab: BrowserTab) -> List<Text> { tab.texts(css(".district-choice option")) }

fn shares(tab: BrowserTab, place: Int) -> List<Text> { tab.texts(in_card(place, ".main text")) }

fn pool_name(tab: BrowserTab) -> List<Text> { tab.texts(css(".legend li:first-child")) }

test "the slopes open on all districts, and follow the one that's chosen" with test_tabs {
  play(() => {
    tab = district_survey().carmen.open_tab("/")
    expect choices(tab) == ["All districts", "Ollantaytambo", "Pisac", "No district"]
    expect shares(tab, 1) == ["92%", "78%", "47%"] and pool_name(tab) == ["All communities, pooled"]
    expect tab.has_text(in_card(1, "footer"), "4 communities")

    tab.type("District", "Pisac")
    expect shares(tab, 1) == ["93%", "75%", "53%"] and shares(tab, 2) == ["80%", "65%", "10%"]
    expect tab.texts(css(".slope-card footer")) == [
      "Down 22 points, parents to children 2 communities",
      "Down 55 points, parents to children 2 communities",
    ]
    expect tab.texts(css(".headline")) == ["Meals 53%", "Market 55 points"]
    expect pool_name(tab) == ["Pisac, pooled"] and not tab.screen().contains("All communities")

    tab.type("District", "Ollantaytambo")
    expect shares(tab, 1) == ["80%", "70%", "20%"] and shares(tab, 2) == ["90%", "80%", "70%"]
    expect tab.texts(css(".slope-card footer")) == [
      "Down 50 points, parents to children 1 community Few answers",
      "Down 10 points at each step 1 community Few answers",
    ]
    expect tab.texts(css(".headline")) == ["Market 70%", "Meals 50 points"]

    tab.type("District", "No district")
    expect shares(tab, 1) == ["100%", "100%", "50%"] and shares(tab, 2).is_empty()
    expect pool_name(tab) == ["No district, pooled"]
    expect tab.texts(in_card(2, ".plot > p"))
      == ["No community without a district has answers from all three generations yet."]

    tab.type("District", "All districts")
    expect shares(tab, 1) == ["92%", "78%", "47%"] and tab.address() == "/"
  })
}

test "offline, a newly chosen district's name isn't put over the last one's slopes" with test_tabs {
  play(() => {
    tab = district_survey().carmen.open_tab("/?district=pisac")
    tab.set_network(:offline)
    tab.type("District", "Ollantaytambo")
    wait(1m)
    expect tab.texts(css(".main text, .headline")).is_empty()
    expect tab.is_visible("Waiting for the figures…")

    tab.set_network(:ok)
    expect becomes_true(15s, () => shares(tab, 1) == ["80%", "70%", "20%"])
    expect pool_name(tab) == ["Ollantaytambo, pooled"]
    expect tab.texts(css(".headline")) == ["Market 70%", "Meals 50 points"]
    expect not tab.is_visible("Waiting for the figures…")
  })
}

test "a setting's page has no counts while a newly chosen district's are on their way"
    with test_tabs {
  play(() => {
    survey = district_survey()
    tab = survey.carmen.open_tab("/slopes/{survey.meals}?lang=es")
    expect tab.texts(css(".counts")) == ["55 de 60 47 de 60 28 de 60"]
    tab.set_network(:late_reply(6s), only: "figures/of_setting")
    tab.type("Distrito", "Ollantaytambo")
    expect tab.texts(css(".counts, .main text, td")).is_empty()
    expect tab.is_visible("Esperando las cifras…")
    expect becomes_true(15s, () => tab.texts(css(".counts")) == ["8 de 10 7 de 10 2 de 10"])
  })
}

test "a setting's table keeps its order from one district to the next" with test_tabs {
  play(() => {
    survey = district_survey()
    tab = survey.carmen.open_tab("/slopes/{survey.meals}")
    tab.click(css("th button", text: "Grandparents"))
    tab.type("District", "Pisac")
    expect tab.texts(css("td:first-child"))
      == ["Paru Paru (Pisac)", "Viacha (Pisac)", "Amaru (Pisac)"]
  })
}

test "a second space, or a phone's apostrophe, doesn't split a district" with test_tabs {
  play(() => {
    survey = district_survey()
    set_district(survey, "Amaru", "San Salvador")
    set_district(survey, "Viacha", "San  Salvador")
    set_district(survey, "Huilloc", "Q'eros")
    set_district(survey, "Sacaca", "Q’eros")
    tab = survey.carmen.open_tab("/")
    expect choices(tab) == ["All districts", "Pisac", "Q'eros", "San Salvador"]
    expect shares(tab, 1) == ["92%", "78%", "47%"]
    tab.type("District", "San Salvador")
    expect shares(tab, 1) == ["93%", "75%", "53%"]
      and tab.has_text(in_card(1, "footer"), "2 communities")
    tab.type("District", "Q'eros")
    expect shares(tab, 1) == ["90%", "85%", "35%"]
      and tab.has_text(in_card(1, "footer"), "2 communities")

    for name in ["Paru  Paru", "Paru\nParu"] {
      expect add_community(survey.carmen, name, "Pisac") fails e
        and e.message.contains("already listed")
    }
  })
}

test "the order of the settings follows the district, and Compare with doesn't" with test_tabs {
  play(() => {
    tab = district_survey().carmen.open_tab("/?order=drop")
    tab.type("Compare with", "Amaru (Pisac)")
    expect tab.texts(css(".slope-card h3 b")) == ["Market", "Meals"]
    tab.type("District", "Ollantaytambo")
    expect tab.texts(css(".slope-card h3 b")) == ["Meals", "Market"]
    expect tab.texts(css(".compared-shares")) == ["100% 60% 30%", "80% 50% 10%"]
    tab.type("Compare with", "Sacaca")
    expect tab.texts(css(".compared-shares")) == ["100% 100% 50%"]
  })
}

test "a setting's page has just the district, which lasts through a reload and the way back"
    with test_tabs {
  play(() => {
    tab = district_survey().carmen.open_tab(each("/", "/?round=1"))
    tab.type("District", "Pisac")
    tab.click(in_card(1, "h3 a"))
    tab.reload()
    expect tab.texts(css(".counts")) == ["37 of 40 30 of 40 21 of 40"]
    expect tab.texts(css("tbody tr", showing: "ed")) == [
      "Amaru (Pisac) 100% 10 of 10 60% 6 of 10 30% 3 of 10 40 In the pooled slope",
      "Paru Paru (Pisac) 70% 7 of 10 30% 3 of 10 not asked Still to ask: children",
      "Viacha (Pisac) 90% 27 of 30 80% 24 of 30 60% 18 of 30 20 In the pooled slope",
    ]
    expect tab.count(css("g.behind")) == 2 and pool_name(tab) == ["Pisac, pooled"]

    tab.click(css(each("a.back", "nav a:first-child", "a.brand")))
    expect pool_name(tab) == ["Pisac, pooled"] and shares(tab, 2) == ["80%", "65%", "10%"]
  })
}

test "through the communities' screens a chosen round lasts, and a district doesn't"
    with test_tabs {
  play(() => {
    survey = district_survey()
    survey.move_on_from(1)
    tab = survey.carmen.open_tab("/")
    tab.type("Round", "Round 1")
    tab.type("District", "Pisac")
    tab.click(in_card(1, "h3 a"))
    expect tab.address() == "/slopes/{survey.meals}?round=1&district=pisac"

    for link in ["Communities", "Amaru", "Compare with the pooled slopes"] { tab.click(link) }
    expect tab.value("Round") == "1" and pool_name(tab) == ["All communities, pooled"]
    expect shares(tab, 1) == ["92%", "78%", "47%"]
    expect tab.texts(in_card(1, ".compared-shares")) == ["100% 60% 30%"]
  })
}

test "the page follows a community into another district, in every round" with test_tabs {
  play(() => {
    survey = district_survey()
    tab = survey.carmen.open_tab("/")
    set_district(survey, "Sacaca", "pisac")
    expect becomes_true(15s, () => choices(tab) == ["All districts", "Ollantaytambo", "Pisac"])
    expect shares(tab, 1) == ["92%", "78%", "47%"]
    tab.type("District", "Pisac")
    expect shares(tab, 1) == ["94%", "80%", "52%"] and shares(tab, 2) == ["80%", "65%", "10%"]
    expect tab.has_text(in_card(1, "footer"), "3 communities")

    survey.move_on_from(1)
    survey.report_meals(2, [("Huilloc", ten_each, per(9, 9, 9))])
    tab.reload()
    expect tab.count(css(".main, .finding")) == 0
    expect tab.texts(in_card(1, ".plot > p"))
      == ["No community in Pisac has answers from all three generations yet."]
    tab.type("Round", "Round 1")
    expect shares(tab, 1) == ["94%", "80%", "52%"]

    tab.type("District", "Ollantaytambo")
    kept = tab.address()
    set_district(survey, "Huilloc", "Urubamba")
    tab.visit(kept)
    expect tab.value("District") == "" and pool_name(tab) == ["All communities, pooled"]
    expect shares(tab, 1) == ["92%", "78%", "47%"]
    tab.click(in_card(1, "h3 a"))
    expect tab.value("District") == "" and tab.count(css("g.behind")) == 4
    tab.type("District", "Urubamba")
    tab.click(css("a.back"))
    expect shares(tab, 1) == ["80%", "70%", "20%"]

    for name in ["Amaru", "Viacha", "Paru Paru", "Huilloc", "Sacaca"] {
      set_district(survey, name, none)
    }

    tab.visit("/?round=1&district={no_district}")
    expect tab.count(css(".district-choice")) == 0 and pool_name(tab) == ["All communities, pooled"]
  })
}

test "districts are in alphabetical order, and any name lasts from page to page" with test_tabs {
  play(() => {
    survey = district_survey()
    for name in ["Ñuñoa", "ácora", "San José & Co/#1+ 100%?"] { set_district(survey, name, name) }
    tab = survey.carmen.open_tab("/")
    expect choices(tab)[1..]
      == ["ácora", "Ñuñoa", "Ollantaytambo", "Pisac", "San José & Co/#1+ 100%?", "No district"]

    // It has no slopes, though the coordinator is well past her first steps.
    tab.type("District", "San José & Co/#1+ 100%?")
    expect not tab.is_visible("Three steps to your first slopes")
    tab.click(in_card(1, "h3 a"))
    tab.reload()
    expect pool_name(tab) == ["San José & Co/#1+ 100%?, pooled"]
  })
}

test "a teacher who chooses her district is told why it has no slopes" with test_tabs {
  play(() => {
    survey = district_survey()
    if each(false, true) { survey.finish() }
    tab = survey.ana.open_tab(each("/", "/slopes/{survey.meals}"))
    expect choices(tab) == ["All districts", "Pisac"]
    tab.type("District", "Pisac")
    expect tab.count(css(".main, .finding, .counts")) == 0
    expect tab.texts(css(".slope-card footer"))[0]
      == "Only a coordinator gets a district's pooled slopes, since they could give away a community's figures."
    expect not tab.received_text().contains("Ollantaytambo")
  })
}

test "the choice of district is in Spanish too" with test_tabs {
  play(() => {
    survey = district_survey()
    _ = add_setting(survey.carmen, "Phone calls")
    survey.finish()
    tab = survey.carmen.open_tab("/?district=pisac")
    tab.click("Español")
    expect choices(tab) == ["Todos los distritos", "Ollantaytambo", "Pisac", "Sin distrito"]
    expect pool_name(tab) == ["Conjunto de Pisac"]
    expect tab.is_visible("Ninguna comunidad de Pisac tiene respuestas de las tres generaciones.")
    tab.type("Distrito", "Sin distrito")
    expect pool_name(tab) == ["Conjunto de comunidades sin distrito"]
  })
}

// ## Figures and their names, on any connection

// The shares at meals, in each of two rounds.
table Area      | option: Str     | pool: Str                 | first: Str      | second: Str {
  everywhere    | "All districts" | "All communities, pooled" | "92% 78% 47%"   | "60% 50% 50%"
  pisac         | "Pisac"         | "Pisac, pooled"           | "93% 75% 53%"   | "90% 80% 70%"
  ollantaytambo | "Ollantaytambo" | "Ollantaytambo, pooled"   | "80% 70% 20%"   | "60% 50% 40%"
  outside       | "No district"   | "No district, pooled"     | "100% 100% 50%" | "30% 20% 40%"
}

table Village | label: Str      | first: Str      | second: Str {
  amaru       | "Amaru (Pisac)" | "100% 60% 30%"  | "90% 80% 70%"
  sacaca      | "Sacaca"        | "100% 100% 50%" | "30% 20% 40%"
}

type Move = district(Area) | round(is_first: Bool) | compare(Village) | pause
type Line = clear | dead | slow_figures | slow_rounds | slow_districts
type Moves = List<(Line, Move)> where it.size <= 6

fn set_line(tab: BrowserTab, line: Line) {
  match line {
    :clear => tab.set_network(:ok)
    :dead => tab.set_network(:offline, optional: true)
    :slow_figures => tab.set_network(:late_reply(5s), only: "figures/", optional: true)
    :slow_rounds => tab.set_network(:late_reply(5s), only: "rounds/", optional: true)
    :slow_districts => tab.set_network(:late_reply(5s), only: "districts/", optional: true)
  }
}

fn expect_true_names(tab: BrowserTab) {
  is_first = tab.texts(css(".round-notice"))[0].starts_with("Round 1")
  expect tab.value("Round") == if is_first { "1" } else { "2" }
  pooled = tab.texts(css(".main text")).join(" ")
  expect pooled.is_empty() == tab.is_visible("Waiting for the figures…")
  if not pooled.is_empty() {
    area = Area.all.first_where(it => pool_name(tab) == [it.pool]) else panic("no name")
    expect pooled == if is_first { area.first } else { area.second }
  }

  for name in tab.texts(css(".compared-figures small")) {
    village = Village.all.first_where(it => it.label == name) else panic("no name")
    expect tab.texts(css(".compared-shares"))
      == [if is_first { village.first } else { village.second }]
  }
}

test "figures are only shown under the district, community and round that they're from" (
  moves: Moves,
  is_one_setting: Bool,
) with test_tabs {
  set_time_limit(5m)
  play(() => {
    survey = district_survey()
    survey.carmen.send(Server.setting_list.set_retired(survey.market, true))
    survey.move_on_from(1)
    survey.report_meals(2, [
      ("Amaru", ten_each, per(9, 8, 7)),
      ("Huilloc", ten_each, per(6, 5, 4)),
      ("Sacaca", ten_each, per(3, 2, 4)),
    ])
    tab = survey.carmen.open_tab(if is_one_setting { "/slopes/{survey.meals}" } else { "/" })
    for (line, move) in moves {
      set_line(tab, line)
      match move {
        :district(area) => tab.type("District", area.option)
        :round(is_first) => tab.type("Round", if is_first { "Round 1" } else { "Round 2" })
        :compare(village) => if tab.is_visible("Compare with") {
          tab.type("Compare with", village.label)
        }
        :pause => wait(3s)
      }

      expect_true_names(tab)
    }

    tab.set_network(:ok)
    expect becomes_true(30s, () => not tab.is_visible("Waiting for the figures…"))
    expect_true_names(tab)
  })
}
