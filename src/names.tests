import calls { Seen }
import test_tabs { css }
import server/scenarios { becomes_true }
import ./account { signed_in }
import ./communities { add_community }
import ./main { play }
import ./setting_list { add_setting }
import ./sheet { per }
import ./state { Name }
import ./survey { MealsReport, Survey, meals_survey, set_district, ten_each }
import ./districts

// Pieces of a name. Those with the same `reading` count as the same.
table Piece    | typed: Str  | reading: Str {
  space        | " "         | "space"
  spaces       | "   "       | "space"
  line_break   | "\r\n"      | "space"
  other_spaces | "\t\u{a0} " | "space"
  straight     | "'"         | "mark"
  closing      | "’"         | "mark"
  opening      | "‘"         | "mark"
  modifier     | "ʼ"         | "mark"
  acute        | "´"         | "mark"
  nothing      | ""          | "nothing"
  plain        | "i"         | "i"
  capital      | "I"         | "i"
  accented     | "í"         | "í"
  combined     | "i\u{301}"  | "í"
}

test "two districts, communities or settings are one exactly when they read the same"
    with scenarios {
  play(() => {
    (carmen, first) = (signed_in("carmen"), each(Piece.all))
    for i, second in Piece.all {
      (one, other) = ("{i} Q{first.typed}eros", "{i} Q{second.typed}eros")
      is_same = first.reading == second.reading
      _ = (add_community(carmen, one), add_setting(carmen, one))
      expect (add_community(carmen, other) catch _ { "" }).is_empty() == is_same
      expect (add_setting(carmen, other) catch _ { "" }).is_empty() == is_same

      before = carmen.send(Server.districts.list()).count(it => it.name is not none)
      _ = (add_community(carmen, "Amaru", one), add_community(carmen, "Viacha", other))
      expect carmen.send(Server.districts.list()).count(it => it.name is not none)
        == before + if is_same { 1 } else { 2 }
      expect (add_community(carmen, "Amaru", other) catch _ { "" }).is_empty() == is_same
    }
  })
}

// ## Their order

pub const five: List<Name> = ["Ánimas", "Nuñoa", "Ñaupa", "Ocra", "Viacha"]

// Those five were added in another order, and have the same tallies in two rounds. There are no
// other communities.
pub fn survey_of_five() -> Survey {
  names: List<Name> = ["Viacha", "Ñaupa", "Ocra", "Nuñoa", "Ánimas"]
  survey = meals_survey([])
  survey.carmen.send(
    Server.communities.delete(Seen.of(survey.carmen.send(Server.communities.one(survey.amaru))))
  )
  reports: List<MealsReport> = names.map(name => (name, ten_each, per(9, 7, 4)))
  survey.report_meals(1, reports)
  survey.move_on_from(1)
  survey.report_meals(2, reports)
  set_district(survey, "Viacha", "PISAC")
  set_district(survey, "Ñaupa", "Pisac")
  survey
}

// The names, in the order in which the text first has each.
pub fn order_in(text: Str, names: [Name]) -> List<Name> {
  names.sorted_by(name => text.bytes.find_bytes(name) else panic("{name} is missing"))
}

test "communities are in the Spanish order, for every reader" with scenarios, test_tabs {
  play(() => {
    survey = survey_of_five()
    tab = survey.carmen.open_tab("/?lang={each("en", "es")}")
    expect order_in(tab.texts(css(".toolbar option")).join(" "), five) == five
    expect tab.texts(css(".district-choice option"))[1] == "Pisac"
    for address in ["/communities", "/slopes/{survey.meals}", "/changes"] {
      tab.visit(address)
      expect order_in(tab.screen(), five) == five

      // The table is then sorted by name, one way and the other.
      for order in [five, five.reversed()] {
        tab.click(css("th:first-child button"))
        expect order_in(tab.screen(), five) == order
      }
    }
  })
}

test "a search of the communities finds one by its name as it's spelled" with scenarios, test_tabs {
  play(() => {
    carmen = signed_in("carmen")
    for name in five {
      for district in ["Pisac", "Lamay", "Calca"] { _ = add_community(carmen, name, district) }
    }

    tab = carmen.open_tab("/communities")
    tab.type(css("input[type=search]"), "Nuñoa")
    expect becomes_true(2s, () => tab.texts(css("a.row-link")) == ["Nuñoa", "Nuñoa", "Nuñoa"])
  })
}

// `place` is the letter's in the Spanish alphabet.
table Letter    | typed: Str | place: Int {
  a             | "a"        | 1
  accented_a    | "Á"        | 1
  n             | "n"        | 14
  capital_n     | "N"        | 14
  enye          | "ñ"        | 15
  capital_enye  | "Ñ"        | 15
  combined_enye | "n\u{303}" | 15
  o             | "O"        | 16
  accented_o    | "ó"        | 16
  u             | "ü"        | 22
  z             | "z"        | 27
}

type Word = List<Letter> where 1 <= it.size <= 3
type Words = List<Word> where it.size <= 12

fn is_alphabetical(names: [Text], places: Map<Text, List<Int>>) -> Bool {
  listed = names.map(name => places.get(name) else panic("{name} wasn't added"))
  listed.size == places.size and listed == listed.sorted()
}

test "any communities go by the Spanish alphabet, whatever their capitals and accents" (
  words: Words,
) with scenarios, test_tabs {
  set_time_limit(5m)
  play(() => {
    carmen = signed_in("carmen")
    var places = Map<Text, List<Int>>()
    always_there: List<Word> = [[:n, :z], [:enye, :a]]
    for i, word in always_there + words {
      name = word.map(it => Text(it.typed)).join("")
      if places.has(name) { continue }
      _ = add_community(carmen, name, "District {i}")
      places[name] = word.map(it => it.place)
    }

    expect is_alphabetical(
      carmen.send(Server.communities.list()).map(it => Text(it.place.name)),
      places,
    )
    tab = carmen.open_tab("/communities?lang=en")
    tab.click(css("th:first-child button"))
    expect is_alphabetical(tab.texts(css("a.row-link")), places)
  })
}
