import calls { Edit }
import server/scenarios { TestClient }
import ../share/counts { counted }
import ../share/slopes { slope }
import ./communities { Place, add_community }
import ./entry { Entry }
import ./figures
import ./main { play }
import ./people { invited }
import ./sheet { per }
import ./state { Name, no_district }
import ./survey { Survey, first_round, meals_survey, report, start_survey, ten_each }

with scenarios

// Has Carmen give a community this district. She adds the community if there's none.
pub fn set_district(survey: Survey, name: Name, district: Name?) {
  id = survey.community(name)
  saved = survey.carmen.send(Server.communities.one(id)).place
  _ = survey.carmen.send(Server.communities.rename(id, Edit.of(saved, Place { name, district })))
}

// Each cell is speakers/asked.
//
//                              Meals                    Market
//   Amaru      Pisac           10/10   6/10   3/10      8/10   5/10   1/10
//   Viacha     Pisac           27/30  24/30  18/30      24/30  21/30  3/30
//   Paru Paru  Pisac            7/10   3/10  not asked
//   Huilloc    Ollantaytambo    8/10   7/10   2/10      9/10   8/10   7/10
//   Sacaca     none            10/10  10/10   5/10
pub fn district_survey() -> Survey {
  survey = start_survey()
  reports: List<(Name, Name?, Entry)> = [
    ("Amaru", "Pisac", survey.entry(ten_each, per(10, 6, 3), per(8, 5, 1))),
    ("Viacha", "Pisac", survey.entry(per(30, 30, 30), per(27, 24, 18), per(24, 21, 3))),
    ("Paru Paru", "Pisac", survey.entry(per(10, 10, none), per(7, 3, none))),
    ("Huilloc", "Ollantaytambo", survey.entry(ten_each, per(8, 7, 2), per(9, 8, 7))),
    ("Sacaca", none, survey.entry(ten_each, per(10, 10, 5))),
  ]
  for (name, district, entry) in reports {
    set_district(survey, name, district)
    _ = report(survey.carmen, survey.community(name), entry)
  }

  survey
}

fn names(client: TestClient) -> List<Text> {
  client.send(Server.districts.list()).map(district => Text(district.name else "(none)")).sorted()
}

test "districts that differ in capitals or end spaces are one, as its first community spells it" {
  play(() => {
    survey = district_survey()
    expect names(survey.carmen) == ["(none)", "Ollantaytambo", "Pisac"]
    set_district(survey, "Sacaca", each("pisac", " PISAC\u{a0}"))
    expect names(survey.carmen) == ["Ollantaytambo", "Pisac"]
    _ = add_community(survey.carmen, "accha", "  piSac ")
    _ = add_community(survey.carmen, "Zurite", "Písac")
    expect names(survey.carmen) == ["Ollantaytambo", "Písac", "piSac"]
  })
}

test "there are no districts to choose from until a community has one" {
  play(() => {
    survey = start_survey()
    expect names(survey.carmen).is_empty()
    set_district(survey, "Viacha", "NONE")
    expect names(survey.carmen) == ["(none)", "NONE"]
  })
}

test "a teacher is sent only the districts where she teaches" {
  play(() => {
    survey = district_survey()
    expect names(survey.ana) == ["Pisac"] and names(invited("dora").0).is_empty()
  })
}

test "a district's slope comes from the summed counts of its own communities" {
  play(() => {
    survey = district_survey()
    pisac = survey.carmen.send(Server.figures.pooled(1, "pisac"))
    expect pisac[0].pooled?.counts == counted((37, 40), (30, 40), (21, 40))
    expect pisac[1].pooled?.counts == counted((32, 40), (26, 40), (4, 40))
    rest = survey.carmen.send(Server.figures.of_setting(survey.meals, 1, no_district))
    expect rest.setting.pooled?.slope == slope(100, 100, 50)
    expect rest.communities.map(it => it.place.name) == ["Sacaca"]
  })
}

test "a district that no community has gives a screen all districts, and a spreadsheet nothing" {
  play(() => {
    carmen = district_survey().carmen
    expect carmen.send(Server.figures.pooled(1, "urubamba")) == carmen.send(Server.figures.pooled())
    sheet = carmen.send(Server.figures.of_every_setting(1, "urubamba"))
    expect sheet.all(it => it.setting.pooled is none and it.communities.is_empty())
  })
}

// Pisac has two communities of a size besides Ana's, so by itself its slope would pass the tests
// for a teacher. But the whole one less Pisac's would be Huilloc's.
test "a teacher gets no district's slope, whichever one she asks for" {
  play(() => {
    survey = meals_survey(first_round)
    for name in ["Amaru", "Viacha", "Paru Paru"] { set_district(survey, name, "Pisac") }
    set_district(survey, "Huilloc", "Ollantaytambo")
    survey.finish()
    whole = survey.ana.send(Server.figures.pooled())
    expect whole[0].pooled?.slope == slope(85, 58, 28)

    expect survey.ana.send(Server.figures.pooled(1, "pisac"))[0].pooled is none
    hers = survey.ana.send(Server.figures.of_setting(survey.meals, 1, "pisac"))
    expect hers.setting.pooled is none and hers.communities.map(it => it.place.name) == ["Amaru"]
    expect survey.ana.send(Server.figures.of_every_setting(1, "pisac")) == [hers]

    // She can't tell another's district from one that doesn't exist.
    for other in ["ollantaytambo", "urubamba"] {
      expect survey.ana.send(Server.figures.pooled(1, other)) == whole
      sheet = survey.ana.send(Server.figures.of_every_setting(1, other))
      expect sheet[0].setting.pooled is none and sheet[0].communities.is_empty()
    }
  })
}
