// The warnings in a round's spreadsheet.
import test_tabs { css }
import server/scenarios
import ../share/generations { PerGeneration }
import ./main { play }
import ./pooling { downloaded_rows }
import ./sheet { Headcount, per }
import ./survey { MealsReport, district_survey, meals_survey }

with scenarios, test_tabs

test "each row says whether its slope rests on few answers, and whether its round is finished" {
  play(() => {
    survey = district_survey()
    tab = survey.carmen.open_tab("/")
    for finished in ["no", "yes"] {
      rows = downloaded_rows(tab)
      expect rows[0].ends_with(",Percent,In the pooled slope,Few answers,Round finished")
      expect rows.filter(row => row.contains(",Meals,") and row.contains(",Parents,")) == [
        "1,Meals,All communities, pooled,Parents,60,47,78,,no,{finished}",
        "1,Meals,Amaru (Pisac),Parents,10,6,60,yes,yes,{finished}",
        "1,Meals,Huilloc (Ollantaytambo),Parents,10,7,70,yes,yes,{finished}",
        "1,Meals,Paru Paru (Pisac),Parents,10,3,30,no,,{finished}",
        "1,Meals,Sacaca,Parents,10,10,100,yes,yes,{finished}",
        "1,Meals,Viacha (Pisac),Parents,30,24,80,yes,no,{finished}",
      ]
      expect rows[1..].all(row => row.ends_with(",{finished}"))
      survey.finish()
    }
  })
}

test "a teacher's pooled rows have the mark for few answers, though they have no counts" {
  play(() => {
    survey =
      meals_survey(["Amaru", "Viacha", "Huilloc"].map(name => (name, per(3, 3, 3), per(3, 2, 1))))
    survey.finish()
    tab = survey.ana.open_tab("/")
    expect downloaded_rows(tab)[1..4] == [
      "1,Meals,All communities, pooled,Grandparents,,,100,,yes,yes",
      "1,Meals,All communities, pooled,Parents,,,67,,yes,yes",
      "1,Meals,All communities, pooled,Children,,,33,,yes,yes",
    ]

    tab.click("Español")
    rows = downloaded_rows(tab, "Descargar las cifras")
    expect rows[0].ends_with(",Pocas respuestas,Ronda finalizada") and rows[1].ends_with(",sí,sí")
  })
}

// How many were asked. Sums of these fall on both sides of 20.
table Group | asked: Headcount? {
  not_asked | none
  one       | 1
  nineteen  | 19
  twenty    | 20
}

fn report_of(name: Str, groups: PerGeneration<Group>) -> MealsReport {
  asked: PerGeneration<Headcount?> = PerGeneration(it => groups.among(it).asked)
  (name, asked, asked)
}

fn yes_or_no(answer: Bool) -> Str {
  if answer { "yes" } else { "no" }
}

test "anyone's spreadsheet has the warnings that their screen has" (
  amaru: PerGeneration<Group>,
  is_finished: Bool,
  is_coordinator: Bool,
) {
  set_time_limit(5m)
  play(() => {
    survey = meals_survey([
      ("Viacha", per(9, 10, 10), per(9, 7, 4)),
      ("Huilloc", per(10, 9, 10), per(8, 7, 2)),
    ])
    groups = [amaru.grandparents, amaru.parents, amaru.children]
    if groups.any(it => it is not :not_asked) {
      survey.report_meals(1, [report_of("Amaru", amaru)])
    }

    if is_finished { survey.finish() }
    tab = (if is_coordinator { survey.carmen } else { survey.ana }).open_tab("/")
    finished = yes_or_no(tab.has_text(css(".round-notice"), "Round 1 finished"))
    pooled_mark = yes_or_no(tab.has_text(css(".slope-card"), "Few answers"))
    own_mark = if groups.has(:not_asked) {
      ""
    } else {
      yes_or_no(groups.any(it => it is not :twenty))
    }

    for row in downloaded_rows(tab)[1..] {
      mark = if row.contains("pooled") {
        pooled_mark
      } else if row.contains("Amaru") {
        own_mark
      } else {
        "yes"
      }

      expect row.ends_with(",{mark},{finished}")
    }
  })
}
