// The warnings in a round's spreadsheet.
import test_tabs
import server/scenarios
import ./districts { district_survey }
import ./main { play }
import ./pooling { downloaded_rows }
import ./sheet { per }
import ./survey { meals_survey }

with scenarios, test_tabs

test "each row says whether its slope rests on few answers, and whether its round is finished" {
  play(() => {
    survey = district_survey()
    tab = survey.carmen.open_tab("/")
    for finished in ["no", "yes"] {
      rows = downloaded_rows(tab)
      expect rows[0].ends_with(",Percent,In the pooled slope,Few answers,Round finished")
      expect rows.filter(row => row.contains(",Meals,") and row.contains(",Parents,")) == [
        "1,Meals,All communities, pooled,Parents,60,47,78,,no,{finished}",
        "1,Meals,Amaru (Pisac),Parents,10,6,60,yes,yes,{finished}",
        "1,Meals,Huilloc (Ollantaytambo),Parents,10,7,70,yes,yes,{finished}",
        "1,Meals,Paru Paru (Pisac),Parents,10,3,30,no,,{finished}",
        "1,Meals,Sacaca,Parents,10,10,100,yes,yes,{finished}",
        "1,Meals,Viacha (Pisac),Parents,30,24,80,yes,no,{finished}",
      ]
      expect rows[1..].all(row => row.ends_with(",{finished}"))
      survey.finish()
    }
  })
}

test "a teacher's pooled rows have the mark for few answers, though they have no counts" {
  play(() => {
    survey =
      meals_survey(["Amaru", "Viacha", "Huilloc"].map(name => (name, per(3, 3, 3), per(3, 2, 1))))
    survey.finish()
    tab = survey.ana.open_tab("/")
    expect downloaded_rows(tab)[1..4] == [
      "1,Meals,All communities, pooled,Grandparents,,,100,,yes,yes",
      "1,Meals,All communities, pooled,Parents,,,67,,yes,yes",
      "1,Meals,All communities, pooled,Children,,,33,,yes,yes",
    ]

    tab.click("Español")
    rows = downloaded_rows(tab, "Descargar las cifras")
    expect rows[0].ends_with(",Pocas respuestas,Ronda finalizada") and rows[1].ends_with(",sí,sí")
  })
}
