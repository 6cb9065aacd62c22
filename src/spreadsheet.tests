// The downloads: a round's spreadsheet, and a comparison's.
import calls { Seen }
import test_tabs { BrowserTab, css }
import server/scenarios
import ../share/generations { PerGeneration }
import ./main { play }
import ./names { five, order_in, survey_of_five }
import ./sheet { Headcount, per }
import ./survey {
  MealsReport, district_survey, full_survey, meals_survey, report, three_other_communities,
  two_rounds,
}
import ./communities
import ./tallies
import ./setting_list

with scenarios, test_tabs

// The lines of the file that this button downloads, without their quotes.
fn downloaded_rows(tab: BrowserTab, button: Str = "Download the figures") -> List<Text> {
  tab.click(button)
  latest = tab.downloads().last() else panic("nothing was downloaded")
  latest.text().lines().map(line => line.trim().replace(`"`, ""))
}

// ## A round

test "a coordinator's spreadsheet has the sums, and marks who was left out of them" {
  play(() => {
    rows = downloaded_rows(full_survey().carmen.open_tab("/"))
    expect rows[0].ends_with(
      "Generation,Asked,Use Quechua,Percent,In the pooled slope,Few answers,Round finished"
    )
    expect rows.has("1,Market,All communities, pooled,Children,70,13,19,,no,no")
    expect rows.filter(row => row.starts_with("1,Market,Viacha"))
      == ["1,Market,Viacha,Grandparents,10,8,80,no,,no", "1,Market,Viacha,Parents,20,15,75,no,,no"]
  })
}

test "a spreadsheet has a byte order mark and CR LF, and no name in it is taken for a formula" {
  play(() => {
    survey = meals_survey([(`=Ñaupa "Alta", sur`, per(20, 20, 20), per(18, 14, 8))])
    tab = survey.carmen.open_tab("/")
    tab.click("Download the figures")
    file = tab.downloads()[0].body.utf8() else panic("it isn't UTF-8")
    lines = file.split_text("\r\n").list()
    expect file.starts_with("\u{feff}Round,")
    expect lines.size == 8 and lines[7] == "" and not lines.any(it => it.has('\r') or it.has('\n'))
    expect lines[1] == `1,Meals,"All communities, pooled",Grandparents,20,18,90,,no,no`
    expect lines[4]
      == `"1","Meals","'=Ñaupa ""Alta"", sur","Grandparents","20","18","90","yes","no","no"`
  })
}

test "a teacher's spreadsheet has their own counts, and only the shares of the pool" {
  play(() => {
    survey = full_survey()
    survey.finish()
    expect downloaded_rows(survey.ana.open_tab("/"))[1..] == [
      "1,Meals,All communities, pooled,Grandparents,,,90,,no,yes",
      "1,Meals,All communities, pooled,Parents,,,75,,no,yes",
      "1,Meals,All communities, pooled,Children,,,40,,no,yes",
      "1,Meals,Amaru,Grandparents,10,10,100,yes,yes,yes",
      "1,Meals,Amaru,Parents,10,8,80,yes,yes,yes",
      "1,Meals,Amaru,Children,10,6,60,yes,yes,yes",
      "1,Market,Amaru,Grandparents,10,8,80,yes,yes,yes",
      "1,Market,Amaru,Parents,10,5,50,yes,yes,yes",
      "1,Market,Amaru,Children,10,1,10,yes,yes,yes",
    ]
  })
}

test "a teacher of two communities can download their figures before there's a pooled slope" {
  play(() => {
    survey = meals_survey([])
    viacha = survey.add_reporting("Viacha", survey.entry(per(10, none, none), per(9, none, none)))
    survey.carmen.send(Server.communities.add_teacher(viacha, survey.ana_id))
    expect downloaded_rows(survey.ana.open_tab("/"))[1..]
      == ["1,Meals,Viacha,Grandparents,10,9,90,no,,no"]
  })
}

test "a teacher's spreadsheet has nothing pooled until the round is finished" {
  play(() => {
    survey = three_other_communities()
    expect downloaded_rows(survey.ana.open_tab("/"))[1..].is_empty()

    _ = report(survey.ana, survey.amaru, survey.entry(per(20, 20, 20), per(0, 0, 0)))
    expect downloaded_rows(survey.ana.open_tab("/"))[1..] == [
      "1,Meals,Amaru,Grandparents,20,0,0,yes,no,no",
      "1,Meals,Amaru,Parents,20,0,0,yes,no,no",
      "1,Meals,Amaru,Children,20,0,0,yes,no,no",
    ]

    version = copy survey.ana.send(Server.tallies.list(survey.amaru))[0].version
    survey.ana.send(Server.tallies.remove(Seen.of(version)))
    expect downloaded_rows(survey.ana.open_tab("/"))[1..].is_empty()

    _ = report(survey.ana, survey.amaru, survey.entry(per(10, 10, 10), per(10, 6, 3)))
    _ = survey.add_reporting("Sacaca", survey.entry(per(10, none, none), per(5, none, none)))
    survey.finish()
    expect downloaded_rows(survey.ana.open_tab("/"))[1]
      == "1,Meals,All communities, pooled,Grandparents,,,85,,no,yes"
  })
}

// ## The round and the district that are chosen

test "the spreadsheet holds the round that's chosen, and names it" {
  play(() => {
    tab = two_rounds().ana.open_tab("/")
    expect downloaded_rows(tab)[1..] == [
      "2,Meals,Amaru,Grandparents,10,10,100,yes,yes,no",
      "2,Meals,Amaru,Parents,10,7,70,yes,yes,no",
      "2,Meals,Amaru,Children,10,5,50,yes,yes,no",
    ]

    tab.type("Round", "Round 1")
    rows = downloaded_rows(tab)
    expect rows[0].contains("Round,Setting,")
      and rows[6] == "1,Meals,Amaru,Children,10,3,30,yes,yes,yes"
    expect tab.downloads().map(file => file.name)
      == ["quechua-figures-round-2.csv", "quechua-figures-round-1.csv"]
  })
}

test "the spreadsheet holds just the chosen district, and names it" {
  play(() => {
    tab = district_survey().carmen.open_tab("/?district=pisac")
    rows = downloaded_rows(tab)
    expect rows[1..12] == [
      "1,Meals,Pisac, pooled,Grandparents,40,37,93,,no,no",
      "1,Meals,Pisac, pooled,Parents,40,30,75,,no,no",
      "1,Meals,Pisac, pooled,Children,40,21,53,,no,no",
      "1,Meals,Amaru (Pisac),Grandparents,10,10,100,yes,yes,no",
      "1,Meals,Amaru (Pisac),Parents,10,6,60,yes,yes,no",
      "1,Meals,Amaru (Pisac),Children,10,3,30,yes,yes,no",
      "1,Meals,Paru Paru (Pisac),Grandparents,10,7,70,no,,no",
      "1,Meals,Paru Paru (Pisac),Parents,10,3,30,no,,no",
      "1,Meals,Viacha (Pisac),Grandparents,30,27,90,yes,no,no",
      "1,Meals,Viacha (Pisac),Parents,30,24,80,yes,no,no",
      "1,Meals,Viacha (Pisac),Children,30,18,60,yes,no,no",
    ]
    expect rows[12..].size == 9
      and rows[12] == "1,Market,Pisac, pooled,Grandparents,40,32,80,,no,no"
    expect not rows.any(row => row.contains("Huilloc") or row.contains("Sacaca"))

    tab.type("District", "No district")
    expect downloaded_rows(tab)[3..5] == [
      "1,Meals,No district, pooled,Children,10,5,50,,yes,no",
      "1,Meals,Sacaca,Grandparents,10,10,100,yes,yes,no",
    ]

    tab.visit("/?district=urubamba")
    expect downloaded_rows(tab)[1] == "1,Meals,All communities, pooled,Grandparents,60,55,92,,no,no"
    expect tab.downloads().map(it => it.name) == [
      "quechua-figures-round-1-Pisac.csv",
      "quechua-figures-round-1-no-district.csv",
      "quechua-figures-round-1.csv",
    ]
  })
}

test "a teacher's spreadsheet for a district has just her communities there" {
  play(() => {
    survey = district_survey()
    survey.carmen.send(Server.communities.add_teacher(survey.community("Sacaca"), survey.ana_id))
    survey.finish()
    rows = downloaded_rows(survey.ana.open_tab("/?district=pisac"))[1..]
    expect rows.size == 6 and rows.all(row => row.contains(",Amaru (Pisac),"))
  })
}

test "a district's spreadsheet is named in Spanish too" {
  play(() => {
    tab = district_survey().carmen.open_tab("/?district=pisac")
    tab.click("Español")
    tab.type("Distrito", "Sin distrito")
    tab.click("Descargar las cifras")
    expect tab.downloads()[0].name == "cifras-quechua-ronda-1-sin-distrito.csv"
  })
}

// ## A round's warnings

test "each row says whether its slope rests on few answers, and whether its round is finished" {
  play(() => {
    survey = district_survey()
    tab = survey.carmen.open_tab("/")
    for finished in ["no", "yes"] {
      rows = downloaded_rows(tab)
      expect rows[0].ends_with(",Percent,In the pooled slope,Few answers,Round finished")
      expect rows.filter(row => row.contains(",Meals,") and row.contains(",Parents,")) == [
        "1,Meals,All communities, pooled,Parents,60,47,78,,no,{finished}",
        "1,Meals,Amaru (Pisac),Parents,10,6,60,yes,yes,{finished}",
        "1,Meals,Huilloc (Ollantaytambo),Parents,10,7,70,yes,yes,{finished}",
        "1,Meals,Paru Paru (Pisac),Parents,10,3,30,no,,{finished}",
        "1,Meals,Sacaca,Parents,10,10,100,yes,yes,{finished}",
        "1,Meals,Viacha (Pisac),Parents,30,24,80,yes,no,{finished}",
      ]
      expect rows[1..].all(row => row.ends_with(",{finished}"))
      survey.finish()
    }
  })
}

test "a teacher's pooled rows have the mark for few answers, though they have no counts" {
  play(() => {
    survey =
      meals_survey(["Amaru", "Viacha", "Huilloc"].map(name => (name, per(3, 3, 3), per(3, 2, 1))))
    survey.finish()
    tab = survey.ana.open_tab("/")
    expect downloaded_rows(tab)[1..4] == [
      "1,Meals,All communities, pooled,Grandparents,,,100,,yes,yes",
      "1,Meals,All communities, pooled,Parents,,,67,,yes,yes",
      "1,Meals,All communities, pooled,Children,,,33,,yes,yes",
    ]

    tab.click("Español")
    rows = downloaded_rows(tab, "Descargar las cifras")
    expect rows[0].ends_with(",Pocas respuestas,Ronda finalizada") and rows[1].ends_with(",sí,sí")
  })
}

// How many were asked. Sums of these fall on both sides of 20.
table Group | asked: Headcount? {
  not_asked | none
  one       | 1
  nineteen  | 19
  twenty    | 20
}

fn report_of(name: Str, groups: PerGeneration<Group>) -> MealsReport {
  asked: PerGeneration<Headcount?> = PerGeneration(it => groups.among(it).asked)
  (name, asked, asked)
}

fn yes_or_no(answer: Bool) -> Str {
  if answer { "yes" } else { "no" }
}

test "anyone's spreadsheet has the warnings that their screen has" (
  amaru: PerGeneration<Group>,
  is_finished: Bool,
  is_coordinator: Bool,
) {
  set_time_limit(5m)
  play(() => {
    survey = meals_survey([
      ("Viacha", per(9, 10, 10), per(9, 7, 4)),
      ("Huilloc", per(10, 9, 10), per(8, 7, 2)),
    ])
    groups = [amaru.grandparents, amaru.parents, amaru.children]
    if groups.any(it => it is not :not_asked) {
      survey.report_meals(1, [report_of("Amaru", amaru)])
    }

    if is_finished { survey.finish() }
    tab = (if is_coordinator { survey.carmen } else { survey.ana }).open_tab("/")
    finished = yes_or_no(tab.has_text(css(".round-notice"), "Round 1 finished"))
    pooled_mark = yes_or_no(tab.has_text(css(".slope-card"), "Few answers"))
    own_mark = if groups.has(:not_asked) {
      ""
    } else {
      yes_or_no(groups.any(it => it is not :twenty))
    }

    for row in downloaded_rows(tab)[1..] {
      mark = if row.contains("pooled") {
        pooled_mark
      } else if row.contains("Amaru") {
        own_mark
      } else {
        "yes"
      }

      expect row.ends_with(",{mark},{finished}")
    }
  })
}

// ## The comparison

test "a coordinator's download has the screen's figures, and names both rounds" {
  play(() => {
    survey = two_rounds()
    survey.carmen.send(Server.setting_list.set_retired(survey.market, false))
    tab = survey.carmen.open_tab("/changes")
    rows = downloaded_rows(tab, "Download the comparison")
    expect tab.downloads()[0].name == "quechua-changes-round-1-to-2.csv"
    expect rows[0].split(',').list()[3..9] == [
      "Round 1: Asked", "Round 1: Use Quechua", "Round 1: Percent",
      "Round 2 (unfinished): Asked", "Round 2 (unfinished): Use Quechua",
      "Round 2 (unfinished): Percent",
    ]
    expect rows[1..] == [
      "Meals,Compared communities, pooled,Grandparents,30,27,90,40,36,90,0,",
      "Meals,Compared communities, pooled,Parents,30,20,67,40,27,68,1,",
      "Meals,Compared communities, pooled,Children,30,9,30,40,16,40,10,",
      "Meals,Huilloc,Grandparents,10,8,80,10,8,80,0,Few answers",
      "Meals,Huilloc,Parents,10,7,70,10,6,60,-10,Few answers",
      "Meals,Huilloc,Children,10,2,20,10,1,10,-10,Few answers",
      "Meals,Viacha,Grandparents,10,9,90,20,18,90,0,Few answers",
      "Meals,Viacha,Parents,10,7,70,20,14,70,0,Few answers",
      "Meals,Viacha,Children,10,4,40,20,10,50,10,Few answers",
      "Meals,Amaru,Grandparents,10,10,100,10,10,100,0,Few answers",
      "Meals,Amaru,Parents,10,6,60,10,7,70,10,Few answers",
      "Meals,Amaru,Children,10,3,30,10,5,50,20,Few answers",
      "Meals,Paru Paru,,,,,,,,,Left out for entering in only one of the two rounds",
      "Meals,Sacaca,,,,,,,,,Left out for entering in only one of the two rounds",
      "Market,,,,,,,,,,No comparison",
    ]
  })
}

test "a teacher's download has her own community alone" {
  play(() => {
    survey = two_rounds()
    if each(false, true) { survey.finish(2) }
    expect downloaded_rows(survey.ana.open_tab("/changes"), "Download the comparison")[1..] == [
      "Meals,Amaru,Grandparents,10,10,100,10,10,100,0,Few answers",
      "Meals,Amaru,Parents,10,6,60,10,7,70,10,Few answers",
      "Meals,Amaru,Children,10,3,30,10,5,50,20,Few answers",
    ]
  })
}

test "the comparison's name, headings and notes are in Spanish too" {
  play(() => {
    tab = two_rounds().carmen.open_tab("/changes?lang=es")
    tab.click("Descargar la comparación")
    expect tab.downloads()[0].name == "cambios-quechua-ronda-1-a-2.csv"
    lines = tab.downloads()[0].body.utf8_lossy().split_text("\r\n").list().map(it => Text(it))
    expect lines[0].starts_with("\u{feff}Situación,Comunidad,Generación,Ronda 1: Consultados,")
    expect lines[0].ends_with(`,Ronda 2 (sin finalizar): Porcentaje,"Cambio, en puntos",Nota`)
    expect lines.has("Meals,Sacaca,,,,,,,,,Excluida por entrar en solo una de las dos rondas")
  })
}

// ## Both files

test "both downloads have the communities in the Spanish order, for every reader" {
  play(() => {
    (language, figures, changes) = each(
      ("en", "Download the figures", "Download the comparison"),
      ("es", "Descargar las cifras", "Descargar la comparación"),
    )
    tab = survey_of_five().carmen.open_tab("/?lang={language}")
    expect order_in(downloaded_rows(tab, figures).join(" "), five) == five

    // Sorting the screen's table the other way doesn't sort the file.
    tab.visit("/changes")
    for _ in 0..2 { tab.click(css("th:first-child button")) }
    expect order_in(downloaded_rows(tab, changes).join(" "), five) == five
  })
}
