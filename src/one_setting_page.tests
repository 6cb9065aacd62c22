// Scenes that read one setting's page back. survey.tests works out the figures.
import test_tabs { css, role }
import server/scenarios { becomes_true }
import ./main { play }
import ./page { in_card }
import ./setting_list
import ./survey { district_survey, full_survey }

with scenarios, test_tabs

test "a coordinator opens a setting, and sees the sums and each community's part in them" {
  play(() => {
    tab = full_survey().carmen.open_tab("/")
    tab.click(in_card(2, "h3 a"))
    expect tab.texts(css(".main text")) == ["80%", "75%", "19%"]
    expect tab.texts(css(".counts")) == ["32 of 40 45 of 60 13 of 70"]
    expect tab.texts(css("tbody tr", showing: "ed")) == [
      "Amaru 80% 8 of 10 50% 5 of 10 10% 1 of 10 40 In the pooled slope",
      "Huilloc 80% 24 of 30 80% 40 of 50 20% 12 of 60 60 In the pooled slope",
      "Paru Paru not asked not asked not asked No answers yet",
      "Viacha 80% 8 of 10 75% 15 of 20 not asked Still to ask: children",
    ]

    expect tab.count(css("g.behind")) == 2
    tab.click(role(:button, "Huilloc"))
    expect tab.count(css("g.behind")) == 1
    expect tab.attribute(css("g.compared circle:nth-of-type(3)"), "cy") == "80%"
  })
}

test "a teacher who opens a setting is sent nothing about another community" {
  play(() => {
    survey = full_survey()
    survey.finish()
    tab = survey.ana.open_tab("/slopes/{survey.meals}")
    expect tab.texts(css(".main text")) == ["90%", "75%", "40%"] and tab.count(css(".counts")) == 0
    expect tab.texts(css("tbody tr", showing: "ed"))
      == ["Amaru 100% 10 of 10 80% 8 of 10 60% 6 of 10 20 In the pooled slope"]
    expect not tab.received_text().contains("Huilloc")

    survey.carmen.send(Server.setting_list.set_retired(survey.meals, true))
    expect becomes_true(15s, () => tab.is_visible("That setting isn't in use."))
  })
}

test "the communities can be sorted by their drop, either way, and one with none stays last" {
  play(() => {
    survey = district_survey()
    tab = survey.carmen.open_tab("/slopes/{survey.meals}")
    (amaru, huilloc, sacaca) = ("Amaru (Pisac)", "Huilloc (Ollantaytambo)", "Sacaca")
    (viacha, paru_paru) = ("Viacha (Pisac)", "Paru Paru (Pisac)")
    tab.click(css("th button", text: "Drop, in points"))
    expect tab.texts(css("td:first-child")) == [viacha, amaru, huilloc, sacaca, paru_paru]
    tab.click(css("th button", text: "Drop, in points"))
    expect tab.texts(css("td:first-child")) == [huilloc, sacaca, amaru, viacha, paru_paru]
    expect tab.texts(css("td:nth-child(5)")) == ["50", "50", "40", "20", ""]
  })
}
