// What becomes of an unsent tally when its session is over.
import test_tabs { BrowserTab }
import server/scenarios { wait }
import ./account { sign_in_by_form }
import ./main { play }
import ./survey { start_survey }

with scenarios, test_tabs

fn type_some(tab: BrowserTab) {
  tab.type("Which families", "The weavers")
  tab.type("Asked: Parents", "6")
  tab.type("Meals: Parents", "3")
}

fn boxes(tab: BrowserTab) -> List<Text> {
  ["Which families", "Asked: Parents", "Meals: Parents"].map(label => tab.value(label))
}

test "an unsent tally comes back after its session has run out" {
  play(() => {
    survey = start_survey()
    wait(29 * 24h + 23h)
    tab = survey.ana.open_tab("/communities/{survey.amaru}/report")
    type_some(tab)
    tab.hide()
    wait(2h)
    tab.show()
    tab.reload()
    sign_in_by_form(tab, "ana", "a-password")
    expect boxes(tab) == ["The weavers", "6", "3"]
  })
}
