// README.md's example, press by press. If this has to change, so does that.
import test_tabs { css, open_tab }
import server/scenarios { checkpoint }
import ./account { mailed_code, sign_in_by_form }
import ./entry { type_row, willing }
import ./main { play }

test "a newcomer gets from an empty server to a first slope" with scenarios, test_tabs {
  play(() => {
    (office, since) = (open_tab("/"), checkpoint())
    sign_in_by_form(office, "carmen", "a-password")
    for label in ["Settings", "Add Meals", "Communities", "Add a community"] { office.click(label) }
    office.type("Name", "Amaru")
    for label in ["Save", "People", "Invite someone"] { office.click(label) }
    office.type("Their name", "Ana")
    office.type("Their email", "ana@example.com")
    office.type("Their community", "Amaru")
    office.click("Invite")

    anas = open_tab("/reset#{mailed_code("ana", since)}", browser: "private window")
    anas.type("Password", "another-long-password")
    for label in ["Set password", "Sign in with it"] { anas.click(label) }
    sign_in_by_form(anas, "ana", "another-long-password")
    anas.click("Report a tally")
    anas.type("Which families", "Grade 3 families")
    type_row(anas, "Asked", "20", "20", "20")
    type_row(anas, "Meals", "18", "14", "8")
    for label in [willing, "Save the tally"] { anas.click(label) }

    office.click("Slopes")
    for tab in [anas, office] {
      expect tab.texts(css(".main text")) == ["90%", "70%", "40%"]
      expect tab.is_visible("Down 30 points, parents to children")
    }
  })
}
