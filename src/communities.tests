import test_tabs { css, role }
import server/scenarios { TestClient, becomes_true }
import ./account { signed_in }
import ./main { play }
import ./page { in_card }
import ./people { invited }
import ./sheet { per }
import ./survey { full_survey, report, start_survey }

pub fn add_community(coordinator: TestClient, name: Name, district: Name? = none) -> Text {
  coordinator.send(Server.communities.add(Place { name, district }))
}

// Invites a teacher to a community, and returns them with their account's id.
pub fn teacher_in(community_id: Str, name: Str) -> (TestClient, Text) {
  (teacher, id) = invited(name)
  signed_in("carmen").send(Server.communities.add_teacher(community_id, id))
  (teacher, id)
}

test "a coordinator adds a community, gives it a teacher, renames it and deletes it"
    with scenarios, test_tabs {
  play(() => {
    (tab, (ana, _)) = (signed_in("carmen").open_tab("/communities"), invited("ana"))
    tab.click("Add a community")
    tab.type("Name", "Amaru")
    tab.type("District (optional)", "Pisac")
    tab.click("Save")
    tab.type("Add a teacher", "an")
    tab.press("enter")
    tab.click("More")
    tab.click("Rename")
    tab.type("Name", "Amaru Alto")
    tab.click("Save")
    expect ana.open_tab("/communities").texts(css("td a")) == ["Amaru Alto"]

    tab.click("More")
    tab.click("Delete")
    tab.click(role(:button, "Delete"))
    expect tab.has_text(css(".empty"), "There are no communities yet.")
    expect ana.send(Server.communities.list()).is_empty()
  })
}

test "a teacher sees only their own communities, and only while they teach there"
    with scenarios, test_tabs {
  play(() => {
    carmen = signed_in("carmen")
    (amaru, viacha) = (add_community(carmen, "Amaru"), add_community(carmen, "Viacha"))
    (ana, _) = teacher_in(amaru, "ana")
    expect ana.send(Server.communities.list()).map(it => it.id) == [amaru]
    expect ana.send(Server.communities.one(viacha)) fails e and e.kind is :not_found

    tab = ana.open_tab("/communities/{amaru}")
    expect not tab.is_visible("More") and not tab.is_visible("Remove ana")
    carmen.open_tab("/communities/{amaru}").click("Remove ana")
    expect becomes_true(15s, () => tab.has_text(css("h1"), "isn't one of yours"))
  })
}

test "a teacher can't change a community, or who teaches there" with scenarios {
  play(() => {
    carmen = signed_in("carmen")
    (amaru, viacha) = (add_community(carmen, "Amaru"), add_community(carmen, "Viacha"))
    (ana, ana_id) = teacher_in(amaru, "ana")
    seen = ana.send(Server.communities.one(amaru))
    for reply in [
      ana.post_call(Server.communities.add(Place { name: "Paru Paru", district: none })),
      ana.post_call(Server.communities.rename(amaru, Edit.of(seen.place, seen.place))),
      ana.post_call(Server.communities.delete(Seen.of(seen))),
      ana.post_call(Server.communities.add_teacher(viacha, ana_id)),
      ana.post_call(Server.communities.remove_teacher(amaru, ana_id)),
    ] {
      expect reply.status() == 403
    }
  })
}

test "two communities share a name only if their districts differ" with scenarios {
  play(() => {
    carmen = signed_in("carmen")
    _ = (add_community(carmen, "Amaru", "Pisac"), add_community(carmen, "Amaru", "Lamay"))
    expect add_community(carmen, "amaru ", "PISAC") fails e and e.field == "name"

    viacha = Place { name: "Viacha", district: "Pisac" }
    id = carmen.send(Server.communities.add(viacha))
    renaming = Server.communities.rename(id, Edit.of(viacha, Place { ..viacha, name: "Amaru" }))
    expect carmen.send(renaming) fails e and e.field == "name"
    _ = carmen.send(Server.communities.rename(id, Edit.of(viacha, Place {
      ..viacha,
      name: "VIACHA",
    })))
  })
}

test "every screen that names a community gives its district too" with scenarios, test_tabs {
  play(() => {
    survey = start_survey()
    id = add_community(survey.carmen, "Viacha", "Pisac")
    tally = report(teacher_in(id, "beto").0, id, survey.entry(per(5, 6, 7), per(5, 3, 1)))
    tab = survey.carmen.open_tab("/")
    addresses: List<Text> = [
      "/?compare={id}", "/slopes/{survey.meals}", "/communities", "/communities/{id}",
      "/communities/{id}/report", "/communities/{id}/tallies/{tally}", "/people",
    ]
    var ambiguous = List<Text>()
    for address in addresses {
      tab.visit(address)
      expect tab.screen().contains("Viacha")
      if not tab.screen().contains("Pisac") { ambiguous.push(address) }
    }

    expect ambiguous == []
  })
}

test "a community's page adds up its tallies, and lists the latest first"
    with scenarios, test_tabs {
  play(() => {
    tab = full_survey().ana.open_tab("/")
    tab.click("My community")
    expect tab.texts(css("tbody tr", showing: "ana"))
      == ["Elders ana Feb 25, 2027 10 4 not asked", "Grade 3 ana Feb 20, 2027 not asked 6 10"]
    expect tab.texts(css(".counts")) == ["10 of 10 8 of 10 6 of 10", "8 of 10 5 of 10 1 of 10"]
    expect tab.texts(in_card(2, ".main text")) == ["80%", "50%", "10%"]
    expect tab.texts(css(".headline")) == ["Meals 60%", "Market 40 points"]
    expect tab.texts(in_card(1, "footer"))
      == ["Down 20 points at each step In the pooled slope Few answers"]
  })
}

test "a community's own findings name a tie, and are marked for few answers"
    with scenarios, test_tabs {
  play(() => {
    survey = start_survey()
    _ = report(survey.ana, survey.amaru, survey.entry(per(10, 10, 10), per(9, 7, 4), per(9, 5, 4)))
    expect survey.ana.open_tab("/communities/{survey.amaru}").texts(css(".finding > *")) == [
      "Holds strongest Few answers",
      "Meals and Market 40%",
      "40% of children use Quechua there.",
      "Largest drop Few answers",
      "Market 40 points",
      "Market: from 90% of grandparents to 50% of parents.",
    ]
  })
}

test "a coordinator sees how far each community has come, and whom it has still to ask"
    with scenarios, test_tabs {
  play(() => {
    tab = full_survey().carmen.open_tab("/communities")
    expect tab.texts(css("tbody tr", showing: " of ")) == [
      "Amaru ana 2 30 2 of 2",
      "Huilloc No teacher yet 1 140 2 of 2",
      "Paru Paru No teacher yet 1 100 0 of 2",
      "Viacha No teacher yet 1 60 1 of 2",
    ]

    tab.click("Paru Paru")
    expect tab.texts(in_card(1, ".counts")) == ["0 of 50 0 of 50 not asked"]
    expect tab.texts(css(".slope-card footer")) == ["Still to ask: children", "No answers yet"]
    expect tab.count(css(".finding")) == 0 and tab.count(css(".main")) == 0

    tab.click("More")
    tab.click("Delete")
    tab.click(role(:button, "Delete"))
    expect tab.screen().contains("This community has tallies, so it can't be deleted")
  })
}
