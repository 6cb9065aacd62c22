import test_tabs { css, role }
import server/scenarios { TestClient, becomes_true }
import ./account { signed_in }
import ./main { play }
import ./people { invited }

pub fn add_community(coordinator: TestClient, name: Name, district: Name? = none) -> Text {
  coordinator.send(Server.communities.add(Place { name, district }))
}

// Invites a teacher to a community, and returns them with their account's id.
pub fn teacher_in(community_id: Str, name: Str) -> (TestClient, Text) {
  (teacher, id) = invited(name)
  signed_in("carmen").send(Server.communities.add_teacher(community_id, id))
  (teacher, id)
}

test "a coordinator adds a community, gives it a teacher, renames it and deletes it"
    with scenarios, test_tabs {
  play(() => {
    (tab, (ana, _)) = (signed_in("carmen").open_tab("/communities"), invited("ana"))
    tab.click("Add a community")
    tab.type("Name", "Amaru")
    tab.type("District (optional)", "Pisac")
    tab.click("Save")
    tab.type("Add a teacher", "an")
    tab.press("enter")
    tab.click("More")
    tab.click("Rename")
    tab.type("Name", "Amaru Alto")
    tab.click("Save")
    expect ana.open_tab("/communities").texts(css("td a")) == ["Amaru Alto"]

    tab.click("More")
    tab.click("Delete")
    tab.click(role(:button, "Delete"))
    expect tab.has_text(css(".empty"), "There are no communities yet.")
    expect ana.send(Server.communities.list()).is_empty()
  })
}

test "a teacher sees only their own communities, and only while they teach there"
    with scenarios, test_tabs {
  play(() => {
    carmen = signed_in("carmen")
    (amaru, viacha) = (add_community(carmen, "Amaru"), add_community(carmen, "Viacha"))
    (ana, _) = teacher_in(amaru, "ana")
    expect ana.send(Server.communities.list()).map(it => it.id) == [amaru]
    expect ana.send(Server.communities.one(viacha)) fails e and e.kind is :not_found

    tab = ana.open_tab("/communities/{amaru}")
    expect not tab.is_visible("More") and not tab.is_visible("Remove ana")
    carmen.open_tab("/communities/{amaru}").click("Remove ana")
    expect becomes_true(15s, () => tab.has_text(css("h1"), "isn't one of yours"))
  })
}

test "a teacher can't change a community, or who teaches there" with scenarios {
  play(() => {
    carmen = signed_in("carmen")
    (amaru, viacha) = (add_community(carmen, "Amaru"), add_community(carmen, "Viacha"))
    (ana, ana_id) = teacher_in(amaru, "ana")
    seen = ana.send(Server.communities.one(amaru))
    for reply in [
      ana.post_call(Server.communities.add(Place { name: "Paru Paru", district: none })),
      ana.post_call(Server.communities.rename(amaru, Edit.of(seen.place, seen.place))),
      ana.post_call(Server.communities.delete(Seen.of(seen))),
      ana.post_call(Server.communities.add_teacher(viacha, ana_id)),
      ana.post_call(Server.communities.remove_teacher(amaru, ana_id)),
    ] {
      expect reply.status() == 403
    }
  })
}

test "two communities share a name only if their districts differ" with scenarios {
  play(() => {
    carmen = signed_in("carmen")
    _ = (add_community(carmen, "Amaru", "Pisac"), add_community(carmen, "Amaru", "Lamay"))
    expect add_community(carmen, "amaru ", "PISAC") fails e and e.field == "name"
  })
}
