import test_tabs { BrowserTab, css }
import server/scenarios { TestClient, wait }
import ./account { signed_in }
import ./main { play }
import ./people { invited }

pub fn add_setting(coordinator: TestClient, name: Name, symbol: Symbol = :talk) -> Text {
  coordinator.send(Server.setting_list.add(SettingLabel { name, quechua_name: none, symbol }))
}

fn names_in_use(client: TestClient) -> List<Text> {
  client.send(Server.setting_list.current()).map(setting => Text(setting.label.name))
}

fn names_shown(tab: BrowserTab) -> List<Text> { tab.texts(css(".setting-name b")) }

test "a coordinator takes a suggestion, adds a setting of their own, and respells one"
    with scenarios, test_tabs {
  play(() => {
    tab = signed_in("carmen").open_tab("/settings")
    expect tab.has_text(css(".empty"), "There are no settings yet.")
    tab.click("Add Meals")
    expect not tab.is_visible("Add Meals")

    tab.click("Add a setting")
    tab.type("Name", "Herding")
    tab.click("Paw")
    tab.click("Save")
    tab.click("Edit Meals")
    tab.type("Name in Quechua (optional)", "Mikuy")
    tab.click("Save")
    expect tab.texts(css(".setting-name")) == ["Meals Mikuy", "Herding"]
    expect signed_in("carmen").send(Server.setting_list.all())[1].label.symbol is :herd
  })
}

test "two settings can't share a name, even if one is retired" with scenarios, test_tabs {
  play(() => {
    carmen = signed_in("carmen")
    (meals, _) = (add_setting(carmen, "Meals"), add_setting(carmen, "Market"))
    tab = carmen.open_tab("/settings")
    tab.click("Edit Market")
    tab.type("Name", " MEALS")
    tab.click("Save")
    expect tab.is_visible("There's already a setting with that name.")

    carmen.send(Server.setting_list.set_retired(meals, true))
    expect add_setting(carmen, "meals") fails e and e.message.contains("Bring it back instead.")
  })
}

test "a retired setting leaves the teachers' list, and comes back in its place"
    with scenarios, test_tabs {
  play(() => {
    (carmen, (ana, _)) = (signed_in("carmen"), invited("ana"))
    _ = (add_setting(carmen, "Meals"), add_setting(carmen, "Market"))
    tab = carmen.open_tab("/settings")
    tab.click("Retire Meals")
    expect names_in_use(ana) == ["Market"] and tab.texts(css(".retired b")) == ["Meals"]
    tab.click("Bring back Meals")
    expect names_in_use(ana) == ["Meals", "Market"]
  })
}

test "a moved setting shows in its new place at once, and stays there" with scenarios, test_tabs {
  play(() => {
    carmen = signed_in("carmen")
    for name in ["Meals", "Market", "Phone"] { _ = add_setting(carmen, name) }
    tab = carmen.open_tab("/settings")
    tab.set_network(:late_request(2s))
    tab.focus("Move Meals")
    for key in ["space", "down", "space"] { tab.press(key) }
    expect names_shown(tab) == ["Market", "Meals", "Phone"]
    wait(10s)
    expect names_in_use(carmen) == ["Market", "Meals", "Phone"]

    market = copy carmen.send(Server.setting_list.all())[0].id
    carmen.send(Server.setting_list.move(market, none))
    _ = add_setting(carmen, "School")
    expect names_in_use(carmen) == ["Meals", "Phone", "Market", "School"]
  })
}

test "the field sheet has a row for each setting in use" with scenarios, test_tabs {
  play(() => {
    carmen = signed_in("carmen")
    ids = ["Meals", "Market", "Phone"].map(name => add_setting(carmen, name))
    carmen.send(Server.setting_list.set_retired(ids[1], true))
    tab = invited("ana").0.open_tab("/")
    tab.click("Field sheet")
    expect tab.texts(css("th[scope=row]")) == ["People asked", "Meals", "Phone"]
  })
}
