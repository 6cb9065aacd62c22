// The coordinator's list of everyday settings, which every teacher may read.
import calls { Edit }
import server/backend { Staff, Tx, User }
import ../share/spelling
import ../share/symbols { Symbol }
import ./state { Name, Setting, State }

pub data SettingLabel { name: Name, quechua_name: Name?, symbol: Symbol = :talk }
pub data ListedSetting { key id: Text, label: SettingLabel, is_retired: Bool }

fn label_of(saved: Setting) -> SettingLabel {
  SettingLabel { name: saved.name, quechua_name: saved.quechua_name, symbol: saved.symbol }
}

pub spec fn is_as_saved(db: State, listed: ListedSetting) -> Bool {
  db.settings.row(listed.id) is some(saved)
    and listed.label.name == saved.name
    and listed.is_retired == saved.is_retired
}

// Every setting, retired or not, in the coordinator's order.
pub fn in_order(db: State) -> List<ListedSetting> {
  claim every listed in result { is_as_saved(db, listed) }
  claim every id: Text {
    if db.settings.row(id) is not none {
      any listed in result { listed.id == id }
    }
  }

  rows = db.settings.all().to_list().sorted_by(((_, saved)) => saved.position)
  rows.map(((id, saved)) => ListedSetting {
    id,
    label: label_of(saved),
    is_retired: saved.is_retired,
  })
}

pub spec fn is_in_use(db: State, id: Str, label: SettingLabel) -> Bool {
  db.settings.row(id) is some(saved) and not saved.is_retired and label.name == saved.name
}

// The settings that teachers ask about.
pub fn in_use(db: State) -> List<ListedSetting> {
  claim every listed in result { is_in_use(db, listed.id, listed.label) }
  claim every id: Text {
    if db.settings.row(id)?.is_retired == false {
      any listed in result { listed.id == id }
    }
  }

  in_order(db).filter(setting => not setting.is_retired)
}

export query current(_: User, db: State) -> List<ListedSetting> { in_use(db) }

export query all(_: Staff, db: State) -> List<ListedSetting> { in_order(db) }

export mutation add(_: Staff, edit db: State, edit tx: Tx, label: SettingLabel) -> Text {
  id = tx.new_id()
  check_name_is_free(db, id, label.name)
  SettingLabel { name, quechua_name, symbol } = label
  db.settings.insert(id, Setting { name, quechua_name, symbol, position: db.settings.size() })
  id
}

export mutation relabel(
  _: Staff,
  edit db: State,
  id: Text,
  change: Edit<SettingLabel>,
) -> SettingLabel {
  saved = find(db, id)
  label = change.over(label_of(saved))

  // An earlier release may have saved another setting whose name now counts as the same.
  if label.name != saved.name { check_name_is_free(db, id, label.name) }
  SettingLabel { name, quechua_name, symbol } = label
  db.settings.put(id, Setting { ..saved, name, quechua_name, symbol })
  label
}

// A retired setting leaves the forms and the slopes. Its answers stay, for when it's brought back.
export mutation set_retired(_: Staff, edit db: State, id: Text, is_retired: Bool) {
  db.settings.put(id, Setting { ..find(db, id), is_retired })
}

// Puts a setting just before another, or else last.
export mutation move(_: Staff, edit db: State, id: Text, before: Text?) {
  var order = in_order(db).map(setting => setting.id).filter(other => other != id)
  order.insert(order.find_where(other => other == before) else order.size, id)
  for position, moved in order {
    db.settings.put(moved, Setting { ..find(db, moved), position })
  }
}

fn find(db: State, id: Str) -> Setting {
  db.settings.get(id) else fail calls.not_found("There's no such setting.")
}

fn check_name_is_free(db: State, id: Str, name: Str) {
  for other in in_order(db) {
    if other.id == id or spelling.name_key(other.label.name) != spelling.name_key(name) { continue }
    if other.is_retired {
      fail calls.invalid("A retired setting has that name. Bring it back instead.", field: "name")
    }

    fail calls.invalid("There's already a setting with that name.", field: "name")
  }
}
