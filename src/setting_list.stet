// The coordinator's list of everyday settings, which every teacher may read.
import server/backend { User }
import ../share/symbols { Symbol }
import ./state { Name, State }

pub data SettingLabel { name: Name, quechua_name: Name?, symbol: Symbol = :talk }
pub data ListedSetting { key id: Text, label: SettingLabel, is_retired: Bool }

fn label_of(saved: state.Setting) -> SettingLabel {
  SettingLabel { name: saved.name, quechua_name: saved.quechua_name, symbol: saved.symbol }
}

// Every setting, retired or not, in the coordinator's order.
pub fn in_order(db: State) -> List<ListedSetting> {
  db.settings.all().to_list().sorted_by(((_, saved)) => saved.position).map(((id, saved)) => {
    ListedSetting { id, label: label_of(saved), is_retired: saved.is_retired }
  })
}

export query all(_: User, db: State) -> List<ListedSetting> { in_order(db) }
