// The figures that the slopes are drawn from. They're worked out from the tallies at each call, so
// there's no saved total to go stale.
import calls
import server/backend { User }
import ../share/counts { Counts }
import ./access
import ./communities { Place }
import ./pooling { Pooled }
import ./setting_list { ListedSetting, SettingLabel }
import ./sheet { Sheet }
import ./state { State }

pub data PooledSetting { key id: Text, label: SettingLabel, pooled: Pooled? }
pub data SettingCounts { key id: Text, label: SettingLabel, counts: Counts }
pub data CommunityCounts { key id: Text, place: Place, counts: Counts }
pub data SettingFigures { setting: PooledSetting, communities: List<CommunityCounts> }

// Every setting that's in use, in the coordinator's order.
export query pooled(user: User, db: State) -> List<PooledSetting> {
  with_pools(db, user, setting_list.in_use(db))
}

fn with_pools(db: State, user: User, settings: [ListedSetting]) -> List<PooledSetting> {
  pools = access.pooled(db, user, settings.map(setting => setting.id))
  List.filled_by(settings.size, i => PooledSetting {
    id: settings[i].id,
    label: settings[i].label,
    pooled: pools[i],
  })
}

// One community's own figures, in the same settings. There are none until one is chosen.
export query of_community(user: User, db: State, id: Text?) -> List<SettingCounts> {
  sheets = sheets_of(db, user, id else return [])
  setting_list.in_use(db).map(setting => SettingCounts {
    id: setting.id,
    label: setting.label,
    counts: sheet.add_up(sheets, setting.id),
  })
}

export query of_setting(user: User, db: State, id: Text) -> SettingFigures {
  found = in_detail(db, user, setting_list.in_use(db).filter(setting => setting.id == id))
  found.first() else fail calls.not_found("That setting isn't in use.")
}

export query of_every_setting(user: User, db: State) -> List<SettingFigures> {
  in_detail(db, user, setting_list.in_use(db))
}

// Each setting's pooled slope, with the figures of each community that the user may see.
fn in_detail(db: State, user: User, settings: [ListedSetting]) -> List<SettingFigures> {
  var all =
    with_pools(db, user, settings).map(setting => SettingFigures { setting, communities: [] })
  for (id, saved) in access.communities(db, user) {
    (place, sheets) = (communities.place_of(saved), sheets_of(db, user, id))
    for edit figures in all {
      counts_here = sheet.add_up(sheets, figures.setting.id)
      figures.communities.push(CommunityCounts { id, place, counts: counts_here })
    }
  }

  all
}

// How far one community has come.
pub data Coverage {
  key id: Text,
  tallies: Int,
  people_asked: Int,
  slopes_entered: Int,
  settings: Int,
}

export query coverage(user: User, db: State) -> List<Coverage> {
  in_use = setting_list.in_use(db)
  access.communities(db, user).map(((id, _)) => {
    sheets = sheets_of(db, user, id)
    Coverage {
      id,
      tallies: sheets.size,
      people_asked: sheets.sum(
        it => Int(it.asked.grandparents) + it.asked.parents + it.asked.children
      ),
      slopes_entered: in_use.count(setting => counts.is_complete(sheet.add_up(sheets, setting.id))),
      settings: in_use.size,
    }
  })
}

fn sheets_of(db: State, user: User, community_id: Str) -> List<Sheet> {
  access.tallies(db, user, community_id).map(tally => tally.sheet)
}
