// The figures that the slopes are drawn from. They're worked out from the tallies at each call, so
// there's no saved total to go stale. Each query is for the round that was chosen, or else the
// latest. A screen's query is for the district that it requests, or else for all of them.
//
// In `pooled` and `of_setting`, `asked` is that district. Callers send it by that name, so it
// stays. Everywhere else, `asked` is a number of people.
import calls
import server/backend { User }
import ../share/counts { Counts }
import ./access
import ./communities { Place }
import ./districts
import ./pooling { Pooled }
import ./recount
import ./setting_list { ListedSetting, SettingLabel }
import ./sheet { Sheet }
import ./state { DistrictId, Round, State }
import ./totals

// It says which round and district it's from, since a page may have moved on to another.
pub data PooledSetting {
  key id: Text,
  label: SettingLabel,
  round: Round,
  is_finished: Bool,
  district: DistrictId?,
  pooled: Pooled?,
}

pub data SettingCounts { key id: Text, label: SettingLabel, counts: Counts }
pub data CommunityCounts { key id: Text, place: Place, counts: Counts }
pub data SettingFigures { setting: PooledSetting, communities: List<CommunityCounts> }

// Every setting that's in use, in the coordinator's order.
export query pooled(
  user: User,
  db: State,
  chosen: Round? = none,
  asked: DistrictId? = none,
) -> List<PooledSetting> {
  spec round = chosen else db.latest_round()
  spec district = districts.or_all(db, user, asked)
  claim succeeds and every setting in result { setting.is_right(db, round, district, user) }
  claim succeeds and leave_no_setting_out(db, result.map(setting => setting.id))

  with_pools(
    db,
    db.or_latest(chosen),
    districts.or_all(db, user, asked),
    user,
    setting_list.in_use(db),
  )
}

fn with_pools(
  db: State,
  round: Round,
  district: DistrictId?,
  user: User,
  settings: [ListedSetting],
) -> List<PooledSetting> {
  claim result.size == settings.size
  claim every i in 0..result.size {
    result[i].is_of(settings[i]) and result[i].has_its_pool(db, round, district, user)
  }

  pools = access.pooled(db, round, district, user, settings.map(setting => setting.id))
  List.filled_by(settings.size, i => PooledSetting {
    id: settings[i].id,
    label: settings[i].label,
    round,
    is_finished: db.finished_on(round) is not none,
    district,
    pooled: pools[i],
  })
}

// One community's own figures, in the same settings. There are none until one is chosen.
export query of_community(
  user: User,
  db: State,
  id: Text?,
  chosen: Round? = none,
) -> List<SettingCounts> {
  spec round = chosen else db.latest_round()
  claim if id is some(community_id) { succeeds == access.is_open_to(db, user, community_id) }
  claim if succeeds and id is some(community_id) {
    every setting in result {
      setting_list.is_in_use(db, setting.id, setting.label)
        and recount.are_its_counts(db, round, community_id, setting.id, setting.counts)
    }
  }

  claim if succeeds and id is not none {
    leave_no_setting_out(db, result.map(setting => setting.id))
  }

  community_id = id else return []
  settings = setting_list.in_use(db)
  sums = totals.in_each(db, db.or_latest(chosen), user, community_id, settings)
  List.filled_by(settings.size, i => SettingCounts {
    id: settings[i].id,
    label: settings[i].label,
    counts: sums[i],
  })
}

export query of_setting(
  user: User,
  db: State,
  id: Text,
  chosen: Round? = none,
  asked: DistrictId? = none,
) -> SettingFigures {
  spec round = chosen else db.latest_round()
  spec district = districts.or_all(db, user, asked)
  claim succeeds == (db.settings.row(id)?.is_retired == false)
  claim if succeeds {
    result.setting.id == id
      and result.setting.is_right(db, round, district, user)
      and result.has_their_communities(db, round, district, user)
  }

  found = in_detail(
    db,
    db.or_latest(chosen),
    districts.or_all(db, user, asked),
    user,
    setting_list.in_use(db).filter(setting => setting.id == id),
  )
  found.first() else fail calls.not_found("That setting isn't in use.")
}

// This is for a spreadsheet, which is already named for its district. So one that has just lost its
// last community has no figures, and doesn't get everyone's.
export query of_every_setting(
  user: User,
  db: State,
  chosen: Round? = none,
  district: DistrictId? = none,
) -> List<SettingFigures> {
  spec round = chosen else db.latest_round()
  claim succeeds and every figures in result {
    figures.setting.is_right(db, round, district, user)
      and figures.has_their_communities(db, round, district, user)
  }

  claim succeeds and leave_no_setting_out(db, result.map(figures => figures.setting.id))

  in_detail(db, db.or_latest(chosen), district, user, setting_list.in_use(db))
}

// Each setting's pooled slope, with the figures of each of the district's communities that the user
// may see.
fn in_detail(
  db: State,
  round: Round,
  district: DistrictId?,
  user: User,
  settings: [ListedSetting],
) -> List<SettingFigures> {
  claim succeeds and result.size == settings.size
  claim succeeds and every i in 0..result.size {
    result[i].setting.is_of(settings[i])
      and result[i].setting.has_its_pool(db, round, district, user)
      and result[i].has_their_communities(db, round, district, user)
  }

  visible = open_communities(db, round, district, user)
  with_pools(db, round, district, user, settings).map(setting => {
    listed = visible.map(((id, place, sheets)) => CommunityCounts {
      id,
      place,
      counts: totals.of_sheets(db, round, id, sheets, setting.id),
    })

    figures = SettingFigures { setting, communities: listed }
    prove figures.has_their_communities(db, round, district, user)
    figures
  })
}

fn open_communities(
  db: State,
  round: Round,
  district: DistrictId?,
  user: User,
) -> List<(Text, Place, List<Sheet>)> {
  claim succeeds and every (id, place, sheets) in result {
    access.is_open_to(db, user, id)
      and recount.is_in(db, id, district)
      and db.communities.row(id)?.name == place.name
      and recount.are_its_sheets(db, round, id, sheets)
  }

  claim succeeds and every id: Text {
    if access.is_open_to(db, user, id) and recount.is_in(db, id, district) {
      any listed in result { listed.0 == id }
    }
  }

  access.communities(db, user).filter(((id, _)) => db.is_in(id, district)).map(((id, saved)) => {
    (id, communities.place_of(saved), access.sheets_of(db, round, user, id))
  })
}

// How far one community has come.
pub data Coverage {
  key id: Text,
  tallies: Int,
  people_asked: Int,
  slopes_entered: Int,
  settings: Int,
}

export query coverage(user: User, db: State, chosen: Round? = none) -> List<Coverage> {
  spec round = chosen else db.latest_round()
  claim succeeds and every row in result {
    access.is_open_to(db, user, row.id)
      and row.tallies == recount.tallies_of(db, round, row.id).size
  }

  in_use = setting_list.in_use(db)
  access.communities(db, user).map(((id, _)) => {
    sheets = access.sheets_of(db, db.or_latest(chosen), user, id)
    Coverage {
      id,
      tallies: sheets.size,
      people_asked: sheets.sum(
        it => Int(it.asked.grandparents) + it.asked.parents + it.asked.children
      ),
      slopes_entered: in_use.count(setting => counts.is_complete(sheet.add_up(sheets, setting.id))),
      settings: in_use.size,
    }
  })
}

// ## What the claims mean

spec fn leave_no_setting_out(db: State, ids: [Text]) -> Bool {
  every id: Text {
    if db.settings.row(id)?.is_retired == false { ids.has(id) }
  }
}

spec fn PooledSetting.is_right(
  self,
  db: State,
  round: Round,
  district: DistrictId?,
  user: User,
) -> Bool {
  setting_list.is_in_use(db, @id, @label) and @has_its_pool(db, round, district, user)
}

spec fn PooledSetting.is_of(self, setting: ListedSetting) -> Bool {
  @id == setting.id and @label == setting.label
}

// It has the pool that the user is due, and says truly which round and district that's from.
spec fn PooledSetting.has_its_pool(
  self,
  db: State,
  round: Round,
  district: DistrictId?,
  user: User,
) -> Bool {
  @round == round
    and @is_finished == (db.finished_on(round) is not none)
    and @district == district
    and recount.is_its_pool(db, round, district, user, @id, @pooled)
}

// It lists just the district's communities that the user may see, each with its own name and
// counts.
spec fn SettingFigures.has_their_communities(
  self,
  db: State,
  round: Round,
  district: DistrictId?,
  user: User,
) -> Bool {
  (every listed in @communities {
    access.is_open_to(db, user, listed.id)
      and recount.is_in(db, listed.id, district)
      and db.communities.row(listed.id)?.name == listed.place.name
      and recount.are_its_counts(db, round, listed.id, @setting.id, listed.counts)
  })
    and every id: Text {
      if access.is_open_to(db, user, id) and recount.is_in(db, id, district) {
        any listed in @communities { listed.id == id }
      }
    }
}
