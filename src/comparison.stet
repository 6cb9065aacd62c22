// What changed from one round to another. Different communities take part in each, so a setting is
// compared over just those that entered its slope in both.
import calls
import server/backend { User }
import ../share/changes { Change }
import ../share/counts { Counts, is_complete }
import ./access
import ./communities { Place }
import ./recount
import ./roles { Role }
import ./rounds { ShownRound }
import ./setting_list { ListedSetting, SettingLabel }
import ./state { Round, State }
import ./totals

pub data ComparedCommunity { key id: Text, place: Place, change: Change }
pub data LeftOutCommunity { key id: Text, place: Place }

// The lists have only communities that the user may see, and only a coordinator gets `pooled`.
pub data ComparedSetting {
  key id: Text,
  label: SettingLabel,
  pooled: Change?,
  compared: List<ComparedCommunity>,
  left_out: List<LeftOutCommunity>,
}

pub data Comparison { earlier: ShownRound, later: ShownRound, settings: List<ComparedSetting> }

// Compares two rounds, given in either order, or else the latest two. This is none until there's a
// second round.
export query between(user: User, db: State, from: Round? = none, to: Round? = none) -> Comparison? {
  spec one = from else (db.latest_round() - 1)
  spec other = to else db.latest_round()
  claim succeeds
    == (db.latest_round() == 1 or (one != other and max(one, other) <= db.latest_round()))
  claim if succeeds { (result is none) == (db.latest_round() == 1) }
  claim if succeeds and result is some(shown) {
    shown.earlier.number == min(one, other)
      and shown.later.number == max(one, other)
      and are_right(shown.settings, db, user, (shown.earlier.number, shown.later.number))
  }

  if db.latest_round() == 1 { return none }
  (first, second): (Round, Round) = (from else (db.latest_round() - 1), db.or_latest(to))
  (earlier, later): (Round, Round) = (min(first, second), max(first, second))
  rounds.check_started(db, later)
  if earlier == later {
    fail calls.not_found("A round can't be compared with itself.")
  }

  Comparison {
    earlier: rounds.shown(db, earlier),
    later: rounds.shown(db, later),
    settings: compare_settings(db, user, (earlier, later)),
  }
}

// The earlier round, and the later.
type Pair = (Round, Round)

// One community's counts in both rounds, for one setting or for each.
data Counted<T> { id: Text, place: Place, earlier: T, later: T }

fn compare_settings(db: State, user: User, pair: Pair) -> List<ComparedSetting> {
  claim succeeds and are_right(result, db, user, pair)

  settings = setting_list.in_use(db)
  visible = count_communities(db, user, pair, settings)
  List.filled_by(settings.size, i => {
    counted = visible.map(it => Counted {
      id: it.id,
      place: it.place,
      earlier: it.earlier[i],
      later: it.later[i],
    })

    prove are_the_counts(counted, db, user, pair, settings[i].id)
    shown = compare(user, settings[i], counted)
    proof lists_the_right_communities(shown, counted, db, user, pair)
    shown
  })
}

fn count_communities(
  db: State,
  user: User,
  pair: Pair,
  settings: [ListedSetting],
) -> List<Counted<List<Counts>>> {
  claim succeeds and result.all_distinct(it => it.id)
  claim succeeds and every one in result {
    access.is_open_to(db, user, one.id)
      and db.communities.row(one.id)?.name == one.place.name
      and recount.are_its_counts_in(db, pair.0, one.id, settings, one.earlier)
      and recount.are_its_counts_in(db, pair.1, one.id, settings, one.later)
  }

  claim succeeds and every id: Text {
    if access.is_open_to(db, user, id) {
      any one in result { one.id == id }
    }
  }

  access.communities(db, user).map(((id, saved)) => Counted {
    id,
    place: communities.place_of(saved),
    earlier: totals.in_each(db, pair.0, user, id, settings),
    later: totals.in_each(db, pair.1, user, id, settings),
  })
}

// `counted` is in the order of the names, which the sort keeps wherever the changes are equal.
fn compare(user: User, setting: ListedSetting, counted: [Counted<Counts>]) -> ComparedSetting {
  claim result.id == setting.id and result.label == setting.label
  claim result.has_each_in_its_list(counted) and result.pools_the_compared(user)
  claim if counted.all_distinct(it => it.id) { result.compared.all_distinct(it => it.id) }

  in_both = counted.filter(it => is_complete(it.earlier) and is_complete(it.later))
  compared = in_both
    .map(it => ComparedCommunity {
      id: it.id,
      place: it.place,
      change: Change { earlier: it.earlier, later: it.later },
    })
    .sorted_by(it => it.change.points(:children))

  in_one = counted.filter(it => is_complete(it.earlier) != is_complete(it.later))
  ComparedSetting {
    id: setting.id,
    label: setting.label,
    pooled: if access.may_see_pooled_changes(user) {
      changes.pool(compared.map(it => it.change))
    } else {
      none
    },
    compared,
    left_out: in_one.map(it => LeftOutCommunity { id: it.id, place: it.place }),
  }
}

// ## What the claims mean

spec fn are_right(shown: [ComparedSetting], db: State, user: User, pair: Pair) -> Bool {
  (every setting in shown {
    setting_list.is_in_use(db, setting.id, setting.label)
      and setting.compares_those_in_both(db, user, pair)
      and setting.leaves_out_those_in_one(db, user, pair)
      and setting.pools_the_compared(user)
  })
    and every id: Text {
      if db.settings.row(id)?.is_retired == false {
        any setting in shown { setting.id == id }
      }
    }
}

// In how many of the two rounds a community entered this setting's slope.
spec fn ComparedSetting.times_entered(self, db: State, pair: Pair, community_id: Str) -> Int {
  (if recount.has_entered(db, pair.0, community_id, @id) { 1 } else { 0 })
    + (if recount.has_entered(db, pair.1, community_id, @id) { 1 } else { 0 })
}

// Each is listed once, with its own name and counts.
spec fn ComparedSetting.compares_those_in_both(self, db: State, user: User, pair: Pair) -> Bool {
  @compared.all_distinct(it => it.id)
    and (every listed in @compared {
      db.communities.row(listed.id)?.name == listed.place.name
        and recount.are_its_counts(db, pair.0, listed.id, @id, listed.change.earlier)
        and recount.are_its_counts(db, pair.1, listed.id, @id, listed.change.later)
    })
    and every id: Text {
      (access.is_open_to(db, user, id) and @times_entered(db, pair, id) == 2)
        == (any listed in @compared { listed.id == id })
    }
}

spec fn ComparedSetting.leaves_out_those_in_one(self, db: State, user: User, pair: Pair) -> Bool {
  (every listed in @left_out { db.communities.row(listed.id)?.name == listed.place.name })
    and every id: Text {
      (access.is_open_to(db, user, id) and @times_entered(db, pair, id) == 1)
        == (any listed in @left_out { listed.id == id })
    }
}

// Both of the pool's slopes come from the same communities, and a teacher gets neither.
spec fn ComparedSetting.pools_the_compared(self, user: User) -> Bool {
  is_due = user.role >= Role.coordinator.rank() and not @compared.is_empty()
  sums = @pooled else return not is_due
  parts = @compared.map(it => it.change)
  is_due
    and changes.is_total(sums.earlier, parts.map(it => it.earlier))
    and changes.is_total(sums.later, parts.map(it => it.later))
}

// ## Steps of the proof

// There's one for each community that the user may see, with its own name and counts.
spec fn are_the_counts(
  counted: [Counted<Counts>],
  db: State,
  user: User,
  pair: Pair,
  setting_id: Str,
) -> Bool {
  counted.all_distinct(it => it.id)
    and (every one in counted {
      access.is_open_to(db, user, one.id)
        and db.communities.row(one.id)?.name == one.place.name
        and recount.are_its_counts(db, pair.0, one.id, setting_id, one.earlier)
        and recount.are_its_counts(db, pair.1, one.id, setting_id, one.later)
    })
    and every id: Text {
      if access.is_open_to(db, user, id) {
        any one in counted { one.id == id }
      }
    }
}

// Whether each of these is in the list where it belongs, and nothing else is. The order within a
// list is only tested.
spec fn ComparedSetting.has_each_in_its_list(self, counted: [Counted<Counts>]) -> Bool {
  (every listed in @compared {
    any one in counted {
      one.id == listed.id
        and one.place == listed.place
        and one.earlier == listed.change.earlier
        and one.later == listed.change.later
    }
  })
    and (every listed in @left_out {
      any one in counted {
        one.id == listed.id
          and one.place == listed.place
          and is_complete(one.earlier) != is_complete(one.later)
      }
    })
    and (every one in counted {
      if is_complete(one.earlier) and is_complete(one.later) {
        any listed in @compared { listed.id == one.id }
      }
    })
    and every one in counted {
      if is_complete(one.earlier) != is_complete(one.later) {
        any listed in @left_out { listed.id == one.id }
      }
    }
}

proof fn lists_the_right_communities(
  shown: ComparedSetting,
  counted: [Counted<Counts>],
  db: State,
  user: User,
  pair: Pair,
) {
  require are_the_counts(counted, db, user, pair, shown.id)
  require shown.has_each_in_its_list(counted) and shown.compared.all_distinct(it => it.id)
  claim shown.compares_those_in_both(db, user, pair)
  claim shown.leaves_out_those_in_one(db, user, pair)

  prove every one in counted {
    is_complete(one.earlier) == recount.has_entered(db, pair.0, one.id, shown.id)
      and is_complete(one.later) == recount.has_entered(db, pair.1, one.id, shown.id)
  }
}
