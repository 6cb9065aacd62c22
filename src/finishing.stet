// Finishing a round, after which its tallies never change.
import calls
import server/backend { Staff, Tx, User }
import ../share/calendar
import ../share/counts
import ./access
import ./communities { Place }
import ./recount
import ./rounds
import ./setting_list
import ./state { Round, State }
import ./totals

pub data MissingCommunity { key id: Text, place: Place }

// Each community that's missing from any slope in use, for the confirmation to name.
export query missing(staff: Staff, db: State, round: Round) -> List<MissingCommunity> {
  claim succeeds and every id: Text {
    is_to_be_named(db, round, User.of_staff(staff), id)
      == (any listed in result { listed.id == id })
  }

  user = User.of_staff(staff)
  access.communities(db, user)
    .filter(((id, _)) => lacks_answers(db, round, user, id))
    .map(((id, saved)) => MissingCommunity { id, place: communities.place_of(saved) })
}

fn lacks_answers(db: State, round: Round, user: User, community_id: Text) -> Bool {
  claim succeeds == access.is_open_to(db, user, community_id)
  claim if succeeds { result == is_to_be_named(db, round, user, community_id) }

  settings = setting_list.in_use(db)
  sums = totals.in_each(db, round, user, community_id, settings)
  prove every i in 0..sums.size {
    counts.is_complete(sums[i]) == recount.has_entered(db, round, community_id, settings[i].id)
  }

  not sums.all(counts.is_complete)
}

// `round` and `named_ids` are the round and the communities that the confirmation named. It may
// have been open for a while, and this can't be undone.
export mutation finish(
  staff: Staff,
  edit db: State,
  edit tx: Tx,
  round: Round,
  named_ids: List<Text>,
) {
  spec all_were_named = every id: Text {
    if is_to_be_named(old db, round, User.of_staff(staff), id) { named_ids.has(id) }
  }

  claim if (old db).is_under_way(round) {
    succeeds == ((old db).has_tallies(round) and all_were_named)
      and if succeeds { db.finished_on(round) == calendar.today(old tx.now) }
  } else {
    succeeds == (round <= (old db).latest_round()) and identical(db, old db)
  }

  rounds.check_started(db, round)
  if not db.is_under_way(round) { return }
  if not db.has_tallies(round) {
    fail calls.invalid("There are no tallies yet, so the round can't be finished.")
  }

  if missing(staff, db, round).any(community => not named_ids.has(community.id)) {
    fail calls.invalid(
      "The round hasn't been finished, since another community is now missing from a slope. Try again to see which."
    )
  }

  db.latest_finished_on = calendar.today(tx.now)
}

// Whether some slope in use lacks this community. Every community is open to a coordinator.
spec fn is_to_be_named(db: State, round: Round, user: User, community_id: Str) -> Bool {
  access.is_open_to(db, user, community_id) and any setting_id: Text {
    db.settings.row(setting_id)?.is_retired == false
      and not recount.has_entered(db, round, community_id, setting_id)
  }
}
