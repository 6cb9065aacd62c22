// Finishing the survey, after which its tallies never change.
import calls
import time
import server/backend { Staff, Tx, User }
import ../share/calendar
import ../share/counts
import ./access
import ./communities { Place }
import ./figures
import ./recount
import ./state { State }

pub data MissingCommunity { key id: Text, place: Place }

// This is none until the survey is finished.
export query day(_: User, db: State) -> time.Date? { db.finished_on }

// Each community that's missing from any slope in use, for the confirmation to name.
export query missing(staff: Staff, db: State) -> List<MissingCommunity> {
  claim succeeds and every id: Text {
    is_to_be_named(db, User.of_staff(staff), id) == (any listed in result { listed.id == id })
  }

  user = User.of_staff(staff)
  access.communities(db, user)
    .filter(((id, _)) => lacks_answers(db, user, id))
    .map(((id, saved)) => MissingCommunity { id, place: communities.place_of(saved) })
}

fn lacks_answers(db: State, user: User, community_id: Text) -> Bool {
  claim succeeds == access.is_open_to(db, user, community_id)
  claim if succeeds { result == is_to_be_named(db, user, community_id) }

  settings = figures.of_community(user, db, community_id)
  prove every setting in settings {
    counts.is_complete(setting.counts) == recount.has_entered(db, community_id, setting.id)
  }

  settings.any(setting => not counts.is_complete(setting.counts))
}

// `named_ids` are the communities that the confirmation named. It may have been open for a while,
// and this can't be undone.
export mutation finish(staff: Staff, edit db: State, edit tx: Tx, named_ids: List<Text>) {
  spec all_were_named = every id: Text {
    if is_to_be_named(old db, User.of_staff(staff), id) { named_ids.has(id) }
  }

  claim if (old db).finished_on is not none {
    succeeds and identical(db, old db)
  } else {
    succeeds == ((old db).tallies.size() > 0 and all_were_named)
      and if succeeds { db.finished_on == calendar.today(old tx.now) }
  }

  if db.finished_on is not none { return }
  if db.tallies.size() == 0 {
    fail calls.invalid("There are no tallies yet, so the survey can't be finished.")
  }

  if missing(staff, db).any(community => not named_ids.has(community.id)) {
    fail calls.invalid(
      "The survey hasn't been finished, since another community is now missing from a slope. Try again to see which."
    )
  }

  db.finished_on = calendar.today(tx.now)
}

pub fn check_unfinished(db: State) {
  if db.finished_on is not none {
    fail calls.forbidden("The survey is finished, so no tally can be added, corrected or removed.")
  }
}

// Whether some slope in use lacks this community. Every community is open to a coordinator.
spec fn is_to_be_named(db: State, user: User, community_id: Str) -> Bool {
  access.is_open_to(db, user, community_id) and any setting_id: Text {
    db.settings.row(setting_id)?.is_retired == false
      and not recount.has_entered(db, community_id, setting_id)
  }
}
