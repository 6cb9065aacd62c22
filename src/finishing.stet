// Finishing the survey, after which its tallies never change.
import calls
import time
import server/backend { Staff, Tx, User }
import ../share/calendar
import ../share/counts
import ./access
import ./communities { Place }
import ./figures
import ./state { State }

pub data MissingCommunity { key id: Text, place: Place }

// This is none until the survey is finished.
export query day(_: User, db: State) -> time.Date? { db.finished_on }

// Each community that's missing from any slope in use, for the confirmation to name.
export query missing(staff: Staff, db: State) -> List<MissingCommunity> {
  user = User.of_staff(staff)
  access.communities(db, user)
    .filter(((id, _)) => {
      figures.of_community(user, db, id).any(setting => not counts.is_complete(setting.counts))
    })
    .map(((id, saved)) => MissingCommunity { id, place: communities.place_of(saved) })
}

// `named_ids` are the communities that the confirmation named. It may have been open for a while,
// and this can't be undone.
export mutation finish(staff: Staff, edit db: State, edit tx: Tx, named_ids: List<Text>) {
  claim if (old db).finished_on is not none { succeeds and identical(db, old db) }
  claim if succeeds and (old db).finished_on is none {
    db.finished_on == calendar.today(old tx.now)
  }

  if db.finished_on is not none { return }
  if db.tallies.size() == 0 {
    fail calls.invalid("There are no tallies yet, so the survey can't be finished.")
  }

  if missing(staff, db).any(community => not named_ids.has(community.id)) {
    fail calls.invalid(
      "The survey hasn't been finished, since another community is now missing from a slope. Try again to see which."
    )
  }

  db.finished_on = calendar.today(tx.now)
}

pub fn check_unfinished(db: State) {
  if db.finished_on is not none {
    fail calls.forbidden("The survey is finished, so no tally can be added, corrected or removed.")
  }
}
