// The rounds in which the survey is repeated.
import calls
import time
import server/backend { Staff, User }
import ./state { Round, State }

// `latest` is the latest round's number, and so how many there are.
pub data ShownRound { number: Round, finished_on: time.Date?, latest: Round }

// The round that was chosen, or else the latest.
export query one(_: User, db: State, chosen: Round? = none) -> ShownRound {
  round = db.or_latest(chosen)
  check_started(db, round)
  shown(db, round)
}

pub fn shown(db: State, round: Round) -> ShownRound {
  ShownRound { number: round, finished_on: db.finished_on(round), latest: db.latest_round() }
}

// `after` is the round that the confirmation was shown for. If the next one has started since, this
// changes nothing, so a confirmation that was left open never starts a later one.
export mutation start_next(_: Staff, edit db: State, after: Round) {
  claim succeeds == ((old db).finished_on(after) is not none)
  claim if succeeds and after == (old db).latest_round() {
    db.is_under_way(after + 1)
  } else {
    identical(db, old db)
  }

  claim every round: Round { db.finished_on(round) == (old db).finished_on(round) }

  day = db.finished_on(after)
    else fail calls.invalid("The next round can't start until this one is finished.")
  if after < db.latest_round() { return }
  db.earlier_finished_on.push(day)
  db.latest_finished_on = none
}

pub fn check_started(db: State, round: Round) {
  if round > db.latest_round() { fail calls.not_found("That round hasn't started.") }
}

pub fn check_under_way(db: State, round: Round) {
  claim succeeds == db.is_under_way(round)

  check_started(db, round)
  if not db.is_under_way(round) {
    fail calls.forbidden(
      `Round {round} is finished, so no tally can be added, corrected or removed in it.`
    ).with_value("round", "{round}")
  }
}
