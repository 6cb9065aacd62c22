// Proves that replies give away nothing of a community's tallies. Nothing calls this code.
import server/backend { User }
import ./figures
import ./roles { Role }
import ./state { DistrictId, Round, State, Tally }
import ./tallies

// Each query that takes a community's id and opens its tallies. Add a case for each new one.
pub type Question = list(round: Round?) | one(tally_id: Text) | figures(round: Round?)

type Outcome<T, E> = replied(T) | refused(E)

fn outcome<T, E>(call: fn() -> T fails E) -> Outcome<T, E> {
  :replied(call() catch refusal { return :refused(refusal) })
}

fn ask(db: State, user: User, community_id: Text, question: Question) {
  match question {
    :list(round) => _ = tallies.list(user, db, community_id, round)
    :one(tally_id) => _ = tallies.one(user, db, community_id, tally_id)
    :figures(round) => _ = figures.of_community(user, db, community_id, round)
  }
}

// An outsider is refused, in the same words, whichever tally is added, replaced or removed.
pub fn an_outsider_gets_the_same_refusal(
  edit db: State,
  user: User,
  community_id: Text,
  question: Question,
  tally_id: Text,
  other: Tally?,
) -> ProofOnly<Bool> fails nothing {
  claim result

  // This doesn't call access.stet, or a slip there would change the rule along with the code.
  if user.role >= Role.coordinator.rank() or db.postings.has((community_id, user.id)) {
    return proof_only(true)
  }

  before = outcome(() => ask(db, user, community_id, question))
  key = (community_id, tally_id)
  if other is some(tally) { db.tallies.put(key, tally) } else { db.tallies.remove(key) }
  after = outcome(() => ask(db, user, community_id, question))
  proof_only(before is :refused(_) and identical(before, after))
}

// Until a round is finished, a teacher's pooled figures are the same whichever tally is added,
// replaced or removed. That includes her own, so she has nothing to move.
pub fn no_tally_moves_an_unfinished_pool(
  edit db: State,
  user: User,
  round: Round,
  district: DistrictId?,
  key: (Text, Text),
  other: Tally?,
) -> ProofOnly<Bool> fails nothing {
  claim result

  if user.role >= Role.coordinator.rank() or db.finished_on(round) is not none {
    return proof_only(true)
  }

  before = outcome(() => figures.pooled(user, db, round, district))
  if other is some(tally) { db.tallies.put(key, tally) } else { db.tallies.remove(key) }
  after = outcome(() => figures.pooled(user, db, round, district))
  proof_only(identical(before, after))
}

// Whichever district a teacher asks for, she gets no slope that differs from the whole one. So she
// has nothing to subtract from it.
pub fn a_district_gives_a_teacher_no_other_slope(
  db: State,
  user: User,
  round: Round?,
  district: DistrictId,
) -> ProofOnly<Bool> fails nothing {
  claim result

  if user.role >= Role.coordinator.rank() { return proof_only(true) }
  whole = outcome(() => figures.pooled(user, db, round))
  part = outcome(() => figures.pooled(user, db, round, district))
  is_blank = part is :replied(settings) and settings.all(setting => setting.pooled is none)
  proof_only(is_blank or identical(part, whole))
}
