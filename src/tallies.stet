// Reporting a tally, correcting it and removing it.
import calls { Edit, Seen }
import fields
import time
import server/backend { Tx, User }
import server/private_rows { Private }
import ../share/generations { PerGeneration }
import ./access
import ./account
import ./entry { Entry }
import ./rounds { ShownRound }
import ./setting_list { ListedSetting }
import ./sheet { Headcount }
import ./state { Round, State, Tally }

// Which tally someone chose to remove, as it was when they saw it.
pub data Version { community_id: Text, id: Text, revision: Int }

pub data ListedTally {
  version: Version,
  group: Text,
  day: time.Date,
  asked: PerGeneration<Headcount>,
  reporter: Text,
}

pub ListedTally is fields.Fields

pub data ShownTally {
  version: Version,
  round: ShownRound,
  entry: Entry,
  settings: List<ListedSetting>,
  reporter: Text,
  may_change: Bool,
}

// Those of the round that was chosen, or else of the latest. The latest day comes first.
export query list(
  user: User,
  db: State,
  community_id: Text,
  chosen: Round? = none,
) -> List<ListedTally> {
  claim succeeds == access.is_open_to(db, user, community_id)

  latest_first = access.tallies(db, db.or_latest(chosen), user, community_id)
    .sorted_by(it => it.sheet.day)
    .reversed()
  latest_first.map(tally => ListedTally {
    version: Version { community_id, id: tally.id, revision: tally.revision },
    group: tally.sheet.group,
    day: tally.sheet.day,
    asked: tally.sheet.asked,
    reporter: account.name_of(db, tally.reporter_id),
  })
}

export query one(user: User, db: State, community_id: Text, id: Text) -> ShownTally {
  spec row = db.tallies.row((community_id, id))
  claim succeeds == (access.is_open_to(db, user, community_id) and row is not none)
  claim if succeeds { row?.contents() is some(saved) and result.entry.shows(saved) }
  claim if succeeds { result.entry.has_a_row_for_each_setting(db) }

  tally = access.tally(db, user, community_id, id)
  ShownTally {
    version: Version { community_id, id, revision: tally.revision },
    round: rounds.shown(db, tally.round),
    entry: Entry(db, tally.sheet),
    settings: setting_list.in_order(db),
    reporter: account.name_of(db, tally.reporter_id),
    may_change: access.may_change(user, tally.reporter_id),
  }
}

// The rows of a new tally's form. A retired setting has one too, since it may have been typed in.
export query settings_to_report(user: User, db: State, community_id: Text) -> List<ListedSetting> {
  _ = access.community(db, user, community_id)
  setting_list.in_order(db)
}

// `round` is the one that the form was opened for.
export mutation add(
  user: User,
  edit db: State,
  edit tx: Tx,
  round: Round,
  community_id: Text,
  entry: Entry,
) -> Text {
  claim succeeds
    == ((old db).is_under_way(round)
      and access.is_open_to(old db, user, community_id)
      and (old db).tally_count(community_id, round) < 2_000
      and entry.is_acceptable(old db, old tx.now))
  claim if succeeds {
    (old db).tallies.row((community_id, result)) is none
      and db.tallies.row((community_id, result))?.contents() is some(saved)
      and entry.is_saved_as(saved)
      and db.tallies.row((community_id, result))?.round == round
      and db.tallies.differs_only_at(old db.tallies, (community_id, result))
  }

  rounds.check_under_way(db, round)
  _ = access.community(db, user, community_id)
  if db.tally_count(community_id, round) >= state.max_tallies_per_community {
    fail calls.invalid("This community has as many tallies as it can hold. Tell the coordinator.")
  }

  sheet = Private(community_id, entry.to_sheet(db, tx.now))
  id = tx.new_id()
  db.tallies.insert((community_id, id), Tally { reporter_id: user.id, sheet, round })
  id
}

export mutation correct(
  user: User,
  edit db: State,
  edit tx: Tx,
  community_id: Text,
  id: Text,
  change: Edit<Entry>,
) -> Entry {
  spec key = (community_id, id)
  spec before = (old db).tallies.row(key)?.contents()
  claim succeeds
    == (is_in_a_round_under_way(old db, key)
      and access.is_theirs_to_change(old db, user, community_id, id)
      and before is some(shown)
      and change.over(Entry(old db, shown)) returns typed
      and typed.is_acceptable(old db, old tx.now))
  claim if succeeds {
    before is some(shown)
      and change.over(Entry(old db, shown)) returns typed
      and db.tallies.row(key)?.contents() is some(after)
      and typed.is_saved_as(after)
      and result.shows(after)
      and db.tallies.differs_only_at(old db.tallies, key)
  }

  // So a removal that was decided on before this correction is refused.
  claim if succeeds {
    (db.tallies.row(key)?.revision else 0) > ((old db).tallies.row(key)?.revision else 0)
  }

  saved = access.tally_to_change(db, user, community_id, id)
  rounds.check_under_way(db, saved.round)
  was = Entry(db, access.tally(db, user, community_id, id).sheet)
  corrected = change.over(was).to_sheet(db, tx.now)
  sheet = Private(community_id, copy corrected)
  db.tallies.put((community_id, id), Tally { ..saved, revision: saved.revision + 1, sheet })
  Entry(db, corrected)
}

export mutation remove(user: User, edit db: State, seen: Seen<Version>) {
  spec key = (seen.value.community_id, seen.value.id)
  claim succeeds
    == (is_in_a_round_under_way(old db, key)
      and access.is_theirs_to_change(old db, user, key.0, key.1)
      and (old db).tallies.row(key)?.revision == seen.value.revision)
  claim if succeeds {
    db.tallies.row(key) is none and db.tallies.differs_only_at(old db.tallies, key)
  }

  Version { community_id, id, .. } = seen.value
  saved = access.tally_to_change(db, user, community_id, id)
  rounds.check_under_way(db, saved.round)
  seen.check_unchanged(Version { community_id, id, revision: saved.revision })
  db.tallies.remove((community_id, id))
}

spec fn is_in_a_round_under_way(db: State, key: (Text, Text)) -> Bool {
  db.tallies.row(key) is some(saved) and db.is_under_way(saved.round)
}
