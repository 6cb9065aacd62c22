// Who may see and do what. Queries and mutations get their rows from these functions, and don't
// test the user themselves.
import calls
import server/backend { User }
import server/private_rows { Reader }
import ../share/spelling
import ./pooling { Contribution, Pooled, Tie }
import ./recount
import ./recount_lemmas
import ./roles { Role }
import ./sheet { Sheet }
import ./state { Community, DistrictId, Round, State, Tally }
import ./totals

fn is_coordinator(user: User) -> Bool { roles.with_rank(user.role) is :coordinator }

// ## Communities

fn may_see(db: State, user: User, community_id: Str) -> Bool {
  is_coordinator(user) or db.teaches(user.id, community_id)
}

// The rule for claims to use. It doesn't call `may_see`, or a slip there would change it too.
pub spec fn is_open_to(db: State, user: User, community_id: Str) -> Bool {
  db.communities.row(community_id) is not none
    and (user.role >= Role.coordinator.rank()
      or db.postings.row((community_id, user.id)) is not none)
}

// Another teacher gets the same answer as for a community that doesn't exist.
pub fn community(db: State, user: User, id: Str) -> Community {
  if may_see(db, user, id) and db.communities.get(id) is some(found) { return found }
  fail calls.not_found("That community isn't one of yours, or it has been deleted.")
}

// A teacher's own communities, or all of them for a coordinator, by name in the Spanish order.
pub fn communities(db: State, user: User) -> List<(Text, Community)> {
  claim every (id, found) in result { is_open_to(db, user, id) and db.communities.row(id) == found }
  claim result.all_distinct(listed => listed.0)
  claim every id: Text {
    if is_open_to(db, user, id) {
      any listed in result { listed.0 == id }
    }
  }

  visible = db.communities.all().to_list().filter(((id, _)) => may_see(db, user, id))
  visible.sorted_by(((_, found)) => spelling.spanish_order(found.name))
}

// ## Tallies

// A tally that's been opened for someone who may see it.
pub data OpenTally { id: Text, round: Round, reporter_id: Text, revision: Int, sheet: Sheet }

// This is the only way to one community's tallies.
pub fn reader_for(db: State, user: User, community_id: Str) -> Reader {
  claim succeeds == is_open_to(db, user, community_id)
  claim if succeeds { result.owner == community_id }

  _ = community(db, user, community_id)
  private_rows.read_as(community_id)
}

pub fn tallies(db: State, round: Round, user: User, community_id: Str) -> List<OpenTally> {
  claim succeeds == is_open_to(db, user, community_id)
  claim if succeeds {
    recount.are_its_sheets(db, round, community_id, result.map(found => found.sheet))
  }

  claim if succeeds { have_their_ids(db, round, community_id, result) }

  open_tallies(db, round, reader_for(db, user, community_id))
}

pub fn sheets_of(db: State, round: Round, user: User, community_id: Str) -> List<Sheet> {
  claim succeeds == is_open_to(db, user, community_id)
  claim if succeeds { recount.are_its_sheets(db, round, community_id, result) }

  tallies(db, round, user, community_id).map(found => found.sheet)
}

fn open_tallies(db: State, round: Round, reader: Reader) -> List<OpenTally> {
  claim recount.are_its_sheets(db, round, reader.owner, result.map(found => found.sheet))
  claim have_their_ids(db, round, reader.owner, result)

  rows = db.tallies.all_with_key(it => it.round, (reader.owner, round)).to_list()

  // The walk and the recount have the same rows, and both are in the order of their keys.
  prove every row in rows {
    row.0.0 == reader.owner and identical(db.tallies.row(row.0), some(row.1))
  }

  prove every row in recount.tallies_of(db, round, reader.owner) {
    any other in rows { other.0 == row.0 }
  }

  prove rows.all_distinct(row => row.0)
  prove every i in 1..rows.size { rows[i - 1].0 < rows[i].0 }
  proof same_members_sorted(rows, recount.tallies_of(db, round, reader.owner), (a, b) => a.0 < b.0)
  rows.map(((key, saved)) => open(key.1, saved, reader))
}

fn open(id: Str, saved: Tally, reader: Reader) -> OpenTally {
  OpenTally {
    id,
    round: saved.round,
    reporter_id: saved.reporter_id,
    revision: saved.revision,
    sheet: saved.sheet.read(reader) else panic("a tally is filed under its own community"),
  }
}

// Each has the sheet that's saved under its id, and no id in the round is missing.
spec fn have_their_ids(db: State, round: Round, community_id: Str, opened: [OpenTally]) -> Bool {
  (every found in opened {
    identical(db.tallies.row((community_id, found.id))?.contents(), some(found.sheet))
  })
    and every id: Text {
      if db.tallies.row((community_id, id))?.round == round {
        any found in opened { found.id == id }
      }
    }
}

pub fn may_change(user: User, reporter_id: Str) -> Bool {
  is_coordinator(user) or reporter_id == user.id
}

pub fn tally(db: State, user: User, community_id: Str, id: Str) -> OpenTally {
  spec row = db.tallies.row((community_id, id))
  claim succeeds == (is_open_to(db, user, community_id) and row is not none)
  claim if succeeds { identical(row?.contents(), some(result.sheet)) }
  claim if succeeds { row?.round == result.round }

  reader = reader_for(db, user, community_id)
  saved =
    db.tallies.get((community_id, id)) else fail calls.not_found("That tally has been removed.")
  open(id, saved, reader)
}

pub spec fn is_theirs_to_change(db: State, user: User, community_id: Str, id: Str) -> Bool {
  is_open_to(db, user, community_id)
    and db.tallies.row((community_id, id)) is some(saved)
    and (user.role >= Role.coordinator.rank() or saved.reporter_id == user.id)
}

// Returns the row that's saved, if the user may correct or remove it.
pub fn tally_to_change(db: State, user: User, community_id: Str, id: Str) -> Tally {
  claim succeeds == is_theirs_to_change(db, user, community_id, id)

  _ = community(db, user, community_id)
  saved =
    db.tallies.get((community_id, id)) else fail calls.not_found("That tally has been removed.")
  if not may_change(user, saved.reporter_id) {
    fail calls.forbidden("Only the teacher who reported a tally, or a coordinator, can change it.")
  }

  saved
}

// ## Pooled figures

// A teacher could subtract a comparison's pool from a round's whole one, and be left with the
// communities that weren't compared.
pub fn may_see_pooled_changes(user: User) -> Bool { is_coordinator(user) }

// Someone who has left a community may remember its figures. A reporter needn't have a departure,
// since they may have been a coordinator, or have left before those were recorded.
fn tie_to(db: State, user: User, community_id: Str) -> Tie {
  claim recount.is_their_tie(db, user.id, community_id, result)

  if db.teaches(user.id, community_id) { return :current }
  has_reported = db.tallies.count_by(it => it.reporter, (community_id, user.id)) > 0
  spec theirs = db.tallies.rows_with(it => it.reporter, (community_id, user.id))
  prove has_reported == (theirs.size() > 0)
  prove every row in db.tallies.entries() {
    theirs.has(row.0) == (row.0.0 == community_id and row.1.reporter_id == user.id)
  }

  prove if has_reported {
    any key: (Text, Text) { theirs.has(key) }
  }

  prove has_reported == (any row in db.tallies.entries() { theirs.has(row.0) })
  if has_reported or db.departures.has((community_id, user.id)) { :former } else { :stranger }
}

fn community_ids(db: State, district: DistrictId?) -> List<Text> {
  claim result == recount.community_ids(db, district)

  ids = db.communities.all().keys()
  prove ids == db.communities.entries().map(entry => entry.0)
  ids.filter(id => db.is_in(id, district))
}

// Each of these settings' pooled slopes in a round, over one district or all of them, as this user
// may see it. This reads every community's tallies, so nothing but `pooled_for`'s answers may leave
// it.
pub fn pooled(
  db: State,
  round: Round,
  district: DistrictId?,
  user: User,
  setting_ids: [Text],
) -> List<Pooled?> {
  claim result.size == setting_ids.size
  claim every i in 0..result.size {
    recount.is_its_pool(db, round, district, user, setting_ids[i], result[i])
  }

  claim if user.role < Role.coordinator.rank() {
    every shown in result { shown?.counts is none }
  }

  // So in an unfinished round or a district, `reader_for` is a teacher's only way to a tally.
  claim if user.role < Role.coordinator.rank()
      and (db.finished_on(round) is none or district is not none) {
    private_rows.read_as never called
  }

  // A teacher who could move a slope with her own tallies could work out the sums behind it. And
  // one who had a district's slope could subtract it from the whole, which may leave one community.
  if not is_coordinator(user) and (db.finished_on(round) is none or district is not none) {
    return List.filled(setting_ids.size, none)
  }

  gathered = community_ids(db, district).map(id => {
    opened = open_tallies(db, round, private_rows.read_as(id))
    (id, opened.map(found => found.sheet), tie_to(db, user, id))
  })

  spec ids = recount.community_ids(db, district)
  prove every i in 0..ids.size {
    gathered[i].0 == ids[i]
      and recount.are_its_sheets(db, round, ids[i], gathered[i].1)
      and recount.is_their_tie(db, user.id, ids[i], gathered[i].2)
  }

  setting_ids.map(setting_id => {
    contributions = gathered.map(((id, sheets, tie)) => Contribution {
      counts: totals.of_sheets(db, round, id, sheets, setting_id),
      tie,
    })

    shown = pooling.pooled_for(roles.with_rank(user.role), contributions)
    proof recount_lemmas.contributions_pool(
      db, round, district, user, setting_id, contributions, shown,
    )
    shown
  })
}
