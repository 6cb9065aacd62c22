// What the server saves, and the rules that every change has to follow.
import time
import server/members
import server/private_rows { Private }
import server/saved_state
import server/store
import ../share/calendar
import ../share/spelling
import ../share/symbols { Symbol }
import ./roles { Role }
import ./sheet { Sheet }

// A form shows the message that follows each `where`.
pub type Name = Text
  where not it.is_blank() and it.char_count() <= 80, "Enter a name of up to 80 characters."

// An everyday setting, such as meals or the market. Lists go in the order of `position`.
pub data Setting {
  name: Name,
  quechua_name: Name?,
  symbol: Symbol,
  position: Int,
  is_retired: Bool = false,
}

pub data Community { name: Name, district: Name? }

// The `spelling.name_key` of a district's name, or else `no_district`.
pub type DistrictId = Text

// This is in capitals so that no district's name can give it.
pub const no_district: DistrictId = "NONE"

pub fn Community.district_id(self) -> DistrictId {
  key = spelling.name_key(@district else "")
  if key.is_empty() { no_district } else { key }
}

// The survey is repeated in rounds, which are numbered from 1.
pub type Round = Int where 1 <= it

// Only src/access.stet can look inside `sheet`, whose owner is the community. `revision` goes up
// with each correction. A tally that was saved before there were rounds is in the first.
pub data Tally { reporter_id: Text, revision: Int = 1, sheet: Private<Sheet>, round: Round = 1 }

// Each key begins with the community's id.
pub data TallyIndexes { round: store.Index<(Text, Int)>, reporter: store.Index<(Text, Text)> }

pub TallyIndexes is store.Indexes<(Text, Text), Tally> {
  fn add_keys(edit self, key: (Text, Text), tally: Tally) {
    @round.add((key.0, tally.round))
    @reporter.add((key.0, tally.reporter_id))
  }
}

// What's inside, for a claim to speak of. No code can call this.
pub spec fn Tally.contents(self) -> Sheet? { @sheet.read(private_rows.read_as(@sheet.owner)) }

// This is for each round. A pooled slope reads all of a round's tallies, so one teacher mustn't be
// able to add them without end.
pub const max_tallies_per_community = 2_000

pub type State {
  pub names: store.Table<Text, Name> = store.Table(),             // by account id
  pub settings: store.Table<Text, Setting> = store.Table(),       // by id
  pub communities: store.Table<Text, Community> = store.Table(),  // by id

  // Who last sent each invitation that hasn't been accepted, by the invited account's id. One that
  // was sent before this was recorded has no row.
  pub inviters: store.Table<Text, Text> = store.Table(),

  // Who teaches where, and since when. The key is the community's id and the teacher's.
  pub postings: store.Table<(Text, Text), Moment> = store.Table(),

  // Who has left where, and when, under the same keys. They may remember its figures.
  pub departures: store.Table<(Text, Text), Moment> = store.Table(),

  // The key is the community's id and the tally's.
  pub tallies: store.Table<(Text, Text), Tally, store.InMemory, TallyIndexes> = store.Table(),

  // The day in Peru on which each round before the latest was finished, in order.
  pub earlier_finished_on: List<time.Date> = [],

  // The same for the latest round, which is the only one that can be unfinished.
  pub latest_finished_on: time.Date? = none,
}

pub State is store.Tables { latest_finished_on as "finished_on" }

pub fn State.latest_round(self) -> Round { @earlier_finished_on.size + 1 }

pub fn State.or_latest(self, chosen: Round?) -> Round { chosen else @latest_round() }

// This is none for a round that's unfinished, or that hasn't started.
pub fn State.finished_on(self, round: Round) -> time.Date? {
  if round == @latest_round() { @latest_finished_on } else { @earlier_finished_on.get(round - 1) }
}

// Whether the round has started, and is unfinished.
pub fn State.is_under_way(self, round: Round) -> Bool {
  claim result == (round <= @latest_round() and @finished_on(round) is none)

  round == @latest_round() and @latest_finished_on is none
}

pub fn State.has_tallies(self, round: Round) -> Bool {
  claim result == (any row in @tallies.entries() { row.1.round == round })

  @tallies.all().keys().any(key => @tallies.get(key)?.round == round)
}

pub fn State.tally_count(self, community_id: Str, round: Round) -> Int {
  @tallies.count_by(it => it.round, (community_id, round))
}

pub fn State.teaches(self, user_id: Str, community_id: Str) -> Bool {
  claim result == (@postings.row((community_id, user_id)) is not none)

  @postings.has((community_id, user_id))
}

// With no district given, every community counts.
pub fn State.is_in(self, community_id: Str, district: DistrictId?) -> Bool {
  district is none or @communities.get(community_id)?.district_id() == district
}

pub const database = saved_state.Database<State>.new()

// People sign in with an email address that they've shown is theirs. Their session is in a cookie.
pub const store_options: saved_state.Options = saved_state.Options {
  members: members.Options {
    token_transport: :cookie,
    names: :confirmed_emails,
    top_role: Role.coordinator.rank(),  // So that a coordinator who leaves can be removed.
  },
}

pub State is saved_state.Stored {
  keeps_members = true
  keeps_jobs = true
  staff_role = Role.coordinator.rank()

  // This runs after every change. If a rule is broken, nothing is saved.
  fn rules(before: State, after: State, edit tx: saved_state.Tx) {
    // A new field won't compile until it's listed here, so give it its rules below.
    State {
      names: _,
      settings: _,
      communities: _,
      inviters: _,
      postings: _,
      departures: _,
      tallies: _,
      earlier_finished_on: _,
      latest_finished_on: _,
    } = after

    rules_for_people(before, after, edit tx)
    rules_for_settings(before, after, edit tx)
    rules_for_communities(before, after, edit tx)
    rules_for_reporters(before, after, edit tx)
    rules_for_new_tallies(before, after, edit tx)
    rules_for_rounds(before, after, edit tx)

    // This one joins the tallies to the rounds. Keep it here, since Stet only asks the routes to
    // prove those above if this function has a `proved require` of its own.
    kept_under_way = tx.keeps_rule(
      "a tally is added, changed or removed only in the round that's under way",
      changes_only_tallies_under_way(before, after),
    )
    proved require kept_under_way
  }

  // A new release also tests these on the rows that it starts with.
  fn invariants(before: State, after: State, edit checks: saved_state.Checks) {
    State { communities, tallies, .. } = after

    in_its_community = tallies.all_changes(before.tallies, (key, _, tally) => {
      tally is none or (tally?.sheet.owner == key.0 and communities.has(key.0))
    })

    kept_in_its_community =
      checks.keeps_rule("a tally is filed under its own community", in_its_community)
    proved require kept_in_its_community

    none_stranded = communities.all_changes(before.communities, (id, _, community) => {
      community is not none or tallies.count_under(id) == 0
    })

    kept_none_stranded =
      checks.keeps_rule("a community that has tallies isn't deleted", none_stranded)
    proved require kept_none_stranded
  }
}

// ## The rules for every change

fn is_by_coordinator(tx: saved_state.Tx) -> Bool { tx.role >= Role.coordinator.rank() }

fn rules_for_people(before: State, after: State, edit tx: saved_state.Tx) {
  State { names, inviters, .. } = after

  only_own_name = names.all_changes(before.names, (id, _, _) => id == tx.user_id)
  kept_names = tx.keeps_rule(
    "only a coordinator sets someone else's name",
    is_by_coordinator(tx) or only_own_name,
  )
  proved require kept_names

  true_inviter = inviters.all_changes(before.inviters, (id, _, inviter_id) => match inviter_id {
    some(sender) => sender == tx.user_id
    none => tx.members.get(id)?.invited != true
  })

  tx.guard_rule("an invitation stays in its last sender's name until it's over", true_inviter)

  // Accounts aren't in State, so this can't look at just the rows that changed.
  vouched_for = inviters.all().values().all(inviter_id => {
    tx.members.get(inviter_id) is some(sender)
      and not sender.disabled
      and sender.role >= Role.coordinator.rank()
  })

  tx.guard_rule("no invitation outlasts the coordinator who last sent it", vouched_for)
}

fn rules_for_settings(before: State, after: State, edit tx: saved_state.Tx) {
  State { settings, .. } = after

  same_settings = settings.all_changes(before.settings, (_, _, _) => false)
  kept_settings =
    tx.keeps_rule("only a coordinator changes the settings", is_by_coordinator(tx) or same_settings)
  proved require kept_settings

  none_deleted = settings.all_changes(before.settings, (_, _, setting) => setting is not none)
  kept_none_deleted = tx.keeps_rule("a setting is never deleted", none_deleted)
  proved require kept_none_deleted
}

fn rules_for_communities(before: State, after: State, edit tx: saved_state.Tx) {
  State { communities, postings, departures, .. } = after

  same_communities = communities.all_changes(before.communities, (_, _, _) => false)
    and postings.all_changes(before.postings, (_, _, _) => false)
    and departures.all_changes(before.departures, (_, _, _) => false)
  kept_communities = tx.keeps_rule(
    "only a coordinator changes the communities, or who teaches where",
    is_by_coordinator(tx) or same_communities,
  )
  proved require kept_communities

  remembered = postings.all_changes(
    before.postings,
    (key, _, since) => since is not none or departures.has(key),
  ) and departures.all_changes(before.departures, (_, _, left) => left is not none)
  kept_remembered = tx.keeps_rule("where someone has taught is never forgotten", remembered)
  proved require kept_remembered
}

// Who may add, correct or remove a tally, and in whose name.
fn rules_for_reporters(before: State, after: State, edit tx: saved_state.Tx) {
  State { tallies, .. } = after

  by_its_teachers =
    tallies.all_changes(before.tallies, (key, _, _) => before.teaches(tx.user_id, key.0))
  kept_by_its_teachers = tx.keeps_rule(
    "only a community's teachers and the coordinators change its tallies",
    is_by_coordinator(tx) or by_its_teachers,
  )
  proved require kept_by_its_teachers

  by_reporter = tallies.all_old_rows(before.tallies, tally => tally.reporter_id == tx.user_id)
  kept_by_reporter = tx.keeps_rule(
    "only its reporter or a coordinator corrects or removes a tally",
    is_by_coordinator(tx) or by_reporter,
  )
  proved require kept_by_reporter

  true_reporter = tallies.all_changes(before.tallies, (_, old_tally, new_tally) => {
    new_tally is none or new_tally?.reporter_id == (old_tally?.reporter_id else tx.user_id)
  })

  kept_true_reporter = tx.keeps_rule("a tally stays in its reporter's name", true_reporter)
  proved require kept_true_reporter
}

// What a tally has to be like, when it's added or corrected.
fn rules_for_new_tallies(before: State, after: State, edit tx: saved_state.Tx) {
  State { settings, tallies, earlier_finished_on, .. } = after

  not_ahead = all_new_sheets(before, after, sheet => sheet.day <= calendar.today(tx.now))
  kept_not_ahead = tx.keeps_rule("a tally isn't dated in the future", not_ahead)
  proved require kept_not_ahead

  not_early =
    all_new_sheets(before, after, sheet => sheet.day >= (earlier_finished_on.last() else sheet.day))
  kept_not_early =
    tx.keeps_rule("a tally isn't dated before the previous round finished", not_early)
  proved require kept_not_early

  // This isn't an invariant, since an earlier release saved any year.
  not_ancient = all_new_sheets(before, after, sheet => sheet.day.year >= calendar.first_year)
  kept_not_ancient = tx.keeps_rule("a tally isn't dated before 2000", not_ancient)
  proved require kept_not_ancient

  answered = all_new_sheets(before, after, sheet => {
    sheet.has_an_answer() and sheet.speakers.all((id, _) => settings.has(id))
  })

  kept_answered = tx.keeps_rule("a tally has answers, and only in listed settings", answered)
  proved require kept_answered

  // This isn't an invariant, since an earlier release had no limit.
  had_room = tallies.all_changes(before.tallies, (key, old_tally, new_tally) => {
    (none, some(added)) = (old_tally, new_tally) else return true
    after.tally_count(key.0, added.round) <= max_tallies_per_community
  })

  kept_had_room = tx.keeps_rule("a tally isn't added to a community that's full", had_room)
  proved require kept_had_room
}

// Tests each sheet that a change adds or corrects. This looks inside tallies, so the claim in
// src/main.stet lets nothing but `State.rules` reach it.
fn all_new_sheets(before: State, after: State, is_allowed: fn(Sheet) -> Bool) -> Bool {
  after.tallies.all_new_values(
    before.tallies,
    tally => tally.sheet,
    saved => saved.read(private_rows.read_as(saved.owner)) is some(sheet) and is_allowed(sheet),
  )
}

fn rules_for_rounds(before: State, after: State, edit tx: saved_state.Tx) {
  State { earlier_finished_on, latest_finished_on, .. } = after

  same_latest = earlier_finished_on == before.earlier_finished_on
  same_rounds = have_same_rounds(before, after)
  kept_rounds = tx.keeps_rule(
    "only a coordinator finishes a round or starts one",
    is_by_coordinator(tx) or same_rounds,
  )
  proved require kept_rounds

  finishes = same_latest and before.latest_finished_on is none and latest_finished_on is not none
  starts = before.latest_finished_on is some(day)
    and earlier_finished_on == before.earlier_finished_on + [day]
    and latest_finished_on is none
  kept_in_order = tx.keeps_rule(
    "a finished round stays finished, and only then does the next one start",
    same_rounds or finishes or starts,
  )
  proved require kept_in_order

  kept_not_empty = tx.keeps_rule(
    "a round is finished only once it has a tally",
    not finishes or after.has_tallies(after.latest_round()),
  )
  proved require kept_not_empty
}

fn have_same_rounds(before: State, after: State) -> Bool {
  after.earlier_finished_on == before.earlier_finished_on
    and after.latest_finished_on == before.latest_finished_on
}

fn changes_only_tallies_under_way(before: State, after: State) -> Bool {
  after.tallies.all_changes(before.tallies, (_, old_tally, new_tally) => {
    have_same_rounds(before, after)
      and after.latest_finished_on is none
      and (old_tally is none or old_tally?.round == after.latest_round())
      and (new_tally is none or new_tally?.round == after.latest_round())
  })
}
