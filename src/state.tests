// These tests break each rule on purpose. The mutations never do, so nothing else would notice if a
// rule were weakened or removed.
import time
import ./sheet { Headcount, Speakers, meals_sheet, per }

const seven_in_peru = a_day.start_of_day() + 12h  // on the day that the sample sheets are dated
const meals = Setting { name: "Meals", quechua_name: none, symbol: :meal, position: 0 }
const village = Community { name: "A village", district: none }

// Ana and Beto teach in Amaru, and Dora has left Viacha. Ana has reported one tally.
fn sample_state() -> State {
  var sample = State {}
  sample.settings.insert("meals", meals)
  for id in ["amaru", "viacha"] { sample.communities.insert(id, village) }
  for id in ["ana", "beto"] { sample.postings.insert(("amaru", id), Moment.epoch()) }
  sample.departures.insert(("viacha", "dora"), Moment.epoch())
  sample.tallies.insert(("amaru", "first"), tally("ana", "amaru"))
  sample
}

fn tally(reporter_id: Str, community_id: Str, children: Headcount = 1) -> Tally {
  Tally {
    reporter_id,
    sheet: Private(community_id, meals_sheet(per(5, 5, 5), per(5, 3, children))),
  }
}

// Whether the rules let this person make this edit. Carmen is the only coordinator.
fn is_allowed(user_id: Str, make_edit: fn(edit State)) -> Bool {
  is_allowed_in(sample_state(), user_id, make_edit)
}

fn is_allowed_in(before: State, user_id: Str, make_edit: fn(edit State)) -> Bool {
  role: Role = if user_id == "carmen" { :coordinator } else { :teacher }
  var after = copy before, tx = saved_state.fake_tx(user_id, seven_in_peru, role.rank())
  make_edit(edit after)
  saved_state.run_rules(before, after, edit tx)
  tx.broken_rule is none
}

test "only a coordinator sets someone else's name" {
  expect is_allowed(each("ana", "carmen"), db => db.names.put("ana", "Ana"))
  expect not is_allowed("beto", db => db.names.put("ana", "Ana"))
}

// Adds an account that has no password yet, and returns its id.
fn add_member(edit tx: saved_state.Tx, name: Str, role: Role) -> Text {
  added = members.add_account(edit tx, "{name}@example.com", members.no_password(), database)
  members.set_role(edit tx, added.id, role.rank(), members.allowed_by_app(), database)
  added.id
}

test "no invitation outlasts the coordinator who last sent it" {
  var db = State {}, tx = saved_state.fake_tx("carmen", seven_in_peru, Role.coordinator.rank())
  (role, is_disabled) = (each(Role.all), each(false, true))
  bo = add_member(edit tx, "bo", role)
  if is_disabled {
    members.disable(edit tx, bo, members.allowed_by_app(), database)
  }

  db.inviters.put(add_member(edit tx, "rosa", :teacher), bo)
  saved_state.run_rules(db, db, edit tx)
  expect (tx.broken_rule is none) == (role is :coordinator and not is_disabled)
}

test "an invitation stays in its last sender's name until it's over" {
  var before = State {}, tx = saved_state.fake_tx("carmen", seven_in_peru, Role.coordinator.rank())
  bo = add_member(edit tx, "bo", :coordinator)
  rosa = add_member(edit tx, "rosa", :teacher)
  var after = State {}
  if each(true, false) { after.inviters.put(rosa, bo) } else { before.inviters.put(rosa, bo) }
  saved_state.run_rules(before, after, edit tx)
  expect tx.broken_rule?.text() == "an invitation stays in its last sender's name until it's over"
}

test "only a coordinator changes the settings" {
  (id, supper) = (each("meals", "new"), Setting { ..meals, name: "Supper" })
  expect is_allowed("carmen", db => db.settings.put(id, supper))
  expect not is_allowed(each("ana", ""), db => db.settings.put(id, supper))
}

test "a setting is never deleted" {
  expect not is_allowed("carmen", db => db.settings.remove("meals"))
}

test "only a coordinator changes the communities, or who teaches where" {
  user = each("carmen", "ana")
  may = user == "carmen"
  expect is_allowed(user, db => db.communities.put("new", village)) == may
  expect is_allowed(user, db => db.communities.remove("viacha")) == may
  expect is_allowed(user, db => db.postings.put(("viacha", "ana"), Moment.epoch())) == may
  expect is_allowed(user, db => db.departures.put(("viacha", "ana"), Moment.epoch())) == may
  expect is_allowed(user, db => {
    db.postings.remove(("amaru", "beto"))
    db.departures.put(("amaru", "beto"), Moment.epoch())
  }) == may
}

test "where someone has taught is never forgotten" {
  expect not is_allowed("carmen", db => db.postings.remove(("amaru", "beto")))
  expect not is_allowed("carmen", db => db.departures.remove(("viacha", "dora")))
}

test "only a community's teachers and the coordinators change its tallies" {
  user = each("ana", "beto", "carmen", "dora", "")
  expect is_allowed(user, db => db.tallies.put(("amaru", "new"), tally(user, "amaru")))
    == (user is "ana" | "beto" | "carmen")
  expect is_allowed(user, db => db.tallies.put(("viacha", "new"), tally(user, "viacha")))
    == (user == "carmen")
}

test "only its reporter or a coordinator corrects or removes a tally" {
  user = each("ana", "beto", "carmen")
  may = user != "beto"
  expect is_allowed(user, db => db.tallies.put(("amaru", "first"), tally("ana", "amaru", 2))) == may
  expect is_allowed(user, db => db.tallies.remove(("amaru", "first"))) == may
}

test "a tally stays in its reporter's name" {
  (user, id) = (each("ana", "carmen"), each("first", "new"))
  expect not is_allowed(user, db => db.tallies.put(("amaru", id), tally("beto", "amaru")))
}

// Whether Ana or Carmen may save this sheet, as a new tally or in place of Ana's.
fn may_be_saved(sheet: Sheet) -> Bool {
  (user, id) = (each("ana", "carmen"), each("first", "new"))
  reporter_id = if id == "new" { user } else { "ana" }
  is_allowed(user, db => {
    db.tallies.put(("amaru", id), Tally { reporter_id, sheet: Private("amaru", copy sheet) })
  })
}

test "a tally isn't dated in the future" {
  day = each(1, 2)
  sheet = Sheet {
    ..meals_sheet(per(5, 5, 5), per(1, 1, 1)),
    day: time.Date { year: 2000, month: 1, day },
  }

  expect may_be_saved(sheet) == (day == 1)
}

test "a tally isn't dated before 2000" {
  day = each(
    a_day,
    time.Date { year: 1999, month: 12, day: 31 },
    time.Date { year: 26, month: 1, day: 1 },
  )
  expect may_be_saved(Sheet { ..meals_sheet(per(5, 5, 5), per(1, 1, 1)), day }) == (day == a_day)
}

test "a tally has answers, and only in listed settings" {
  (zero, blank): (Speakers, Speakers) = (per(none, 0, none), per(none, none, none))
  (rows, is_valid): (List<(Text, Speakers)>, Bool) = each(
    ([("meals", zero)], true),
    ([], false),
    ([("meals", blank)], false),
    ([("meals", zero), ("made-up", zero)], false),
  )
  sheet = Sheet { ..meals_sheet(per(5, 5, 5), zero), speakers: Map.of(rows, row => row) }
  expect may_be_saved(sheet) == is_valid
}

test "a tally isn't added to a community that's full, and the ones there can still be changed" {
  var db = sample_state()
  count = each(1_999, 2_000, 2_002)
  for i in 1..count { db.tallies.insert(("amaru", "{i}"), tally("ana", "amaru")) }
  expect is_allowed_in(db, "ana", it => it.tallies.put(("amaru", "new"), tally("ana", "amaru")))
    == (count < 2_000)
  expect is_allowed_in(db, "ana", it => it.tallies.put(("amaru", "1"), tally("ana", "amaru", 2)))
  expect is_allowed_in(db, "ana", it => it.tallies.remove(("amaru", "1")))
  expect is_allowed_in(db, "carmen", it => {
    it.tallies.put(("viacha", "new"), tally("carmen", "viacha"))
  })
}

const a_day = time.Date { year: 2000, month: 1, day: 1 }

const another_day = time.Date { year: 2000, month: 1, day: 3 }

fn finished_state() -> State { State { ..sample_state(), latest_finished_on: a_day } }

// Ana's tally is in round 1, and round 2 has none.
fn second_round() -> State { State { ..sample_state(), earlier_finished_on: [a_day] } }

fn set_rounds(edit db: State, earlier: [time.Date], latest: time.Date?) {
  db.earlier_finished_on = earlier
  db.latest_finished_on = latest
}

test "only a coordinator finishes a round or starts one" {
  user = each("carmen", "ana", "")
  may = user == "carmen"
  expect is_allowed(user, db => set_rounds(edit db, [], a_day)) == may
  expect is_allowed_in(finished_state(), user, db => set_rounds(edit db, [a_day], none)) == may
}

test "a round is finished only once it has a tally" {
  expect not is_allowed_in(each(State {}, second_round()), "carmen", db => {
    db.latest_finished_on = a_day
  })
}

test "a finished round stays finished, and only then does the next one start" {
  (earlier, latest): (List<time.Date>, time.Date?) = each(
    ([], none),
    ([], another_day),
    ([another_day], none),
    ([a_day], a_day),
    ([a_day, a_day], none),
  )
  expect not is_allowed_in(each(finished_state(), second_round()), "carmen", db => {
    set_rounds(edit db, earlier, latest)
  })

  expect not is_allowed("carmen", db => set_rounds(edit db, [a_day], none))
  expect not is_allowed_in(second_round(), "carmen", db => set_rounds(edit db, [], a_day))
}

test "a finished round's tallies never change" {
  (user, db) = (each("ana", "carmen"), each(finished_state(), second_round()))
  expect not is_allowed_in(db, user, it => it.tallies.put(("amaru", "new"), tally(user, "amaru")))
  expect not is_allowed_in(db, user, it => {
    it.tallies.put(("amaru", "first"), tally("ana", "amaru", 2))
  })

  expect not is_allowed_in(db, user, it => it.tallies.remove(("amaru", "first")))
  expect is_allowed_in(db, "carmen", it => it.communities.put("new", village))
}

test "a tally is saved only in the round that's under way, and never moves to it" {
  (round, id): (Round, Text) = (each(1, 2, 3), each("first", "new"))
  saved = Tally { ..tally("ana", "amaru", 2), round }
  expect is_allowed_in(second_round(), "ana", db => db.tallies.put(("amaru", id), saved))
    == (round == 2 and id == "new")
}

test "a tally isn't dated before the previous round finished" {
  day = each(a_day, another_day)  // The tally is dated on the first.
  var db = State { ..sample_state(), earlier_finished_on: [a_day, day] }
  db.tallies.insert(("amaru", "third"), Tally { ..tally("ana", "amaru"), round: 3 })
  saved = Tally { ..tally("ana", "amaru", 2), round: 3 }
  expect is_allowed_in(db, "ana", it => it.tallies.put(("amaru", each("third", "new")), saved))
    == (day == a_day)
}

test "a community that was full in round 1 takes a tally in round 2" {
  var db = second_round()
  for i in 1..2_000 { db.tallies.insert(("amaru", "{i}"), tally("ana", "amaru")) }
  expect is_allowed_in(db, "ana", it => {
    it.tallies.put(("amaru", "new"), Tally { ..tally("ana", "amaru"), round: 2 })
  })
}

test "a tally is filed under its own community" {
  expect not is_allowed("ana", db => db.tallies.put(("amaru", "first"), tally("ana", "viacha")))
  expect not is_allowed("carmen", db => db.tallies.put(("gone", "new"), tally("carmen", "gone")))
}

test "a community that has tallies isn't deleted" {
  expect not is_allowed("carmen", db => db.communities.remove("amaru"))
}
