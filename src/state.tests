// These tests break each rule on purpose. The mutations never do, so nothing else would notice if a
// rule were weakened or removed.

const meals = Setting { name: "Meals", quechua_name: none, symbol: :meal, position: 0 }
const village = Community { name: "A village", district: none }

// Ana and Beto teach in Amaru, and nobody in Viacha.
fn sample_state() -> State {
  var sample = State {}
  sample.settings.insert("meals", meals)
  for id in ["amaru", "viacha"] { sample.communities.insert(id, village) }
  for id in ["ana", "beto"] { sample.postings.insert(("amaru", id), Moment.epoch()) }
  sample
}

// Whether the rules let this person make this edit. Carmen is the only coordinator.
fn is_allowed(user_id: Str, make_edit: fn(edit State)) -> Bool {
  role: Role = if user_id == "carmen" { :coordinator } else { :teacher }
  before = sample_state()
  var after = copy before, tx = saved_state.fake_tx(user_id, Moment.epoch(), role.rank())
  make_edit(edit after)
  saved_state.run_rules(before, after, edit tx)
  tx.broken_rule is none
}

test "only a coordinator sets someone else's name" {
  expect is_allowed(each("ana", "carmen"), db => db.names.put("ana", "Ana"))
  expect not is_allowed("beto", db => db.names.put("ana", "Ana"))
}

test "only a coordinator changes the settings" {
  (id, supper) = (each("meals", "new"), Setting { ..meals, name: "Supper" })
  expect is_allowed("carmen", db => db.settings.put(id, supper))
  expect not is_allowed(each("ana", ""), db => db.settings.put(id, supper))
}

test "a setting is never deleted" {
  expect not is_allowed("carmen", db => db.settings.remove("meals"))
}

test "only a coordinator changes the communities, or who teaches where" {
  user = each("carmen", "ana")
  may = user == "carmen"
  expect is_allowed(user, db => db.communities.put("new", village)) == may
  expect is_allowed(user, db => db.communities.remove("viacha")) == may
  expect is_allowed(user, db => db.postings.put(("viacha", "ana"), Moment.epoch())) == may
  expect is_allowed(user, db => db.postings.remove(("amaru", "beto"))) == may
}
