// What the server saves, and the rules that every change has to follow.
import server/members
import server/saved_state
import server/store
import ../share/symbols { Symbol }
import ./roles { Role }

// A form shows the message that follows each `where`.
pub type Name = Text
  where not it.is_blank() and it.char_count() <= 80, "Enter a name of up to 80 characters."

// An everyday setting, such as meals or the market. Lists go in the order of `position`.
pub data Setting {
  name: Name,
  quechua_name: Name?,
  symbol: Symbol,
  position: Int,
  is_retired: Bool = false,
}

pub data Community { name: Name, district: Name? }

pub type State {
  pub names: store.Table<Text, Name> = store.Table(),             // by account id
  pub settings: store.Table<Text, Setting> = store.Table(),       // by id
  pub communities: store.Table<Text, Community> = store.Table(),  // by id

  // Who teaches where, and since when. The key is the community's id and the teacher's.
  pub postings: store.Table<(Text, Text), Moment> = store.Table(),
}

pub State is store.Tables

pub fn State.teaches(self, user_id: Str, community_id: Str) -> Bool {
  claim result == (@postings.row((community_id, user_id)) is not none)

  @postings.has((community_id, user_id))
}

pub const database = saved_state.Database<State>.new()

// People sign in with an email address that they've shown is theirs. Their session is in a cookie.
pub const store_options: saved_state.Options = saved_state.Options {
  members: members.Options {
    token_transport: :cookie,
    names: :confirmed_emails,
    top_role: Role.coordinator.rank(),  // So that a coordinator who leaves can be removed.
  },
}

pub State is saved_state.Stored {
  keeps_members = true
  keeps_jobs = true
  staff_role = Role.coordinator.rank()

  // This runs after every change. If a rule is broken, nothing is saved.
  fn rules(before: State, after: State, edit tx: saved_state.Tx) {
    State { names, settings, communities, postings } = after
    is_coordinator = tx.role >= Role.coordinator.rank()

    only_own_name = names.all_changes(before.names, (id, _, _) => id == tx.user_id)
    tx.guard_rule("only a coordinator sets someone else's name", is_coordinator or only_own_name)

    same_settings = settings.all_changes(before.settings, (_, _, _) => false)
    kept_settings =
      tx.keeps_rule("only a coordinator changes the settings", is_coordinator or same_settings)
    proved require kept_settings

    none_deleted = settings.all_changes(before.settings, (_, _, setting) => setting is not none)
    kept_none_deleted = tx.keeps_rule("a setting is never deleted", none_deleted)
    proved require kept_none_deleted

    same_communities = communities.all_changes(before.communities, (_, _, _) => false)
      and postings.all_changes(before.postings, (_, _, _) => false)
    kept_communities = tx.keeps_rule(
      "only a coordinator changes the communities, or who teaches where",
      is_coordinator or same_communities,
    )
    proved require kept_communities
  }
}
