// Who may see and do what. Queries and mutations get their rows from these functions, and don't
// test the user themselves.
import calls
import unicode
import server/backend { User }
import ./roles
import ./state { Community, State }

pub fn is_coordinator(user: User) -> Bool { roles.with_rank(user.role) is :coordinator }

// ## Communities

fn may_see(db: State, user: User, community_id: Str) -> Bool {
  is_coordinator(user) or db.teaches(user.id, community_id)
}

// Another teacher gets the same answer as for a community that doesn't exist.
pub fn community(db: State, user: User, id: Str) -> Community {
  if may_see(db, user, id) and db.communities.get(id) is some(found) { return found }
  fail calls.not_found("That community isn't one of yours, or it has been deleted.")
}

// A teacher's own communities, or all of them for a coordinator, in the order of their names.
pub fn communities(db: State, user: User) -> List<(Text, Community)> {
  visible = db.communities.all().to_list().filter(((id, _)) => may_see(db, user, id))
  visible.sorted_by(((_, found)) => unicode.name_key(found.name))
}
