// Signing in, and a user's own account.
import calls { Edit }
import server/backend { Password, Session, User }
import ./access
import ./roles { Role }
import ./state { database, State }

pub type Name = state.Name

// `only_community` is set for a teacher who has just one, so that the page can lead straight to it.
pub data Me { name: Name, role: Role, only_community: Text? }

pub fn name_of(db: State, user_id: Str) -> Name { db.names.get(user_id) else "?" }

export query me(user: User, db: State) -> Me {
  (role, visible) = (roles.with_rank(user.role), access.communities(db, user))
  only_community: Text? = if role is :teacher and visible.size == 1 { visible[0].0 } else { none }
  Me { name: name_of(db, user.id), role, only_community }
}

export mutation rename(user: User, edit db: State, change: Edit<Name>) -> Name {
  name = change.over(name_of(db, user.id))
  db.names.put(user.id, name)
  name
}

export mutation sign_in(edit session: Session, email: Text, password: Password) by anyone {
  safe to repeat

  backend.sign_in(edit session, email, password, database)
}

export mutation change_password(
  edit session: Session,
  user: User,
  old_password: Password,
  new_password: Password,
) {
  backend.change_password(edit session, user, old_password, new_password, database, (_, _) => {})
}
