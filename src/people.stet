// What coordinators do to other people's accounts. They can demote or disable each other, but
// nobody can change their own, so a coordinator is always left.
//
// Nothing here sets a password or an address, since whoever can do that can sign in as anyone, and
// read what's private to them. People choose their own passwords, by a link that's mailed to them.
import fields
import server/backend { After, Staff, Tx }
import server/members
import server/password_reset
import ./account
import ./account_mail
import ./communities { Place }
import ./roles { Role }
import ./state { database, Name, State }

// If the role went to whoever joined first, a stranger could take over a new server. If no
// coordinator can sign in, a new ADMIN_EMAIL adds another, who can then disable the old ones.
pub fn add_first_coordinator() {
  members.add_admin_from_env_with(
    "ADMIN_EMAIL",
    "ADMIN_PASSWORD",
    database,
    Role.coordinator.rank(),
    (draft, admin) => { draft.state.names.insert(admin.id, "Coordinator") },
  )
}

pub data Person {
  key id: Text,
  name: Text,
  email: Text,
  role: Role,
  is_invited: Bool,
  is_disabled: Bool,
  may_change: Bool,
  communities: List<Place>,
}

pub Person is fields.Fields

export query list(staff: Staff) -> List<Person> {
  db = database.state()
  database.members().list().items.map(member => Person {
    id: member.id,
    name: account.name_of(db, member.id),
    email: member.name,
    role: roles.with_rank(member.role),
    is_invited: member.invited,
    is_disabled: member.disabled,
    may_change: member.id != staff.id,
    communities: communities.places_for(db, member.id),
  })
}

// Adds an account, and mails them a link. Until they've used it, inviting them again sends a new
// one. Checking the mail settings needs a port, which a transaction can't use. So this returns
// `After`, and Invitation's `save` is the transaction.
export mutation invite(
  _: Staff,
  name: Name,
  email: Text,
  role: Role,
  community_id: Text? = none,
) -> After<Invitation, ()> {
  account_mail.check_can_send()
  After(Invitation { name, email, role, community_id })
}

data Invitation { name: Name, email: Text, role: Role, community_id: Text? }

Invitation is backend.Change {
  fn save(self, staff: Staff, edit db: State, edit tx: Tx) {
    member = password_reset.invite(edit tx, @email, members.as_staff(staff), database)
    members.set_role(edit tx, member.id, @role.rank(), members.as_staff(staff), database)
    db.names.put(member.id, @name)
    db.inviters.put(member.id, staff.id)
    communities.post_invited(edit db, tx.now, @community_id, member.id)
  }
}

// Removes someone who hasn't accepted, which ends their link and frees their address.
export mutation withdraw(staff: Staff, edit db: State, edit tx: Tx, id: Text) {
  members.withdraw_invitation(edit tx, id, members.as_staff(staff), database)
  db.names.remove(id)
  db.inviters.remove(id)
  for community_id in db.communities.all().keys() {
    communities.unpost(edit db, tx.now, community_id, id)
  }
}

pub data Invitee { key id: Text, name: Text, email: Text }

// Whoever would lose their invitation if this person were disabled or demoted, for the confirmation
// to name.
export query invited_by(_: Staff, id: Text) -> List<Invitee> {
  invitees(database.state(), database.members(), id)
}

fn invitees(db: State, accounts: members.Members, inviter_id: Str) -> List<Invitee> {
  ids = db.inviters.all().keys().filter(id => db.inviters.get(id) == inviter_id)
  ids.filter_map(id => Invitee {
    id,
    name: account.name_of(db, id),
    email: (try accounts.get(id)).name,
  })
}

// This and `set_disabled` return those whose invitations were withdrawn.
export mutation set_role(
  staff: Staff,
  edit db: State,
  edit tx: Tx,
  id: Text,
  role: Role,
) -> List<Invitee> {
  members.set_role(edit tx, id, role.rank(), members.as_staff(staff), database)
  if role is :coordinator { [] } else { withdraw_sent_by(staff, edit db, edit tx, id) }
}

// For someone who has left. They're signed out and can't sign in, and their rows stay.
export mutation set_disabled(
  staff: Staff,
  edit db: State,
  edit tx: Tx,
  id: Text,
  is_disabled: Bool,
) -> List<Invitee> {
  if is_disabled {
    members.disable(edit tx, id, members.as_staff(staff), database)
    withdraw_sent_by(staff, edit db, edit tx, id)
  } else {
    members.enable(edit tx, id, members.as_staff(staff), database)
    []
  }
}

// Any of these addresses may be the inviter's own. One that the confirmation didn't name doesn't
// stop this, or they could stay by inviting without a pause.
fn withdraw_sent_by(staff: Staff, edit db: State, edit tx: Tx, inviter_id: Str) -> List<Invitee> {
  withdrawn = invitees(db, tx.members, inviter_id)
  for invitee in withdrawn { withdraw(staff, edit db, edit tx, invitee.id) }
  withdrawn
}
