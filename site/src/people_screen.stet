// The coordinator's list of accounts. For anyone else the query is refused.
import avatar { Avatar }
import icons { Icon }
import locale
import messages
import extra/data_table
import widgets/dialog
import widgets/menus
import widgets/toasts
import ../../src/people { Invitee, Person }
import ./invitation_form { InvitationDialog }
import ./layout { WithLatestRound }
import ./words

table Say                         | text: Literal? {
  title                           | `People`
  purpose                         | `Only people whom a coordinator has invited can sign in.`
  invite                          | `Invite someone`
  name                            | `Name`
  invited                         | `Invited`
  disabled                        | `Disabled`
  actions                         | `Actions`
  change(email: Text)             | `Change {email}`
  make_teacher                    | `Make a teacher`
  make_coordinator                | `Make a coordinator`
  confirm_coordinator(name: Text) | `Make {name} a coordinator?`
  disable                         | `Disable the account`
  enable                          | `Enable the account`
  withdraw                        | `Withdraw the invitation`
  confirm_teacher(name: Text)     | `Make {name} a teacher?`
  confirm_disable(name: Text)     | `Disable {name}'s account?`
  also_withdrew(invitees: Text)   | `They had just invited {invitees} too. That has also been withdrawn.`
  will_withdraw(invitees: Text)   | `This withdraws the invitations that they sent to {invitees}. Invite again anyone who should still join.`
}

Say is translated

view PeopleScreen() at "/people" in WithLatestRound {
  live everyone = await Server.people.list()
  live columns = [
    data_table.column("name", say(:name), also_shows: ["email"]),
    data_table.column("role", words.say(:role)),
    data_table.column("communities", words.say(:communities), cell_class: "wrap", has_data: false),
    data_table.actions_column(say(:actions)),
  ]
  live table = data_table.table(
    @everyone,
    person => person.id,
    @columns,
    default_sort: "name",
    is_paged: false,
  )
  var is_inviting = false

  <title>{say(:title)}</title>
  <header>
    <hgroup><h1>{say(:title)}</h1><p>{say(:purpose)}</p></hgroup>
    <button class="primary" on.click={@is_inviting = true}>
      <Icon name={icons.plus}/>{say(:invite)}
    </button>
  </header>
  if @everyone.size > 10 { <data_table.Search table={@table}/> }
  <data_table.Table table={@table} label={say(:title)}>
    view cell(person, field) {
      match field {
        "name" => <PersonName person={person}/>
        "role" => <PersonRole person={person}/>
        "communities" => "{locale.list(person.communities.map(words.place))}"
        else => if person.may_change { <PersonMenu person={person}/> }
      }
    }
  </data_table.Table>
  if @is_inviting { <InvitationDialog on.close={@is_inviting = false}/> }
}

view PersonName(person: Person) {
  <div class="person">
    <Avatar name={person.name}/>
    <div>{person.name} <small class="muted below">{person.email}</small></div>
  </div>
}

view PersonRole(person: Person) {
  <span class="row">
    {words.role(person.role)}
    if person.is_invited { <span class="badge warning">{say(:invited)}</span> }
    if person.is_disabled { <span class="badge">{say(:disabled)}</span> }
  </span>
}

view PersonMenu(person: Person) {
  action promote() {
    skip if running

    question = say(:confirm_coordinator(person.name))
    if await dialog.confirm(
      question,
      detail: words.say(:coordinator_powers),
      accept: say(:make_coordinator),
    ) {
      _ = await Server.people.set_role(person.id, :coordinator)
    }
  }

  action demote() {
    skip if running

    question = say(:confirm_teacher(person.name))
    named = await confirm_withdrawals(person.id, question, say(:make_teacher)) else return
    tell_of_unnamed(await Server.people.set_role(person.id, :teacher), named)
  }

  action disable() {
    skip if running

    question = say(:confirm_disable(person.name))
    named = await confirm_withdrawals(person.id, question, say(:disable)) else return
    tell_of_unnamed(await Server.people.set_disabled(person.id, true), named)
  }

  <menus.Menu class="ghost icon" aria-label={say(:change(person.email))}>
    view label() { <Icon name={icons.ellipsis}/> }
    if person.role is :teacher {
      <menus.MenuItem on.click={promote()}>{say(:make_coordinator)}</menus.MenuItem>
    } else {
      <menus.MenuItem on.click={demote()}>{say(:make_teacher)}</menus.MenuItem>
    }
    if person.is_disabled {
      <menus.MenuItem on.click={Server.people.set_disabled(person.id, false)}>
        {say(:enable)}
      </menus.MenuItem>
    } else {
      <menus.MenuItem on.click={disable()}>{say(:disable)}</menus.MenuItem>
    }
    if person.is_invited {
      <menus.MenuItem on.click={Server.people.withdraw(person.id)}>{say(:withdraw)}</menus.MenuItem>
    }
  </menus.Menu>
}

// Returns those whose invitations would go with this person, or none if that's declined. It asks
// only if there are any.
fn confirm_withdrawals(inviter_id: Str, question: Str, accept: Str) -> List<Invitee>? {
  invitees = await Server.people.invited_by(inviter_id)
  if invitees.is_empty() { return [] }

  detail = say(:will_withdraw(listed(invitees)))
  if await dialog.confirm(question, detail, accept, is_destructive: true) { invitees } else { none }
}

// These were invited while the confirmation was open.
fn tell_of_unnamed(withdrawn: [Invitee], named: [Invitee]) {
  unnamed = withdrawn.filter(it => not named.has(it))
  if unnamed.is_empty() { return }
  toasts.show(say(:also_withdrew(listed(unnamed))), kind: :warning, duration: 0s)
}

fn listed(invitees: [Invitee]) -> Text { locale.list(invitees.map(it => "{it.name} ({it.email})")) }
