import tasks
import test_tabs { BrowserTab, css }
import server/scenarios { TestClient, anonymous, checkpoint, kill, start, wait }
import ./account { mailed_code, signed_in }
import ./communities { add_community }
import ./figures
import ./main { play }
import ./page { confirm }
import ./people
import ./reset
import ./roles { Role }
import ./sheet { per }
import ./survey { meals_survey, start_survey }
import ./tallies

// Returns the code in their link.
fn invite_by(sender: TestClient, name: Str, role: Role, community_id: Text? = none) -> Text {
  since = checkpoint()
  sender.send(Server.people.invite(name, "{name}@example.com", role, community_id))
  mailed_code(name, since)
}

// Tries a link, and says whether it worked.
pub fn accepts(code: Str) -> Bool {
  anonymous().post_call(Server.reset.set_password(code, "a-password")).status() == 200
}

// Returns someone whom the coordinator has invited, and their account's id.
pub fn invited(name: Str, role: Role = :teacher) -> (TestClient, Text) {
  carmen = signed_in("carmen")
  expect accepts(invite_by(carmen, name, role))
  (signed_in(name), id_of(carmen, name))
}

pub fn id_of(staff: TestClient, name: Str) -> Text {
  everyone = staff.send(Server.people.list())
  copy (everyone.first_where(it => it.email == "{name}@example.com") else panic("not listed")).id
}

test "a coordinator invites another, demotes them, and disables them" with scenarios, test_tabs {
  play(() => {
    (office, since) = (signed_in("carmen").open_tab("/"), checkpoint())
    office.click("People")
    office.click("Invite someone")
    office.type("Their name", "ann")
    office.type("Their email", "ann@example.com")
    office.type("Their role", "Coordinator")
    office.click("Invite")
    anonymous().send(Server.reset.set_password(mailed_code("ann", since), "a-password"))

    ann = signed_in("ann")
    expect ann.send(Server.people.list()).size == 2
    office.click("Change ann@example.com")
    office.click("Make a teacher")
    expect ann.send(Server.people.list()) fails e and e.kind is :forbidden
    office.click("Change ann@example.com")
    office.click("Disable the account")
    expect ann.send(Server.people.list()) fails e and e.kind is :signed_out
  })
}

test "a teacher can't invite anyone, give a role or disable an account" with scenarios {
  play(() => {
    ((ann, ann_id), (_, bo_id)) = (invited("ann"), invited("bo"))
    inviting = Server.people.invite("cy", "cy@example.com", :teacher)
    expect ann.send(inviting) fails e and e.kind is :forbidden
    expect ann.send(Server.people.set_role(ann_id, :coordinator)) fails e and e.kind is :forbidden
    expect ann.send(Server.people.set_disabled(bo_id, true)) fails e and e.kind is :forbidden
  })
}

test "a coordinator can disable another, even the first, but not themselves" with scenarios {
  play(() => {
    ((ann, ann_id), first) = (invited("ann", :coordinator), signed_in("carmen"))
    _ = ann.send(Server.people.set_disabled(id_of(ann, "carmen"), true))
    expect first.send(Server.people.list()) fails e and e.kind is :signed_out
    expect ann.send(Server.people.set_disabled(ann_id, true)) fails e and e.kind is :forbidden
  })
}

test "an invitation can name a community, which withdrawing it takes back"
    with scenarios, test_tabs {
  play(() => {
    carmen = signed_in("carmen")
    (_, viacha) = (add_community(carmen, "Amaru"), add_community(carmen, "Viacha", "Pisac"))
    office = carmen.open_tab("/people")
    office.click("Invite someone")
    office.type("Their name", "Ana")
    office.type("Their email", "ana@example.com")
    office.type("Their community", "Viacha (Pisac)")
    office.click("Invite")
    expect office.texts(css("tr", showing: "ana@example.com"))
      == ["A Ana ana@example.com Teacher Invited Viacha (Pisac)"]

    ana_id = id_of(carmen, "ana")
    office.click("Change ana@example.com")
    office.click("Withdraw the invitation")
    expect carmen.send(Server.communities.one(viacha)).teachers.is_empty()
    expect carmen.send(Server.communities.add_teacher(viacha, ana_id)) fails e
      and e.message == "That person's invitation was withdrawn."
  })
}

test "someone who's invited again to another community can't read the first one's figures"
    with scenarios, test_tabs {
  play(() => {
    survey = start_survey()
    (carmen, entry) = (survey.carmen, survey.entry(per(10, 10, 10), per(9, 7, 4)))
    (viacha, huilloc) =
      (survey.add_reporting("Viacha", entry), survey.add_reporting("Huilloc", entry))
    for id in [copy viacha, copy huilloc] {
      carmen.send(Server.people.invite("beto", "beto@example.com", :teacher, id))
    }

    wait(1m)                     // for those two mails to go
    (beto, _) = invited("beto")  // This names no community.
    expect carmen.open_tab("/people").texts(css("tr", showing: "beto@example.com"))
      == ["b beto beto@example.com Teacher Huilloc"]
    expect beto.send(Server.figures.of_community(viacha)) fails e and e.kind is :not_found
    expect beto.send(Server.tallies.list(viacha)) fails e and e.kind is :not_found
    expect beto.send(Server.tallies.list(huilloc)).size == 1
  })
}

test "inviting someone again replaces all of their communities, which count as ones they've left"
    with scenarios {
  play(() => {
    survey = meals_survey([])
    (carmen, entry) = (survey.carmen, survey.entry(per(10, 10, 10), per(9, 7, 4)))
    (viacha, huilloc) =
      (survey.add_reporting("Viacha", entry), survey.add_reporting("Huilloc", entry))
    carmen.send(Server.people.invite("beto", "beto@example.com", :teacher, viacha))
    carmen.send(Server.communities.add_teacher(survey.amaru, id_of(carmen, "beto")))
    (chosen, name) = each((copy survey.amaru, "Amaru"), (add_community(carmen, "Sacaca"), "Sacaca"))
    carmen.send(Server.people.invite("beto", "beto@example.com", :teacher, chosen))

    // An invitation that's refused takes nothing away.
    expect carmen.send(Server.people.invite("beto", "beto@example.com", :teacher, "gone")) fails _
    expect carmen.send(Server.people.invite("ana", "ana@example.com", :teacher, huilloc)) fails _
    wait(1m)
    (beto, _) = invited("beto")
    expect beto.send(Server.communities.list()).map(it => it.place.name) == [name]
    expect survey.ana.send(Server.communities.list()).map(it => it.place.name) == ["Amaru"]

    // Only Huilloc is another community to him.
    survey.finish()
    expect survey.ana.send(Server.figures.pooled())[0].pooled is not none
    expect beto.send(Server.figures.pooled())[0].pooled is none
  })
}

test "a teacher gets the coordinator's screens only once they've been made one"
    with scenarios, test_tabs {
  play(() => {
    tab = invited("ann").0.open_tab("/people")
    expect not tab.is_visible("Invite someone") and tab.is_visible("Go to the slopes")
    tab.click("Go to the slopes")
    expect tab.texts(css("nav a")) == ["Slopes", "Changes", "Communities", "Field sheet"]

    office = signed_in("carmen").open_tab("/people")
    office.click("Change ann@example.com")
    office.click("Make a coordinator")
    confirm(office, "Make a coordinator")
    tab.visit("/people")
    expect tab.is_visible("Invite someone")
  })
}

// ## A coordinator who's removed

pub table Removal | label: Str {
  disable         | "Disable the account"
  demote          | "Make a teacher"
}

pub fn remove_coordinator(staff: TestClient, id: Str, removal: Removal) {
  _ = match removal {
    :disable => staff.send(Server.people.set_disabled(id, true))
    :demote => staff.send(Server.people.set_role(id, :teacher))
  }
}

test "a coordinator who's removed can't come back by inviting himself first" with scenarios {
  play(() => {
    (bo, bo_id) = invited("bo", :coordinator)
    code = invite_by(bo, "rosa", :coordinator)
    remove_coordinator(signed_in("carmen"), bo_id, each(Removal.all))
    expect not accepts(code)
  })
}

// Has Carmen start to remove Bo, which opens a confirmation.
fn go_to_remove_bo(removal: Removal) -> BrowserTab {
  office = signed_in("carmen").open_tab("/people")
  office.click("Change bo@example.com")
  office.click(removal.label)
  office
}

test "removing a coordinator names their unaccepted invitations, and withdraws them for good"
    with scenarios, test_tabs {
  play(() => {
    (carmen, (bo, bo_id)) = (signed_in("carmen"), invited("bo", :coordinator))
    amaru = add_community(carmen, "Amaru")
    (rosas, doras) = (invite_by(bo, "rosa", :coordinator), invite_by(bo, "dora", :teacher, amaru))
    expect accepts(invite_by(bo, "eva", :teacher, amaru))
    luzs = invite_by(carmen, "luz", :teacher)
    kill()
    start([])

    removal = each(Removal.all)
    office = go_to_remove_bo(removal)
    expect office.has_text(
      css("dialog"),
      "sent to rosa (rosa@example.com) and dora (dora@example.com).",
    )
    confirm(office, removal.label)
    expect not accepts(rosas) and not accepts(doras)
    expect bo.send(Server.people.list()) fails _
    expect office.texts(css(".person small")).sorted()
      == ["bo@example.com", "carmen@example.com", "eva@example.com", "luz@example.com"]
    expect carmen.send(Server.communities.one(amaru)).teachers.map(it => it.name) == ["eva"]

    _ = carmen.send(Server.people.set_disabled(bo_id, false))
    _ = carmen.send(Server.people.set_role(bo_id, :coordinator))
    expect not accepts(rosas) and not accepts(doras)
    expect signed_in("eva").send(Server.account.me()).only_community == amaru
    expect accepts(luzs) and accepts(invite_by(carmen, "dora", :teacher, amaru))
  })
}

test "an invitation goes with whoever sent it last, and canceling changes nothing"
    with scenarios, test_tabs {
  play(() => {
    (carmen, (bo, _)) = (signed_in("carmen"), invited("bo", :coordinator))
    _ = (invite_by(bo, "rosa", :coordinator), invite_by(carmen, "luz", :teacher))
    (rosas, luzs) = (invite_by(carmen, "rosa", :coordinator), invite_by(bo, "luz", :teacher))
    everyone = carmen.send(Server.people.list())
    office = go_to_remove_bo(:disable)
    expect office.has_text(css("dialog"), "sent to luz (luz@example.com).")
    office.click("Cancel")
    expect carmen.send(Server.people.list()) == everyone

    office.click("Español")
    office.click("Cambiar bo@example.com")
    office.click("Desactivar la cuenta")
    expect office.has_text(css("dialog"), "que envió a luz (luz@example.com).")
    confirm(office, "Desactivar la cuenta")
    expect accepts(rosas) and not accepts(luzs)
  })
}

test "an invitation that's sent while the confirmation is open goes too, and is then named"
    with scenarios, test_tabs {
  play(() => {
    ((bo, _), removal) = (invited("bo", :coordinator), each(Removal.all))
    _ = invite_by(bo, "rosa", :coordinator)
    office = go_to_remove_bo(removal)
    doras = invite_by(bo, "dora", :coordinator)
    confirm(office, removal.label)
    expect not accepts(doras)
    wait(30s)
    expect office.screen().contains("They had just invited dora (dora@example.com) too.")
  })
}

test "an invitation that's sent as its sender is removed is either refused or withdrawn"
    with scenarios {
  play(() => {
    (carmen, (bo, bo_id)) = (signed_in("carmen"), invited("bo", :coordinator))
    removal = each(Removal.all)
    simulate(only: [], () => {
      _ = tasks.map_index(2, i => if i == 0 {
        _ = bo.post_call(Server.people.invite("rosa", "rosa@example.com", :coordinator))
      } else {
        remove_coordinator(carmen, bo_id, removal)
      })

      expect carmen.send(Server.people.list()).all(it => not it.is_invited)
    })
  })
}

type Sender = carmen | bo | cy
type Newcomer = rosa | dora | luz

type Step =
  | invite(Sender, Newcomer, Role)
  | accept(Newcomer)
  | remove(Sender, Removal)
  | restore(Sender)
  | crash

type Steps = List<Step> where it.size <= 10

// The newest link that was mailed to someone.
data Link { code: Text, sender: Sender, is_good: Bool = true }

// Carmen does the removing and the restoring, and can do neither to herself.
test "a link works exactly when its last sender hasn't been removed since" (
  steps: Steps,
  last: Removal,
) with scenarios {
  set_time_limit(5m)
  play(() => {
    carmen = signed_in("carmen")
    for name in ["bo", "cy"] { _ = invited(name, :coordinator) }
    var links = Map<Newcomer, Link>(), joined = Set<Newcomer>(), removed = Set<Sender>()
    first: List<Step> = [:invite(:bo, :rosa, :coordinator), :invite(:cy, :dora, :teacher)]
    ending: List<Step> = [:remove(:bo, last), :accept(:rosa), :accept(:dora), :accept(:luz)]
    for step in first + steps + ending {
      match step {
        :invite(sender, invitee, role) => if not removed.has(sender) and not joined.has(invitee) {
          links[invitee] = Link {
            code: invite_by(signed_in(sender.name), invitee.name, role),
            sender,
          }
        }
        :accept(invitee) => if links.swap_remove(invitee) is some(link) {
          expect accepts(link.code) == link.is_good
          if link.is_good { joined.add(invitee) }
        }
        :remove(:carmen, _) | :restore(:carmen) => {}
        :remove(sender, removal) => {
          remove_coordinator(carmen, id_of(carmen, sender.name), removal)
          removed.add(sender)
          for _, edit link in links {
            if link.sender == sender { link.is_good = false }
          }
        }
        :restore(sender) => {
          _ = carmen.send(Server.people.set_disabled(id_of(carmen, sender.name), false))
          _ = carmen.send(Server.people.set_role(id_of(carmen, sender.name), :coordinator))
          _ = removed.swap_remove(sender)
        }
        :crash => {
          kill()
          start([])
        }
      }
    }

    // Whoever has accepted stays, and nobody else is left.
    expect carmen.send(Server.people.list()).size == 3 + joined.size
    for invitee in joined { _ = signed_in(invitee.name).send(Server.account.me()) }
  })
}
