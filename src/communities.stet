// The communities that take part, and who teaches in each.
import calls { Edit, Seen }
import server/backend { Staff, Tx, User }
import ../share/spelling
import ./access
import ./account
import ./state { Community, Name, State }

pub data Place { name: Name, district: Name? }
pub data Teacher { key id: Text, name: Text }
pub data ListedCommunity { key id: Text, place: Place, teachers: List<Teacher> }

pub fn place_of(saved: Community) -> Place { Place { name: saved.name, district: saved.district } }

fn listed(db: State, id: Str, saved: Community) -> ListedCommunity {
  teachers = db.postings.all()
    .under(id)
    .keys()
    .map(((_, teacher_id)) => Teacher { id: teacher_id, name: account.name_of(db, teacher_id) })

  ListedCommunity { id, place: place_of(saved), teachers }
}

export query list(user: User, db: State) -> List<ListedCommunity> {
  access.communities(db, user).map(((id, saved)) => listed(db, id, saved))
}

export query one(user: User, db: State, id: Text) -> ListedCommunity {
  listed(db, id, access.community(db, user, id))
}

export mutation add(_: Staff, edit db: State, edit tx: Tx, place: Place) -> Text {
  id = tx.new_id()
  save(edit db, id, place)
  id
}

export mutation rename(_: Staff, edit db: State, id: Text, change: Edit<Place>) -> Place {
  saved = place_of(find(db, id))
  place = change.over(saved)

  // An earlier release may have saved another community that now counts as the same.
  if place != saved { save(edit db, id, place) }
  place
}

export mutation delete(_: Staff, edit db: State, edit tx: Tx, seen: Seen<ListedCommunity>) {
  id = seen.value.id
  seen.check_unchanged(listed(db, id, find(db, id)))
  tally_count = db.tallies.count_under(id)
  removable = if db.latest_finished_on is none { db.tally_count(id, db.latest_round()) } else { 0 }
  if tally_count > removable {
    fail calls.invalid("This community has tallies in a finished round, so it can't be deleted.")
  }

  if tally_count > 0 {
    fail calls.invalid("This community has tallies, so it can't be deleted until they're removed.")
  }

  for key in db.postings.all().under(id).keys() { unpost(edit db, tx.now, key.0, key.1) }
  db.communities.remove(id)
}

export mutation add_teacher(_: Staff, edit db: State, edit tx: Tx, id: Text, teacher_id: Text) {
  claim if succeeds {
    db.teaches(teacher_id, id) and db.postings.differs_only_at(old db.postings, (id, teacher_id))
  }

  post(edit db, tx.now, id, teacher_id)
}

export mutation remove_teacher(_: Staff, edit db: State, edit tx: Tx, id: Text, teacher_id: Text) {
  claim succeeds
    and not db.teaches(teacher_id, id)
    and db.postings.differs_only_at(old db.postings, (id, teacher_id))

  unpost(edit db, tx.now, id, teacher_id)

  // Otherwise they could send an old call again, and get its saved reply.
  tx.withhold_stored_responses(teacher_id)
}

// An invitation's community replaces all that they had. With none, they keep theirs.
pub fn post_invited(edit db: State, now: Moment, community_id: Text?, teacher_id: Str) {
  claim if succeeds {
    every person: Text {
      every id: Text {
        db.teaches(person, id)
          == if person == teacher_id and community_id is not none {
            id == community_id
          } else {
            (old db).teaches(person, id)
          }
      }
    }
  }

  chosen = community_id else return
  replaced = db.postings.all().keys().filter(key => key.1 == teacher_id and key.0 != chosen)
  for done, key in replaced {
    invariant every other: (Text, Text) {
      db.teaches(other.1, other.0)
        == ((old db).teaches(other.1, other.0) and not replaced[..done].has(other))
    }

    unpost(edit db, now, key.0, key.1)
  }

  post(edit db, now, chosen, teacher_id)
}

fn post(edit db: State, now: Moment, community_id: Str, teacher_id: Str) {
  _ = find(db, community_id)
  if not db.names.has(teacher_id) {
    fail calls.not_found("That person's invitation was withdrawn.")
  }

  if not db.teaches(teacher_id, community_id) {
    db.postings.insert((community_id, teacher_id), now)
  }
}

pub fn unpost(edit db: State, now: Moment, community_id: Str, teacher_id: Str) {
  if db.teaches(teacher_id, community_id) {
    db.postings.remove((community_id, teacher_id))
    db.departures.put((community_id, teacher_id), now)
  }
}

// The communities that someone teaches in.
pub fn places_for(db: State, teacher_id: Str) -> List<Place> {
  theirs = db.communities.all().to_list().filter(((id, _)) => db.teaches(teacher_id, id))
  theirs.map(((_, saved)) => place_of(saved))
}

fn find(db: State, id: Str) -> Community {
  db.communities.get(id) else fail calls.not_found("That community has been deleted.")
}

// Villages in different districts often share a name, so only the pair has to differ.
fn save(edit db: State, id: Str, place: Place) {
  for (other_id, other) in db.communities.all().to_list() {
    if other_id != id and place_key(place_of(other)) == place_key(place) {
      fail calls.invalid(
        "That community is already listed. If this is another, give its district.",
        field: "name",
      )
    }
  }

  db.communities.put(id, Community { name: place.name, district: place.district })
}

fn place_key(place: Place) -> (Text, Text) {
  (spelling.name_key(place.name), spelling.name_key(place.district else ""))
}
