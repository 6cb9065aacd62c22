// The districts that the slopes can be narrowed to. They aren't saved, but come from what each
// community says now.
import unicode
import server/backend { User }
import ./access
import ./recount
import ./state { DistrictId, State }

// The one with no name is made up of the communities that have no district.
pub data District { key id: DistrictId, name: Text? }

// The districts of the communities that the user may see, each spelled as its first community by
// name spells it. The page puts them in its reader's alphabetical order.
export query list(user: User, db: State) -> List<District> {
  var found = Map<DistrictId, District>()
  for (_, community) in access.communities(db, user) {
    id = community.district_id()
    name = if id == state.no_district { none } else { community.district }
    _ = found.get_or_insert(id, District { id, name: name.map(it => Text(unicode.trim(it))) })
  }

  if found.any((_, district) => district.name is not none) { found.values() } else { [] }
}

// The district that was requested, if it's one of the user's choices. None means all of them.
pub fn or_all(db: State, user: User, requested: DistrictId?) -> DistrictId? {
  claim result == if requested is some(id) and is_a_choice(db, user, id) { requested } else { none }

  id = try requested
  theirs = access.communities(db, user).map(((_, community)) => community.district_id())
  if theirs.has(id) and theirs.any(it => it != state.no_district) { id } else { none }
}

// A community that they may see is in it, and some community that they may see has a district.
spec fn is_a_choice(db: State, user: User, district: DistrictId) -> Bool {
  (any id: Text {
    access.is_open_to(db, user, id) and recount.is_in(db, id, district)
  })
    and any id: Text {
      access.is_open_to(db, user, id) and recount.has_a_district(db, id)
    }
}
