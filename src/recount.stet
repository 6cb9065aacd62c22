// What the figures have to be, counted straight from the saved rows. Only claims use this. It calls
// none of the code that it checks, so that one slip can't change both.
import server/backend { User }
import ../share/counts { Counts }
import ../share/generations { Generation }
import ../share/spelling
import ./pooling { Pooled, Tie }
import ./roles { Role }
import ./setting_list { ListedSetting }
import ./sheet { Sheet }
import ./state { DistrictId, Round, State, Tally }

// ## One community

pub spec fn tallies_of(db: State, round: Round, community_id: Str) -> List<((Text, Text), Tally)> {
  db.tallies.entries().filter(((key, tally)) => key.0 == community_id and tally.round == round)
}

// People count as asked only where there's an answer.
spec fn asked_on(sheet: Sheet?, setting_id: Str, generation: Generation) -> Int {
  if sheet?.speakers.get(setting_id)?.among(generation) is none { return 0 }
  sheet?.asked.among(generation) else 0
}

spec fn speakers_on(sheet: Sheet?, setting_id: Str, generation: Generation) -> Int {
  sheet?.speakers.get(setting_id)?.among(generation) else 0
}

spec fn asked(
  db: State,
  round: Round,
  community_id: Str,
  setting_id: Str,
  generation: Generation,
) -> Int {
  tallies_of(db, round, community_id)
    .sum(((_, tally)) => asked_on(tally.contents(), setting_id, generation))
}

spec fn speakers(
  db: State,
  round: Round,
  community_id: Str,
  setting_id: Str,
  generation: Generation,
) -> Int {
  tallies_of(db, round, community_id)
    .sum(((_, tally)) => speakers_on(tally.contents(), setting_id, generation))
}

pub spec fn are_its_counts(
  db: State,
  round: Round,
  community_id: Str,
  setting_id: Str,
  shown: Counts,
) -> Bool {
  every generation: Generation {
    shown.among(generation).asked == asked(db, round, community_id, setting_id, generation)
      and shown.among(generation).speakers
        == speakers(db, round, community_id, setting_id, generation)
  }
}

// The same, for each of these settings in turn.
pub spec fn are_its_counts_in(
  db: State,
  round: Round,
  community_id: Str,
  settings: [ListedSetting],
  shown: [Counts],
) -> Bool {
  shown.size == settings.size and every i in 0..shown.size {
    are_its_counts(db, round, community_id, settings[i].id, shown[i])
  }
}

// Whether these are the community's saved sheets, each once.
pub spec fn are_its_sheets(db: State, round: Round, community_id: Str, sheets: [Sheet]) -> Bool {
  saved = tallies_of(db, round, community_id)
  sheets.size == saved.size
    and every i in 0..sheets.size { identical(saved[i].1.contents(), some(sheets[i])) }
}

// ## Districts

spec fn district_key(db: State, community_id: Str) -> Text {
  spelling.name_key(db.communities.row(community_id)?.district else "")
}

pub spec fn has_a_district(db: State, community_id: Str) -> Bool {
  not is_in(db, community_id, state.no_district)
}

// Every community is in none, which stands for all districts.
pub spec fn is_in(db: State, community_id: Str, district: DistrictId?) -> Bool {
  id = district else return true
  key = district_key(db, community_id)
  if key == "" { id == state.no_district } else { id == key }
}

// ## The pool

pub spec fn has_entered(db: State, round: Round, community_id: Str, setting_id: Str) -> Bool {
  every generation: Generation { asked(db, round, community_id, setting_id, generation) > 0 }
}

pub spec fn community_ids(db: State, district: DistrictId?) -> List<Text> {
  db.communities.entries().map(entry => entry.0).filter(id => is_in(db, id, district))
}

pub spec fn pooled_asked(
  db: State,
  round: Round,
  district: DistrictId?,
  setting_id: Str,
  generation: Generation,
) -> Int {
  community_ids(db, district).sum(id => if has_entered(db, round, id, setting_id) {
    asked(db, round, id, setting_id, generation)
  } else {
    0
  })
}

pub spec fn pooled_speakers(
  db: State,
  round: Round,
  district: DistrictId?,
  setting_id: Str,
  generation: Generation,
) -> Int {
  community_ids(db, district).sum(id => if has_entered(db, round, id, setting_id) {
    speakers(db, round, id, setting_id, generation)
  } else {
    0
  })
}

// Whether they've never taught there, and none of its tallies in any round is theirs.
pub spec fn is_stranger(db: State, user_id: Str, community_id: Str) -> Bool {
  db.postings.row((community_id, user_id)) is none
    and db.departures.row((community_id, user_id)) is none
    and every row in db.tallies.entries() {
      row.0.0 != community_id or row.1.reporter_id != user_id
    }
}

// Whether it's their own, though they don't teach there now.
pub spec fn is_former(db: State, user_id: Str, community_id: Str) -> Bool {
  db.postings.row((community_id, user_id)) is none and not is_stranger(db, user_id, community_id)
}

pub spec fn is_their_tie(db: State, user_id: Str, community_id: Str, tie: Tie) -> Bool {
  (tie is :stranger) == is_stranger(db, user_id, community_id)
    and (tie is :former) == is_former(db, user_id, community_id)
}

// A community's answers in a setting's slope, or 0 if it's one of the user's own.
pub spec fn strangers_answers(
  db: State,
  round: Round,
  user_id: Str,
  community_id: Str,
  setting_id: Str,
  generation: Generation,
) -> Int {
  if has_entered(db, round, community_id, setting_id) and is_stranger(db, user_id, community_id) {
    asked(db, round, community_id, setting_id, generation)
  } else {
    0
  }
}

// The same, or 0 unless it's a former one of theirs.
pub spec fn formers_answers(
  db: State,
  round: Round,
  user_id: Str,
  community_id: Str,
  setting_id: Str,
  generation: Generation,
) -> Int {
  if has_entered(db, round, community_id, setting_id) and is_former(db, user_id, community_id) {
    asked(db, round, community_id, setting_id, generation)
  } else {
    0
  }
}

// Their own communities aside, none gave more than four fifths of a generation's answers. Nor did a
// former one of theirs give more than four times as many as those others gave together.
pub spec fn none_outweighs(
  db: State,
  round: Round,
  district: DistrictId?,
  user_id: Str,
  setting_id: Str,
) -> Bool {
  every generation: Generation {
    together = community_ids(db, district)
      .sum(id => strangers_answers(db, round, user_id, id, setting_id, generation))
    every id in community_ids(db, district) {
      5 * strangers_answers(db, round, user_id, id, setting_id, generation) <= 4 * together
        and formers_answers(db, round, user_id, id, setting_id, generation) <= 4 * together
    }
  }
}

// Whether this is just what the user should be shown of the setting's pool in the district.
pub spec fn is_its_pool(
  db: State,
  round: Round,
  district: DistrictId?,
  user: User,
  setting_id: Str,
  pooled: Pooled?,
) -> Bool {
  opaque
  is_coordinator = user.role >= Role.coordinator.rank()
  entered = community_ids(db, district).count(id => has_entered(db, round, id, setting_id))
  others = community_ids(db, district)
    .count(id => has_entered(db, round, id, setting_id) and is_stranger(db, user.id, id))
  is_due = if is_coordinator {
    entered >= 1
  } else {
    district is none
      and db.finished_on(round) is not none
      and others >= 2
      and none_outweighs(db, round, district, user.id, setting_id)
  }

  shown = pooled else return not is_due

  // A new field won't compile until it's listed here, so say whether a teacher may have it.
  Pooled { slope, communities, has_few_answers, counts: sums } = shown
  is_due
    and communities == entered
    and (sums is not none) == is_coordinator
    and has_few_answers == (any generation: Generation {
      pooled_asked(db, round, district, setting_id, generation) < 20
    })
    and every generation: Generation {
      part = pooled_speakers(db, round, district, setting_id, generation)
      whole = pooled_asked(db, round, district, setting_id, generation)
      is_share(slope.among(generation), part, whole)
        and if sums?.among(generation) is some(sum) { sum.speakers == part and sum.asked == whole }
    }
}

// The nearest whole percent, except that 0 means nobody and 100 means everybody.
pub spec fn is_share(share: Int, part: Int, whole: Int) -> Bool {
  (share == 0) == (part == 0)
    and (share == 100) == (part == whole)
    and (share == 1 or (2 * share - 1) * whole <= 200 * part)
    and (share == 99 or 200 * part < (2 * share + 1) * whole)
}
