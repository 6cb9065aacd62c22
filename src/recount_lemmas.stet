// The steps that show that the code's sums agree with recount.stet.
import server/backend { User }
import ../share/counts { Counts }
import ../share/generations { Generation }
import ./pooling { Contribution, Pooled }
import ./recount {
  are_its_counts, are_its_sheets, community_ids, formers_answers, has_entered, is_its_pool,
  is_share, is_stranger, is_their_tie, none_outweighs, pooled_asked, pooled_speakers,
  strangers_answers,
}
import ./roles
import ./sheet { Sheet }
import ./state { DistrictId, Round, State }

// The second `require` is what `sheet.add_up` claims.
pub proof fn sheets_add_up(
  db: State,
  round: Round,
  community_id: Str,
  sheets: [Sheet],
  setting_id: Str,
  sums: Counts,
) {
  require are_its_sheets(db, round, community_id, sheets)
  require every generation: Generation {
    sums.among(generation).asked == sheets.sum(it => it.count(setting_id, generation).asked)
      and sums.among(generation).speakers
        == sheets.sum(it => it.count(setting_id, generation).speakers)
  }

  claim are_its_counts(db, round, community_id, setting_id, sums)
}

// Given one true contribution from each of the district's communities, `pooled_for` gives the true
// pool.
pub proof fn contributions_pool(
  db: State,
  round: Round,
  district: DistrictId?,
  user: User,
  setting_id: Str,
  contributions: [Contribution],
  pooled: Pooled?,
) {
  require are_the_contributions(db, round, district, user, setting_id, contributions)
  require user.role >= roles.Role.coordinator.rank()
    or (district is none and db.finished_on(round) is not none)
  require pooling.pooled_for(roles.with_rank(user.role), contributions) == pooled
  claim is_its_pool(db, round, district, user, setting_id, pooled)

  ids = community_ids(db, district)
  prove every i in 0..ids.size {
    counts.is_complete(contributions[i].counts) == has_entered(db, round, ids[i], setting_id)
  }

  prove contributions.count(it => counts.is_complete(it.counts))
    == ids.count(id => has_entered(db, round, id, setting_id))
  prove contributions.count(it => counts.is_complete(it.counts) and it.tie is :stranger)
    == ids.count(id => has_entered(db, round, id, setting_id) and is_stranger(db, user.id, id))
  prove every generation: Generation {
    contributions
        .map(it => it.counts)
        .filter(counts.is_complete)
        .sum(it => it.among(generation).asked)
      == pooled_asked(db, round, district, setting_id, generation)
  }

  prove every generation: Generation {
    contributions
        .map(it => it.counts)
        .filter(counts.is_complete)
        .sum(it => it.among(generation).speakers)
      == pooled_speakers(db, round, district, setting_id, generation)
  }

  proof contributions_weigh(db, round, district, user, setting_id, contributions)
  if pooled is some(shown) {
    sums = counts.pool(contributions.map(it => it.counts))
    prove every generation: Generation {
      sums.among(generation).asked == pooled_asked(db, round, district, setting_id, generation)
        and sums.among(generation).speakers
          == pooled_speakers(db, round, district, setting_id, generation)
    }

    prove every generation: Generation {
      is_share(
        shown.slope.among(generation),
        sums.among(generation).speakers,
        sums.among(generation).asked,
      )
    }
  }
}

proof fn contributions_weigh(
  db: State,
  round: Round,
  district: DistrictId?,
  user: User,
  setting_id: Str,
  contributions: [Contribution],
) {
  require are_the_contributions(db, round, district, user, setting_id, contributions)
  require contributions.size <= Size.max_items()
  claim pooling.one_outweighs(contributions)
    != none_outweighs(db, round, district, user.id, setting_id)

  ids = community_ids(db, district)
  prove every generation: Generation {
    every i in 0..ids.size {
      contributions[i].answers_as(:stranger, generation)
        == strangers_answers(db, round, user.id, ids[i], setting_id, generation)
    }
  }

  prove every generation: Generation {
    contributions.sum(it => it.answers_as(:stranger, generation))
      == ids.sum(id => strangers_answers(db, round, user.id, id, setting_id, generation))
  }

  prove every generation: Generation {
    every i in 0..ids.size {
      contributions[i].answers_as(:former, generation)
        == formers_answers(db, round, user.id, ids[i], setting_id, generation)
    }
  }
}

spec fn are_the_contributions(
  db: State,
  round: Round,
  district: DistrictId?,
  user: User,
  setting_id: Str,
  contributions: [Contribution],
) -> Bool {
  ids = community_ids(db, district)
  contributions.size == ids.size and every i in 0..ids.size {
    are_its_counts(db, round, ids[i], setting_id, contributions[i].counts)
      and is_their_tie(db, user.id, ids[i], contributions[i].tie)
  }
}
