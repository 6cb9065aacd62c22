// Which pooled slopes a teacher is sent, and which are held back.
import server/scenarios { TestClient }
import ../share/slopes { slope }
import ./communities { teacher_in }
import ./figures { pools }
import ./main { play }
import ./people { invited }
import ./sheet { per }
import ./survey { Survey, first_round, full_survey, meals_survey, report, start_survey, ten_each }
import ../share/counts { counted }
import ./tallies

with scenarios

test "a teacher gets no counts, and no slope that only one other community is in" {
  play(() => {
    survey = full_survey()
    survey.finish()
    meals = Pooled {
      slope: slope(90, 75, 40),
      communities: 3,
      has_few_answers: false,
      counts: none,
    }

    expect pools(survey.ana) == [some(meals), none]

    // To someone who teaches in neither, both of the market's communities are other ones. But
    // Huilloc gave 50 of their 60 parents' answers.
    (dora, dora_id) = invited("dora")
    expect pools(dora).map(it => it?.communities) == [some(3), none]

    for community in survey.carmen.send(Server.communities.list()) {
      if community.place.name is "Huilloc" | "Viacha" {
        survey.carmen.send(Server.communities.add_teacher(community.id, dora_id))
      }
    }

    expect pools(dora).all(it => it is none)
  })
}

test "a slope of two communities is shown to a teacher who's in neither" {
  play(() => {
    survey = meals_survey([("Viacha", per(10, 10, 10), per(6, 3, 1))])
    _ = report(survey.ana, survey.amaru, survey.entry(per(10, 10, 10), per(8, 5, 2)))
    survey.finish()
    expect pools(invited("dora").0)[0]?.slope == slope(70, 40, 15)
  })
}

// Ana knows Amaru's figures, so a slope of just Amaru and Viacha would give her Viacha's.
test "a slope that's held back from a teacher stays so when she leaves her community" {
  play(() => {
    survey = start_survey()
    entry = survey.entry(per(10, 10, 10), per(8, 5, 2))
    _ = report(each(survey.ana, survey.carmen), survey.amaru, entry)
    _ = survey.add_reporting("Viacha", survey.entry(per(10, 10, 10), per(6, 3, 1)))
    has_huilloc = each(false, true)
    if has_huilloc {
      _ = survey.add_reporting("Huilloc", survey.entry(per(20, 20, 20), per(10, 8, 1)))
    }

    survey.finish()
    expected: Slope? = if has_huilloc { slope(60, 40, 10) } else { none }
    expect pools(survey.ana)[0]?.slope == expected
    survey.carmen.send(Server.communities.remove_teacher(survey.amaru, survey.ana_id))
    expect pools(survey.ana)[0]?.slope == expected
  })
}

// Dora has no posting in Amaru, and nor has a teacher who left it under an earlier release.
test "a community isn't another one to someone who reported its tally, such as a past coordinator" {
  play(() => {
    (survey, (dora, dora_id)) = (start_survey(), invited("dora", :coordinator))
    _ = report(dora, survey.amaru, survey.entry(per(10, 10, 10), per(8, 5, 2)))
    _ = survey.carmen.send(Server.people.set_role(dora_id, :teacher))
    _ = survey.add_reporting("Viacha", survey.entry(per(10, 10, 10), per(6, 3, 1)))
    survey.finish()
    expect pools(dora)[0] is none
  })
}

test "a teacher gets no slope that's one large community's, beside a tiny one" {
  play(() => {
    survey = meals_survey([
      ("Viacha", per(200, 200, 200), per(180, 120, 40)),
      ("Huilloc", per(1, 1, 1), per(1, 1, 0)),
    ])
    survey.finish()
    expect pools(survey.carmen)[0]?.slope == slope(90, 60, 20)
    expect pools(survey.ana) == [none]
  })
}

// Ana's own community is far the largest, and Sacaca isn't in the slope, so neither counts.
test "another community may give four fifths of a generation's answers, and no more" {
  play(() => {
    (children, has_sacaca) = (each(40, 41), each(false, true))
    survey = meals_survey([
      ("Viacha", per(40, 40, children), per(32, 20, 8)),
      ("Huilloc", per(10, 10, 10), per(8, 5, 2)),
    ])
    _ = report(survey.ana, survey.amaru, survey.entry(per(500, 500, 500), per(400, 250, 100)))
    if has_sacaca {
      _ = survey.add_reporting("Sacaca", survey.entry(per(none, none, 30), per(none, none, 6)))
    }

    survey.finish()
    expect pools(survey.ana)[0]?.slope
      == if children == 40 { some(slope(80, 50, 20)) } else { none }
  })
}

// Beto taught in Viacha during round 1, and has moved to Amaru for round 2.
fn after_beto_has_moved() -> (Survey, TestClient) {
  survey = meals_survey(first_round)
  viacha = survey.community("Viacha")
  (beto, beto_id) = teacher_in(viacha, "beto")
  survey.move_on_from(1)
  survey.carmen.send(Server.communities.remove_teacher(viacha, beto_id))
  survey.carmen.send(Server.communities.add_teacher(survey.amaru, beto_id))
  (survey, beto)
}

test "a teacher who has moved sees every round of their new community, and none of their old" {
  play(() => {
    (survey, beto) = after_beto_has_moved()
    expect beto.send(Server.figures.of_community(survey.amaru, 1))[0].counts
      == counted((10, 10), (6, 10), (3, 10))
    expect beto.send(Server.tallies.list(survey.amaru, 1)).size == 1
    viacha = survey.community("Viacha")
    id = copy survey.carmen.send(Server.tallies.list(viacha, 1))[0].version.id
    expect beto.send(Server.tallies.one(viacha, id)) fails e and e.kind is :not_found
    for round in [1, 2] {
      expect beto.send(Server.tallies.list(viacha, round)) fails e and e.kind is :not_found
      expect beto.send(Server.figures.of_community(viacha, round)) fails e and e.kind is :not_found
    }
  })
}

test "a community that a teacher has left may give four times what the others did, and no more" {
  play(() => {
    (survey, beto) = after_beto_has_moved()
    children = each(80, 81)
    survey.report_meals(2, [
      ("Viacha", per(80, 80, children), per(64, 40, 16)),
      ("Huilloc", ten_each, per(8, 5, 2)),
      ("Paru Paru", ten_each, per(8, 5, 2)),
    ])

    // He can subtract Amaru's answers, so they hide nothing, however many there are.
    if each(false, true) {
      survey.report_meals(2, [("Amaru", per(500, 500, 500), per(400, 250, 100))])
    }

    survey.finish(2)
    expect pools(beto)[0]?.slope == if children == 80 { some(slope(80, 50, 20)) } else { none }
  })
}

test "a community where a teacher taught only in round 1 is still their own in round 2" {
  play(() => {
    (survey, beto) = after_beto_has_moved()
    survey.report_meals(2, [
      ("Viacha", per(80, 80, 80), per(64, 40, 16)),
      ("Huilloc", per(80, 80, 80), per(64, 40, 16)),
    ])
    survey.finish(2)
    expect pools(beto) == [none] and pools(survey.ana)[0]?.slope == slope(80, 50, 20)
  })
}

test "a community that has someone's tally in one round is their own in the other" {
  play(() => {
    (survey, (dora, dora_id)) = (meals_survey([]), invited("dora", :coordinator))
    hers = each(1, 2)
    for round in [1, 2] {
      survey.report_meals(round, first_round[..2])
      if round == hers { _ = report(dora, survey.amaru, survey.march_entry(), round) }
      survey.move_on_from(round)
    }

    _ = survey.carmen.send(Server.people.set_role(dora_id, :teacher))
    expect dora.send(Server.figures.pooled(3 - hers))[0].pooled is none
    expect invited("eli").0.send(Server.figures.pooled(3 - hers))[0].pooled is not none
  })
}
