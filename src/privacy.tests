// Each scene is played twice, with one secret changed. A teacher then calls every export, and the
// test fails if any reply to her differs.
import calls { Edit, Seen }
import time
import server/scenarios { Reply, TestClient, anonymous }
import server/two_worlds { Worlds }
import ../share/slopes { slope }
import ./account { signed_in }
import ./communities { add_community, teacher_in }
import ./comparison
import ./entry { Entry }
import ./figures { pools }
import ./main { play }
import ./people { invited }
import ./rounds
import ./sheet { Speakers, per }
import ./state { Round }
import ./survey { Survey, meals_survey, report, second_round, set_district, start_survey, ten_each }
import ./tallies
import ./finishing

with scenarios

// Amaru, Huilloc and Sacaca have each reported 80%, 50% and 20% for meals, which makes 40/50, 25/50
// and 10/50. This returns the id of Viacha, which has no tallies yet.
fn survey_with_a_slope() -> (Survey, Text) {
  survey = start_survey()
  _ = report(survey.ana, survey.amaru, survey.entry(per(10, 10, 10), per(8, 5, 2)))
  for name in ["Huilloc", "Sacaca"] {
    _ = survey.add_reporting(name, survey.entry(per(20, 20, 20), per(16, 10, 4)))
  }

  (survey, add_community(survey.carmen, "Viacha"))
}

fn add(reporter: TestClient, community_id: Str, entry: Entry, round: Round = 1) -> Reply {
  reply = reporter.post_call(Server.tallies.add(round, community_id, entry))
  expect reply.status() == 200
  reply
}

// Ends a scene.
fn look_around(survey: Survey, teacher: TestClient, viacha: Str) {
  survey.finish()
  expect teacher.send(Server.figures.pooled())[0].pooled?.slope == slope(80, 50, 20)
  try_coordinators_calls(survey, teacher, viacha)
}

// The test can't make up these calls' arguments by itself.
fn try_coordinators_calls(survey: Survey, teacher: TestClient, viacha: Str) {
  seen = Seen.of(survey.carmen.send(Server.communities.one(viacha)))
  expect teacher.send(Server.communities.delete(seen)) fails e and e.kind is :forbidden
  expect teacher.send(Server.finishing.finish(1, [viacha])) fails e and e.kind is :forbidden
  expect teacher.send(Server.rounds.start_next(1)) fails e and e.kind is :forbidden
}

// ## A slope that she can see

// The sums are 48/60, 30/60 and 12/60, or else 161/201, 102/202 and 40/203. Those only round to
// the same shares, so a finer share would give them away too.
fn report_few_or_many(edit worlds: Worlds, survey: Survey, outsider: TestClient, viacha: Str) {
  _ = worlds.secretly_either(
    owner: survey.carmen,
    outsiders: [outsider],
    () => add(survey.carmen, viacha, survey.entry(per(10, 10, 10), per(8, 5, 2))),
    () => add(survey.carmen, viacha, survey.entry(per(151, 152, 153), per(121, 77, 30))),
  )
  look_around(survey, outsider, viacha)
}

test "a teacher who has no community can't tell the sums behind a slope's shares" {
  set_time_limit(5m)
  two_worlds.run(play, worlds => {
    (survey, viacha) = survey_with_a_slope()
    report_few_or_many(edit worlds, survey, invited("dora").0, viacha)
  })
}

// If she could add a tally, it would move a small pool's shares further than a large one's.
test "a teacher can't tell the sums behind a slope's shares, even by changing her own tallies" {
  set_time_limit(5m)
  two_worlds.run(play, worlds => {
    (survey, viacha) = survey_with_a_slope()
    report_few_or_many(edit worlds, survey, survey.ana, viacha)
  })
}

test "a teacher learns nothing of a community that's left out of a slope, even that it reported" {
  set_time_limit(5m)
  speakers: Speakers = each(per(0, none, 90), per(0, 90, none))
  two_worlds.run(play, worlds => {
    (survey, viacha) = survey_with_a_slope()
    _ = worlds.secretly(
      owner: survey.carmen,
      outsiders: [survey.ana],
      () => add(survey.carmen, viacha, survey.entry(per(90, 90, 90), speakers, speakers)),
    )
    look_around(survey, survey.ana, viacha)
  })
}

test "a teacher can't tell whom another community's tally is of, its day or who reported it" {
  set_time_limit(5m)
  two_worlds.run(play, worlds => {
    (survey, viacha) = survey_with_a_slope()
    (beto, dora) = (teacher_in(viacha, "beto").0, teacher_in(viacha, "dora").0)
    usual = survey.entry(per(10, 10, 10), per(8, 5, 2))  // Its group and day are those of Ana's.
    other = Entry { ..usual, group: "The weavers", day: time.Date.parse("2027-02-27") }
    _ = worlds.secretly_either(
      owner: survey.carmen,
      outsiders: [survey.ana],
      () => add(beto, viacha, usual),
      () => add(dora, viacha, other),
    )
    look_around(survey, survey.ana, viacha)
  })
}

test "a teacher can't tell how many tallies another community's figures came in" {
  set_time_limit(5m)
  two_worlds.run(play, worlds => {
    (survey, viacha) = survey_with_a_slope()
    _ = worlds.secretly_either(
      owner: survey.carmen,
      outsiders: [survey.ana],
      () => {
        _ = add(survey.carmen, viacha, survey.entry(per(10, 5, none), per(8, 5, none)))
        add(survey.carmen, viacha, survey.entry(per(none, 5, 10), per(none, 0, 2)))
      },
      () => add(survey.carmen, viacha, survey.entry(per(10, 10, 10), per(8, 5, 2))),
    )
    look_around(survey, survey.ana, viacha)
  })
}

// Huilloc's and Viacha's figures trade places, which leaves their sums the same.
test "a teacher can't tell which community in a slope gave which figures" {
  set_time_limit(5m)
  two_worlds.run(play, worlds => {
    survey = start_survey()
    _ = report(survey.ana, survey.amaru, survey.entry(per(5, 6, 7), per(5, 3, 1)))
    (huilloc, viacha) =
      (add_community(survey.carmen, "Huilloc"), add_community(survey.carmen, "Viacha"))
    _ = worlds.secretly_either(
      owner: survey.carmen,
      outsiders: [survey.ana],
      () => report_strong_and_weak(survey, huilloc, viacha),
      () => report_strong_and_weak(survey, viacha, huilloc),
    )
    survey.finish()
    expect pools(survey.ana)[0] is not none
    try_coordinators_calls(survey, survey.ana, viacha)
  })
}

// They trade places across the border of Ana's district, so its slope would differ.
test "a teacher can't tell which district in a slope gave which figures" {
  set_time_limit(5m)
  two_worlds.run(play, worlds => {
    survey = meals_survey([("Amaru", ten_each, per(8, 5, 2)), ("Sacaca", ten_each, per(9, 7, 4))])
    for name in ["Amaru", "Sacaca", "Viacha"] { set_district(survey, name, "Pisac") }
    (huilloc, viacha) = (survey.community("Huilloc"), survey.community("Viacha"))
    _ = worlds.secretly_either(
      owner: survey.carmen,
      outsiders: [survey.ana],
      () => report_strong_and_weak(survey, huilloc, viacha),
      () => report_strong_and_weak(survey, viacha, huilloc),
    )
    survey.finish()
    expect pools(survey.ana)[0] is not none
    for district in ["pisac", state.no_district] {
      _ = survey.ana.send(Server.figures.pooled(1, district))
      _ = survey.ana.send(Server.figures.of_setting(survey.meals, 1, district))
      _ = survey.ana.send(Server.figures.of_every_setting(1, district))
    }

    id = copy survey.carmen.send(Server.tallies.list(viacha))[0].version.id
    expect survey.ana.send(Server.tallies.one(viacha, id)) fails e and e.kind is :not_found
    try_coordinators_calls(survey, survey.ana, viacha)
  })
}

fn report_strong_and_weak(survey: Survey, strong: Str, weak: Str) -> Reply {
  _ = report(survey.carmen, strong, survey.entry(per(12, 12, 12), per(12, 11, 10)))
  survey.carmen.post_call(Server.tallies.add(1, weak, survey.entry(per(3, 3, 3), per(2, 1, 0))))
}

// ## A slope that's held back

test "a teacher learns nothing of the only other community that's in a slope" {
  set_time_limit(5m)
  two_worlds.run(play, worlds => {
    survey = start_survey()
    _ = report(survey.ana, survey.amaru, survey.entry(per(5, 6, 7), per(5, 3, 1)))
    _ = survey.add_reporting("Paru Paru", survey.entry(per(9, 9, none), per(9, 9, none)))
    viacha = add_community(survey.carmen, "Viacha")
    (many, few) =
      (survey.entry(per(40, 40, 40), per(40, 39, 38)), survey.entry(per(3, 3, 3), per(2, 1, 0)))
    _ = worlds.secretly_either(
      owner: survey.carmen,
      outsiders: [survey.ana, anonymous()],
      () => survey.carmen.post_call(Server.tallies.add(1, viacha, many)),
      () => survey.carmen.post_call(Server.tallies.add(1, viacha, few)),
    )
    survey.finish()

    // The test can't make up these calls' arguments by itself.
    seen = Seen.of(survey.carmen.send(Server.communities.one(viacha)))
    for outsider in [copy survey.ana, anonymous()] {
      expect outsider.send(Server.communities.delete(seen)) fails _
      expect outsider.send(Server.finishing.finish(1, [viacha])) fails _
      expect outsider.send(Server.rounds.start_next(1)) fails _
    }
  })
}

test "a teacher can't tell a slope that one community outweighs from one that it's alone in" {
  set_time_limit(5m)
  two_worlds.run(play, worlds => {
    survey = meals_survey([("Viacha", per(200, 200, 200), per(180, 120, 40))])
    _ = report(survey.ana, survey.amaru, survey.entry(per(5, 6, 7), per(5, 3, 1)))
    huilloc = add_community(survey.carmen, "Huilloc")
    tiny = survey.entry(per(1, 1, 1), per(1, 1, 0))
    _ = worlds.secretly(
      owner: survey.carmen,
      outsiders: [survey.ana],
      () => survey.carmen.post_call(Server.tallies.add(1, huilloc, tiny)),
    )
    survey.finish()
    try_coordinators_calls(survey, survey.ana, huilloc)
  })
}

// ## An unfinished round

// Viacha reports in only one of the worlds, so any trace of its tally is a difference.
test "while round 1 is unfinished, no reply to a teacher depends on another community's tallies" {
  set_time_limit(5m)
  has_left_viacha = each(false, true)
  two_worlds.run(play, worlds => {
    (survey, viacha) = survey_with_a_slope()
    if has_left_viacha {
      survey.carmen.send(Server.communities.add_teacher(viacha, survey.ana_id))
      survey.carmen.send(Server.communities.remove_teacher(viacha, survey.ana_id))
    }

    add_correct_and_remove(survey)
    _ = worlds.secretly(
      owner: survey.carmen,
      outsiders: [survey.ana],
      () => add(survey.carmen, viacha, survey.entry(per(10, 10, 10), per(7, 3, 2), per(1, 1, 1))),
    )
    add_correct_and_remove(survey)
    try_coordinators_calls(survey, survey.ana, viacha)
  })
}

// Round 1's slope and the comparison mustn't move either, whether or not Viacha was in round 1.
test "while round 2 is unfinished, no reply to a teacher depends on another community's part in it" {
  set_time_limit(5m)
  was_in_round_1 = each(false, true)
  two_worlds.run(play, worlds => {
    (survey, viacha) = survey_with_a_slope()
    if was_in_round_1 {
      survey.report_meals(1, [("Viacha", per(10, 10, 10), per(8, 5, 2))])
    }

    survey.move_on_from(1)
    survey.report_meals(2, second_round[..1] + second_round[2..3])
    _ = worlds.secretly(
      owner: survey.carmen,
      outsiders: [survey.ana],
      () => add(survey.carmen, viacha, survey.march_entry(), 2),
    )
    add_correct_and_remove(survey, 2)
    expect survey.ana.send(Server.figures.pooled(1))[0].pooled?.slope == slope(80, 50, 20)
    try_coordinators_calls(survey, survey.ana, viacha)
  })
}

// Ana looks at the figures after each change.
fn add_correct_and_remove(survey: Survey, round: Round = 1) {
  (ana, amaru) = (survey.ana, survey.amaru)
  nobody = Entry { ..survey.march_entry(per(0, 0, 0)), asked: per(20, 20, 20) }
  everybody = Entry { ..survey.march_entry(per(7, 7, 7)), asked: per(7, 7, 7) }
  id = report(ana, amaru, nobody, round)
  _ = (ana.send(Server.figures.of_every_setting()), ana.send(Server.comparison.between()))
  _ = ana.send(Server.tallies.correct(amaru, id, Edit.of(nobody, everybody)))
  _ = (ana.send(Server.figures.of_every_setting()), ana.send(Server.comparison.between()))
  ana.send(Server.tallies.remove(Seen.of(ana.send(Server.tallies.one(amaru, id)).version)))
}

// ## The comparison

// Viacha and Paru Paru trade figures in round 2. That leaves its whole slope as it was, and changes
// the pool of those that entered in both rounds, which has only Viacha.
test "a teacher can't tell what the communities that entered in both rounds pool to" {
  set_time_limit(5m)
  two_worlds.run(play, worlds => {
    (survey, viacha) = survey_with_a_slope()
    survey.report_meals(1, [("Viacha", per(10, 10, 10), per(8, 5, 2))])
    survey.move_on_from(1)
    survey.report_meals(2, second_round[..1] + second_round[2..3])
    paru_paru = survey.community("Paru Paru")
    _ = worlds.secretly_either(
      owner: survey.carmen,
      outsiders: [survey.ana],
      () => report_gain_and_loss(survey, viacha, paru_paru),
      () => report_gain_and_loss(survey, paru_paru, viacha),
    )
    survey.finish(2)
    expect survey.ana.send(Server.figures.pooled(2))[0].pooled?.communities == 4
    expect survey.ana.send(Server.comparison.between(1, 2)) is not none
    try_coordinators_calls(survey, survey.ana, viacha)
  })
}

fn report_gain_and_loss(survey: Survey, gaining: Str, losing: Str) -> Reply {
  _ = add(survey.carmen, gaining, survey.march_entry(per(10, 9, 8)), 2)
  add(survey.carmen, losing, survey.march_entry(per(2, 1, 0)), 2)
}

// ## Accounts

test "only a coordinator can tell what a teacher's email address is" {
  set_time_limit(5m)
  two_worlds.run(play, worlds => {
    (carmen, (bo, _)) = (signed_in("carmen"), invited("bo"))
    _ = worlds.secretly_either(
      owner: carmen,
      outsiders: [bo, anonymous()],
      () => carmen.post_call(Server.people.invite("Ann", "ann@example.com", :teacher)),
      () => carmen.post_call(Server.people.invite("Ann", "amy@example.com", :teacher)),
    )

    // The test can't make up these calls' arguments by itself.
    for outsider in [copy bo, anonymous()] {
      expect outsider.send(Server.finishing.finish(1, [])) fails _
      expect outsider.send(Server.rounds.start_next(1)) fails _
    }
  })
}
