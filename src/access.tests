import calls { Edit }
import time
import server/access_test { Customer }
import server/scenarios { TestClient }
import ./account { signed_in }
import ./communities { add_community, teacher_in }
import ./entry { Answer, Entry }
import ./main { play }
import ./people { invited }
import ./rounds
import ./setting_list { add_setting }
import ./sheet { per }
import ./survey { report }
import ./tallies
import ./finishing

// This fails if a teacher can see or change what's another community's, or use what's only for
// coordinators. It finds each export by itself.
test "each route keeps communities apart" with scenarios {
  set_time_limit(5m)
  access_test.run(play_in_round_2, set_up_community, [
    :shared("/_calls/reset/*"), :shared("/_calls/setting_list/current"),
    :shared("/_calls/rounds/one"),
  ])
}

// The test sets up more communities as it goes, so its coordinators mustn't finish round 2. They
// would have to name both of these communities, which are empty in it, and it only makes up lists
// of one.
fn play_in_round_2(scene: fn()) {
  play(() => {
    carmen = signed_in("carmen")
    meals = add_setting(carmen, "Meals")
    (sacaca, paru_paru) = (add_community(carmen, "Sacaca"), add_community(carmen, "Paru Paru"))
    _ = report(carmen, sacaca, entry_of("Sacaca", meals))
    carmen.send(Server.finishing.finish(1, [paru_paru]))
    carmen.send(Server.rounds.start_next(1))
    scene()
  })
}

const only_for_coordinators: List<Text> = [
  "/_calls/people/*",
  "/_calls/finishing/*",
  "/_calls/rounds/start_next",
  "/_calls/setting_list/* except /_calls/setting_list/current",
  "/_calls/communities/* except /_calls/communities/list /_calls/communities/one",
]

// This is called for each of two communities, on one server.
fn set_up_community(name: Str) -> Customer {
  carmen = signed_in("carmen")
  meals = copy carmen.send(Server.setting_list.all())[0].id
  community = add_community(carmen, "Village of {name}", "District of {name}")
  (teacher, _) = teacher_in(community, name)
  report_and_correct(teacher, community, meals, name)
  (moved, moved_id) = teacher_in(community, "moved-{name}")
  (leaver, leaver_id) = invited("left-{name}", :coordinator)
  (signed_out, _) = invited("old-{name}")
  expect signed_out.post("/_calls/sign_out", "").status() == 204
  Customer {
    people: [teacher],
    staff: [copy carmen],
    staff_only: only_for_coordinators,
    refused: [(signed_out, "/_calls/account/me")],
    leavers: [
      (moved, carmen.new_call(Server.communities.remove_teacher(community, moved_id))),
      (leaver, carmen.new_call(Server.people.set_disabled(leaver_id, true))),
    ],
  }
}

fn entry_of(name: Str, setting_id: Str) -> Entry {
  Entry {
    group: "Families of {name}",
    day: time.Date.parse("2027-03-01"),
    asked: per(5, 6, 7),
    answers: [Answer { setting_id, speakers: per(5, 3, 1) }],
    were_willing: true,
  }
}

// The access test learns from these calls what a tally looks like.
fn report_and_correct(teacher: TestClient, community: Str, setting_id: Str, name: Str) {
  id = report(teacher, community, entry_of(name, setting_id), 2)
  saved = teacher.send(Server.tallies.one(community, id)).entry
  _ = teacher.send(Server.tallies.correct(community, id, Edit.of(saved, saved)))
}
