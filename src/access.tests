import server/access_test { Customer }
import server/scenarios { anonymous }
import server/two_worlds
import ./account { signed_in }
import ./communities { add_community, teacher_in }
import ./main { play }
import ./people { invited }
import ./setting_list { add_setting }

// This fails if a teacher can see or change what's another community's, or use what's only for
// coordinators. It finds each export by itself.
test "each route keeps communities apart" with scenarios {
  set_time_limit(5m)
  access_test.run(play, set_up_community, [
    :shared("/_calls/reset/*"), :shared("/_calls/setting_list/current"),
  ])
}

const only_for_coordinators: List<Text> = [
  "/_calls/people/*",
  "/_calls/setting_list/* except /_calls/setting_list/current",
  "/_calls/communities/* except /_calls/communities/list /_calls/communities/one",
]

// This is called for each of two communities, on one server.
fn set_up_community(name: Str) -> Customer {
  carmen = signed_in("carmen")
  _ = add_setting(carmen, "Meals of {name}")
  community = add_community(carmen, "Village of {name}")
  (teacher, _) = teacher_in(community, name)
  (moved, moved_id) = teacher_in(community, "moved-{name}")
  (leaver, leaver_id) = invited("left-{name}", :coordinator)
  (signed_out, _) = invited("old-{name}")
  expect signed_out.post("/_calls/sign_out", "").status() == 204
  Customer {
    people: [teacher],
    staff: [copy carmen],
    staff_only: only_for_coordinators,
    refused: [(signed_out, "/_calls/account/me")],
    leavers: [
      (moved, carmen.new_call(Server.communities.remove_teacher(community, moved_id))),
      (leaver, carmen.new_call(Server.people.set_disabled(leaver_id, true))),
    ],
  }
}

// This plays a scene twice, changing only a secret, and fails if any route then sends an outsider
// something different.
test "only a coordinator can tell what a teacher's email address is" with scenarios {
  set_time_limit(5m)
  two_worlds.run(play, worlds => {
    (carmen, (bo, _)) = (signed_in("carmen"), invited("bo"))
    _ = worlds.secretly_either(
      owner: carmen,
      outsiders: [bo, anonymous()],
      () => carmen.post_call(Server.people.invite("Ann", "ann@example.com", :teacher)),
      () => carmen.post_call(Server.people.invite("Ann", "amy@example.com", :teacher)),
    )
  })
}
