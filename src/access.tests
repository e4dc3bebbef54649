import test_tabs
import server/access_test { Customer }
import server/scenarios { TestClient, anonymous, becomes_true }
import server/two_worlds
import ./comments
import ./helpers {
  answer, coach_with_exercises, id_of, invited, joined, opened, say_twice, sending, signed_in,
}
import ./main { play }
import ./people
import ./progress
import ./requests
import ./terms

// This fails if a user can see or change what's another's, or use what's only for coaches. It finds
// each export by itself, and only lets through what's listed here as shared.
test "each route keeps users apart" with scenarios {
  set_time_limit(5m)
  access_test.run(play_a_course, set_up_users, [
    :shared("/_calls/account/join"),
    :shared("/_calls/reset/*"),
    :shared("/_calls/exercises/one"),
    :shared("/_calls/terms/list"),
  ])
}

// The test above lets a `:shared` route send anything. These play a scene twice, changing only a
// secret, and fail if any route then sends an outsider something different.
test "a trainee can't tell what a classmate said, or what's barred for them" with scenarios {
  set_time_limit(5m)
  two_worlds.run(play_a_course, worlds => {
    (asha, ben) = (joined("asha"), invited("ben").0)
    answer(asha, 1, "What a shot!")
    sheet = opened(asha, 2)
    _ = worlds.secretly_either(
      owner: asha,
      outsiders: [ben, anonymous()],
      () => asha.post_call(sending(sheet, "What a shot!")),
      () => asha.post_call(sending(sheet, "Over the top, and not leg before wicket!")),
    )

    _ = opened(asha, 3)
    _ = asha.post_call(Server.requests.ask("what a shot", "A shot"))
    snoop(ben)
  })
}

test "a trainee can't tell whether a classmate's answer has a comment" with scenarios {
  set_time_limit(5m)
  two_worlds.run(play_a_course, worlds => {
    (coach, asha, ben) = (signed_in("admin"), joined("asha"), invited("ben").0)
    answer(asha, 1, "What a shot!")
    commenting = Server.comments.add(id_of(coach, "asha"), 1, "Too short.")
    _ = worlds.secretly(
      owner: coach,
      outsiders: [ben, anonymous()],
      () => coach.post_call(commenting),
    )
    snoop(ben)
  })
}

test "only a coach can tell what someone's email address is" with scenarios {
  set_time_limit(5m)
  two_worlds.run(play_a_course, worlds => {
    (admin, (bo, _)) = (signed_in("admin"), invited("bo"))
    _ = worlds.secretly_either(
      owner: admin,
      outsiders: [bo, anonymous()],
      () => admin.post_call(Server.people.invite("Ann", "ann@example.com", :trainee)),
      () => admin.post_call(Server.people.invite("Ann", "amy@example.com", :trainee)),
    )

    snoop(bo)
  })
}

// Makes the calls whose arguments two_worlds can't guess.
fn snoop(outsider: TestClient) {
  say_twice(outsider, "What a shot!")
  outsider.send(Server.requests.ask("what a shot", "A shot"))
  expect outsider.send(Server.terms.exempt("what a shot", "")) fails _
}

test "a coach who is made a trainee stops seeing the others' work at once"
    with scenarios, test_tabs {
  play_a_course(() => {
    (asha, (kim, kim_id)) = (joined("asha"), invited("kim", :coach))
    answer(asha, 1, "What a shot!")
    tab = kim.open_tab("/exercises/1")
    expect tab.is_visible("What a shot!")
    admin = signed_in("admin")
    admin.send(Server.people.set_role(kim_id, :trainee))
    expect kim.send(Server.progress.of_trainee(id_of(admin, "asha"))) fails e
      and e.kind is :not_found
    expect becomes_true(5s, () => not tab.is_visible("What a shot!"))
  })
}

const only_for_coaches: List<Text> = [
  "/_calls/people/*",
  "/_calls/comments/*",
  "/_calls/exercises/next_number",
  "/_calls/exercises/post",
  "/_calls/exercises/brief_to_edit",
  "/_calls/exercises/update",
  "/_calls/exercises/delete",
  "/_calls/requests/waiting",
  "/_calls/requests/decline",
  "/_calls/squad/*",
  "/_calls/terms/exempt",
  "/_calls/terms/withdraw",
]

// List what a lower role may use after `except`, so that a route that's added later is refused too.
const only_for_admins = """
  /_calls/people/* except /_calls/people/list /_calls/people/invite /_calls/people/withdraw
  /_calls/people/set_disabled
  """

// The exercises and the terms belong to the whole course, and not to either user.
fn play_a_course(scene: fn()) {
  play(() => {
    coach_with_exercises(4).send(Server.terms.exempt("leg before wicket", ""))
    scene()
  })
}

// This is called for each of two users, on one server. If the test can't make an export work, it
// prints a line to add here, and a release waits for that.
fn set_up_users(name: Str) -> Customer {
  (user, signed_out, admin) = (joined(name), joined("old-{name}"), signed_in("admin"))
  say_twice(signed_out, "{name} fields it")
  signed_out.send(Server.requests.ask("{name} fields it", "A stop"))
  expect signed_out.post("/_calls/sign_out", "").status() == 204
  ((clerk, _), (leaver, leaver_id)) =
    (invited("clerk-{name}", :coach), invited("left-{name}", :coach))
  answer(user, 1, "Well played there by {name}. One. {name} fields it")
  answer(user, 2, "{name} fields it. Two. Well played there by {name}")

  admin.send(Server.comments.add(id_of(admin, name), 1, "Slow down, {name}"))
  user.send(Server.requests.ask("well played there by {name}", "It's how {name} scores"))
  _ = opened(user, 3)
  user.send(Server.requests.ask("{name} fields it", "A save"))
  settled = admin.send(Server.requests.waiting()).filter(it => it.run == "{name} fields it")
  admin.send(Server.terms.exempt("{name} fields", "", settled.map(it => it.id)))
  Customer {
    people: [user],
    staff: [copy admin, copy clerk],  // They may see every user's data.
    staff_only: only_for_coaches,
    refused: [(signed_out, "/_calls/account/my_name"), (clerk, only_for_admins)],
    leavers: [(leaver, admin.new_call(Server.people.set_disabled(leaver_id, true)))],
  }
}
