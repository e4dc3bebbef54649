import test_tabs { css }
import server/scenarios { TestClient, anonymous, kill, start }
import ./account { joined, signed_in }
import ./main { play }

pub fn brief_called(title: Str) -> Brief {
  Brief { title, outcome: :four, situation: "Day one", description: "It's driven through cover." }
}

pub fn new_exercise(coach: TestClient, title: Str = "Cover drive") -> Int {
  coach.send(Server.exercises.post(brief_called(title)))
}

// Posts "Ball 1", "Ball 2" and so on, and returns the coach who did.
pub fn coach_with_exercises(count: Int) -> TestClient {
  coach = signed_in("admin")
  for number in 1..=count { _ = new_exercise(coach, "Ball {number}") }

  coach
}

test "a trainee sees the exercises in the order that they were posted" with scenarios, test_tabs {
  play(() => {
    _ = coach_with_exercises(2)
    expect joined("asha").open_tab("/").texts(css("main li")) == ["Ball 1", "Ball 2"]
  })
}

test "only a coach can post an exercise" with scenarios {
  play(() => {
    posting = Server.exercises.post(brief_called("Mine"))
    expect joined("asha").send(posting) fails e and e.kind is :forbidden
    expect anonymous().send(posting) fails e and e.kind is :signed_out
  })
}

test "an exercise is posted once, even if it's sent again after a restart" with scenarios {
  play(() => {
    same_call = signed_in("admin").with_header("idempotency-key", "k1")
    expect same_call.send(Server.exercises.post(brief_called("Ball 1"))) == 1
    kill()
    start([])
    expect same_call.send(Server.exercises.post(brief_called("Ball 1"))) == 1
    expect signed_in("admin").send(Server.exercises.post(brief_called("Ball 2"))) == 2
  })
}
