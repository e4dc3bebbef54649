import test_tabs { css }
import server/scenarios { wait }
import ./comments
import ./helpers { answer, coach_with_exercises, id_of, joined, opened, trainee_with_habit }
import ./main { play }

with scenarios

test "a trainee's first screen has each exercise's stage, and leads to the open one"
    with test_tabs {
  play(() => {
    coach = coach_with_exercises(4)
    asha = trainee_with_habit("asha")
    for (exercise, text) in [(2, "one"), (1, "two"), (2, "three"), (2, "four")] {
      coach.send(Server.comments.add(id_of(coach, "asha"), exercise, text))
      wait(1m)
    }

    _ = opened(asha, 4)
    tab = asha.open_tab("/")
    expect tab.texts(css(".exercises .badge")) == ["1 comment", "3 comments", "To do", "Open"]
    expect tab.is_visible("2 of 4 answered") and tab.texts(css(".phrase")) == ["What a shot"]
    expect tab.texts(css(".feedback p")) == ["four", "three", "two"]
    tab.click("Finish exercise 4")
    expect tab.address() == "/exercises/4"
  })
}

test "a trainee is led from one answer to the next, until there are none left" with test_tabs {
  play(() => {
    (_, asha) = (coach_with_exercises(3), joined("asha"))
    answer(asha, 2, "Four.")
    tab = asha.open_tab("/exercises/2")
    tab.click("Call exercise 1")
    expect tab.address() == "/exercises/1"
    for exercise in [1, 3] { answer(asha, exercise, "Four.") }
    tab.visit("/")
    expect tab.is_visible("That's stumps")
      and tab.texts(css(".exercises .badge")) == ["Sent", "Sent", "Sent"]
  })
}

test "a coach's first screen counts the answers, and says whose have no comment" with test_tabs {
  play(() => {
    coach = coach_with_exercises(3)
    (asha, ben) = (trainee_with_habit("asha"), trainee_with_habit("ben"))
    answer(asha, 3, "Four.")
    _ = opened(ben, 3)
    for exercise in [1, 3] {
      coach.send(Server.comments.add(id_of(coach, "asha"), exercise, "Good."))
    }

    tab = coach.open_tab("/")
    expect tab.texts(css(".exercises a")) == ["Ball 3", "Ball 2", "Ball 1"]
    expect tab.texts(css(".exercises .badge")) == ["1 answer", "2 answers", "2 answers"]
    expect tab.texts(css(".waiting a")) == ["Exercise 1", "Exercise 2"]
    expect tab.texts(css(".waiting small")) == ["ben", "asha, ben"]
    expect tab.texts(css(".waiting .badge")) == ["1", "2"]
  })
}

test "a new course says what happens next" with test_tabs {
  play(() => {
    expect coach_with_exercises(0).open_tab("/").has_text(css(".empty"), "Post a moment")
    expect joined("asha").open_tab("/").is_visible("Play hasn't started")
  })
}
