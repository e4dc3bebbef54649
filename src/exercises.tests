import test_tabs { css }
import server/scenarios { anonymous, kill, start }
import ./comments
import ./helpers {
  answer, brief_called, coach_with_exercises, id_of, joined, list_of, opened, signed_in,
  trainee_with_habit,
}
import ./main { play }

test "a trainee sees the exercises in the order that they were posted" with scenarios, test_tabs {
  play(() => {
    _ = coach_with_exercises(2)
    expect joined("asha").open_tab("/").texts(css("main li a")) == ["Ball 1", "Ball 2"]
  })
}

test "only a coach can post, edit or delete an exercise" with scenarios, test_tabs {
  play(() => {
    (_, asha) = (coach_with_exercises(1), joined("asha"))
    (posting, first) =
      (Server.exercises.post(brief_called("Mine")), asha.send(Server.exercises.one(1)))
    expect anonymous().send(posting) fails e and e.kind is :signed_out
    expect asha.send(posting) fails e and e.kind is :forbidden
    change = Edit.of(first.brief, brief_called("Mine"))
    expect asha.send(Server.exercises.update(1, change)) fails e and e.kind is :forbidden
    expect asha.send(Server.exercises.delete(Seen.of(first))) fails e and e.kind is :forbidden

    tab = asha.open_tab("/exercises/1")
    expect tab.is_visible("Ball 1") and not tab.is_visible("Edit") and not tab.is_visible("Delete")
    tab.visit("/new-exercise")
    expect tab.texts(css("h1")) == ["You don't have permission to do that."]
  })
}

test "an exercise is posted once, even if it's sent again after a restart" with scenarios {
  play(() => {
    same_call = signed_in("admin").with_header("idempotency-key", "k1")
    expect same_call.send(Server.exercises.post(brief_called("Ball 1"))) == 1
    kill()
    start([])
    expect same_call.send(Server.exercises.post(brief_called("Ball 1"))) == 1
    expect signed_in("admin").send(Server.exercises.post(brief_called("Ball 2"))) == 2
  })
}

test "a coach posts an exercise, corrects it and deletes it" with scenarios, test_tabs {
  play(() => {
    tab = signed_in("admin").open_tab("/")
    tab.click("Post an exercise")
    tab.type("Title", " ")
    tab.type("What happens", "Middle stump goes.")
    tab.type("Outcome", "wicket")
    tab.type("Match situation (optional)", "2 to win")
    tab.click("Post")
    expect tab.is_visible("Enter a title of up to 80 characters.")
    tab.type("Title", "Yorkr")
    tab.click("Post")
    expect tab.address() == "/exercises/1" and tab.is_visible("Middle stump goes.")
    expect tab.texts(css(".ball")) == ["W"] and tab.texts(css(".situation")) == ["2 to win"]

    tab.click("Edit")
    tab.type("Title", "Yorker")
    tab.click("Save")
    expect tab.texts(css("h1")) == ["Yorker"]

    tab.click("Delete")
    tab.click("Delete it")
    expect tab.address() == "/" and not tab.is_visible("Yorker")
    tab.click("Post an exercise")
    expect tab.is_visible("Post exercise 2")
  })
}

test "an answered exercise gets a new title, and keeps its answer and its comment"
    with scenarios, test_tabs {
  play(() => {
    (coach, asha) = (coach_with_exercises(5), trainee_with_habit("asha"))
    coach.send(Server.comments.add(id_of(coach, "asha"), 1, "Slow down"))
    _ = coach.send(
      Server.exercises.update(1, Edit.of(brief_called("Ball 1"), brief_called("Yorker")))
    )

    tab = asha.open_tab("/habits")
    tab.click("Answers")
    expect tab.texts(css(".answer:last-child :is(a, blockquote, .badge, .comment p)"))
      == ["1. Yorker", "What a shot! What a shot, through the covers.", "No repeats", "Slow down"]
    expect list_of(asha) == [("What a shot", 2)]
  })
}

test "an old screen can't overwrite or delete another coach's correction" with scenarios {
  play(() => {
    coach = coach_with_exercises(1)
    as_it_was = coach.send(Server.exercises.one(1))
    _ = coach.send(Server.exercises.update(1, Edit.of(as_it_was.brief, brief_called("Pull"))))
    late_change = Edit.of(as_it_was.brief, brief_called("Hook"))
    expect coach.send(Server.exercises.update(1, late_change)) fails _
    expect coach.send(Server.exercises.delete(Seen.of(as_it_was))) fails e
      and e.code == "changed_elsewhere"
    expect coach.send(Server.exercises.one(1)).brief.title == "Pull"
  })
}

test "an exercise can't be deleted from under a trainee" with scenarios {
  play(() => {
    (coach, asha) = (coach_with_exercises(2), joined("asha"))
    answer(asha, 1, "Four.")
    _ = opened(asha, 2)
    for number in 1..=2 {
      deleting = Server.exercises.delete(Seen.of(coach.send(Server.exercises.one(number))))
      expect coach.send(deleting) fails e and e.message.contains("already started")
    }
  })
}
