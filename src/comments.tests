import tasks
import test_tabs { css }
import server/scenarios { becomes_true }
import ./helpers {
  answer, coach_with_exercises, comments_on_first, id_of, invited, joined, trainee_with_habit,
}
import ./main { play }
import ./reading

with scenarios

test "a comment reaches just the answer that it's on, until it's removed" with test_tabs {
  play(() => {
    coach = coach_with_exercises(2)
    (asha, ben) = (trainee_with_habit("asha"), trainee_with_habit("ben"))
    (coach_tab, tab) = (coach.open_tab("/exercises/1"), asha.open_tab("/exercises/1"))
    expect tab.is_visible("Your coach hasn't commented yet.") and not tab.is_visible("Comment")

    coach_tab.type("Comment for asha on exercise 1", "Say where it went.")
    coach_tab.click(css(".answer:first-child form button"))
    expect becomes_true(5s, () => tab.texts(css(".comment p")) == ["Say where it went."])
    expect tab.texts(css(".comment b")) == ["Admin"] and not tab.is_visible("Remove your comment")
    expect comments_on_first(ben).is_empty()
    expect asha.send(Server.reading.answers_to(2))[0].comments.is_empty()

    coach_tab.click("Remove your comment")
    coach_tab.click("Remove it")
    expect becomes_true(5s, () => tab.is_visible("Your coach hasn't commented yet."))
  })
}

test "a comment of over 2,000 characters is explained, and stays in its box" with test_tabs {
  play(() => {
    (coach, asha) = (coach_with_exercises(5), trainee_with_habit("asha"))
    (coach_tab, label) = (coach.open_tab("/exercises/1"), "Comment for asha on exercise 1")
    for length in [2_000, 2_001] {
      coach_tab.type(label, "é".repeat(length))
      coach_tab.click("Comment")
    }

    expect comments_on_first(asha).map(comment => comment.text) == ["é".repeat(2_000)]
    expect coach_tab.is_visible("Write a comment of up to 2,000 characters.")
    expect coach_tab.value(label) == "é".repeat(2_001)
  })
}

test "only a coach can comment, and only its author can remove a comment" {
  play(() => {
    (coach, asha, (kim, _)) = (coach_with_exercises(2), joined("asha"), invited("kim", :coach))
    answer(asha, 1, "Four.")
    trainee_id = id_of(coach, "asha")
    expect asha.send(Server.comments.add(trainee_id, 1, "Superb")) fails e and e.kind is :forbidden
    expect kim.send(Server.comments.add(trainee_id, 2, "Early")) fails e and e.kind is :not_found

    kim.send(Server.comments.add(trainee_id, 1, "Too short."))
    removing = Server.comments.remove(trainee_id, 1, comments_on_first(asha)[0].id)
    expect not comments_on_first(coach)[0].may_remove and comments_on_first(kim)[0].may_remove
    expect asha.send(removing) fails e and e.kind is :forbidden
    expect coach.send(removing) fails e and e.message.starts_with("Only the coach who wrote")
    kim.send(removing)
    expect comments_on_first(asha).is_empty()
  })
}

test "two coaches comment at once, and both comments are kept" {
  play(() => {
    (coaches, asha) = ([coach_with_exercises(1), invited("kim", :coach).0], joined("asha"))
    answer(asha, 1, "Four.")
    commenting = Server.comments.add(id_of(coaches[0], "asha"), 1, "More, please.")
    simulate(only: [], () => {
      _ = tasks.map_index(2, i => coaches[i].post_call(commenting))
      expect comments_on_first(asha).map(comment => comment.author).sorted() == ["Admin", "kim"]
    })
  })
}
