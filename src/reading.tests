import test_tabs { css }
import server/scenarios { becomes_true }
import ./helpers { answer, coach_with_exercises, joined, script, trainee_with_habit }
import ./main { play }
import ./terms

with scenarios

test "a sent answer shows what its trainee had said before, and what it avoided" with test_tabs {
  play(() => {
    _ = coach_with_exercises(3)
    tab = trainee_with_habit("asha").open_tab("/exercises/1")
    expect tab.is_visible("No repeats") and tab.count(css("mark")) == 0

    tab.visit("/exercises/3")
    tab.click("Open my answer")
    tab.type(script, "Driven THROUGH the covers, for four")
    tab.click("Go on air")
    expect tab.texts(css("blockquote mark")) == ["THROUGH the covers"]
    expect tab.is_visible("1 of 4 phrases repeated") and tab.texts(css("s")) == ["What a shot"]
    expect tab.texts(css("aside .phrase")) == ["through the covers", "What a shot"]
  })
}

test "a cricket term isn't shown as a repeat" with test_tabs {
  play(() => {
    coach = coach_with_exercises(2)
    tab = trainee_with_habit("asha").open_tab("/exercises/2")
    expect tab.is_visible("1 of 4 phrases repeated")
    coach.send(Server.terms.exempt("what a shot", ""))
    expect becomes_true(5s, () => tab.is_visible("No repeats"))
  })
}

test "a coach sees the answers come in, and a trainee sees only their own" with test_tabs {
  play(() => {
    coach = coach_with_exercises(2)
    tab = coach.open_tab("/exercises/1")
    expect tab.is_visible("Nobody has answered yet.")
    (asha, ben, cy) = (joined("asha"), joined("ben"), joined("cy"))
    answer(ben, 1, "Vier lopies!")
    answer(ben, 2, "Ses!")
    answer(asha, 1, "चार रन!")
    expect becomes_true(5s, () => tab.texts(css("blockquote")) == ["Vier lopies!", "चार रन!"])
    expect tab.texts(css(".answer a")) == ["ben", "asha"] and tab.is_visible("2 answers")
    expect not tab.is_visible("Delete")
    expect asha.send(Server.reading.answers_to(1)).map(it => it.text) == ["चार रन!"]
    expect cy.send(Server.reading.answers_to(1)).is_empty()
  })
}
