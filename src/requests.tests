import tasks
import test_tabs { css }
import server/scenarios { becomes_true, kill, start }
import ../share/limits { max_answer_characters }
import ./account { joined }
import ./answering { answer, trainee_with_habit }
import ./comments { id_of }
import ./exercises { coach_with_exercises }
import ./main { play }
import ./terms

with scenarios

test "a trainee explains a term in their language, and the coach exempts it" with test_tabs {
  play(() => {
    (coach, marike) = (coach_with_exercises(2), joined("marike"))
    for exercise in 1..=2 { answer(marike, exercise, "Been voor paaltjie!") }
    tab = marike.open_tab("/habits")
    tab.click("Ask to exempt Been voor paaltjie")
    tab.type("What does it mean?", "LBW, in Afrikaans")
    tab.click("Ask my coach")
    expect tab.is_visible("Asked") and tab.texts(css("tbody .badge")) == ["Barred"]

    box = coach.open_tab("/")
    expect box.texts(css(".requests small")) == ["marike: LBW, in Afrikaans"]
    box.click("Exempt Been voor paaltjie for marike")
    expect box.count(css(".requests li")) == 0
    expect becomes_true(5s, () => tab.texts(css("tbody .badge")) == ["Exempt"])
    expect not tab.is_visible("Asked")
      and marike.send(Server.terms.list())[0].meaning == "LBW, in Afrikaans"
  })
}

test "a coach who exempts a phrase from its trainee's report keeps the meaning that they gave"
    with test_tabs {
  play(() => {
    (coach, asha) = (coach_with_exercises(2), trainee_with_habit("asha"))
    asha.send(Server.requests.ask("what a shot", "A shot"))
    coach.open_tab("/trainees/{id_of(asha)}").click("Exempt What a shot")
    expect asha.send(Server.terms.list()).map(term => term.meaning) == ["A shot"]
  })
}

test "on any screen, a coach sees a request's meaning before their Exempt publishes it"
    with test_tabs {
  play(() => {
    (coach, asha, ben) = (coach_with_exercises(2), joined("asha"), joined("ben"))
    for exercise in 1..=2 {
      answer(asha, exercise, "In the air! {exercise}! What a shot!")
      answer(ben, exercise, "What a shot!")
    }

    asha.send(Server.requests.ask("in the air", "Aloft"))
    asha.send(Server.requests.ask("what a shot", "Well struck"))
    tab = coach.open_tab(each("/", "/terms", "/trainees/{id_of(asha)}", "/trainees/{id_of(ben)}"))
    expect tab.has_text(css("main"), "asha: Well struck")
    tab.click(css(`button[aria-label^="Exempt What a shot"]`))
    expect ben.send(Server.terms.list())
      == [terms.Term { run: "what a shot", wording: "What a shot", meaning: "Well struck" }]
    expect coach.send(Server.requests.waiting()).map(request => request.meaning) == ["Aloft"]
  })
}

test "declining one trainee's request leaves another's, and can't be asked again" with test_tabs {
  play(() => {
    coach = coach_with_exercises(2)
    (asha, ben) = (trainee_with_habit("asha"), trainee_with_habit("ben"))
    asking = Server.requests.ask("what a shot", "A shot")
    for trainee in [copy ben, copy asha] { trainee.send(asking) }
    box = coach.open_tab("/terms")
    expect box.texts(css(".requests small")) == ["ben: A shot", "asha: A shot"]
    box.click("Decline What a shot for asha")
    coach.send(Server.terms.exempt("leg before wicket", ""))
    expect becomes_true(5s, () => box.is_visible("leg before wicket"))
    expect box.texts(css(".requests small")) == ["ben: A shot"]
    expect asha.open_tab("/habits").is_visible("Your coach said no")
    expect asha.send(asking) fails e and e.message == "You've already asked about that phrase."
  })
}

test "a trainee can ask only about their own habit, and can't see or decide requests" {
  play(() => {
    coach = coach_with_exercises(2)
    (asha, ben) = (trainee_with_habit("asha"), joined("ben"))
    asking = Server.requests.ask("what a shot", "A shot")
    asha.send(asking)
    expect ben.send(asking) fails e and e.message.contains("two of your answers")
    expect asha.send(Server.requests.ask("through the covers", "")) fails e
      and e.message.contains("two of your answers")

    request = copy coach.send(Server.requests.waiting())[0]
    expect ben.send(Server.requests.waiting()) fails e and e.kind is :forbidden
    expect ben.send(Server.requests.decline(request.trainee_id, request.id)) fails e
      and e.kind is :forbidden
  })
}

test "an exemption settles every request for it, even one that's made at the same time" {
  play(() => {
    coach = coach_with_exercises(2)
    (asha, ben) = (trainee_with_habit("asha"), trainee_with_habit("ben"))
    asking = Server.requests.ask("what a shot", "A shot")
    asha.send(asking)
    request = copy coach.send(Server.requests.waiting())[0]
    simulate(only: [], () => {
      _ = tasks.map_index(2, i => if i == 0 {
        ben.post_call(asking)
      } else {
        coach.post_call(Server.terms.exempt("what a shot", ""))
      })

      expect coach.send(Server.requests.waiting()).is_empty()
      expect coach.send(Server.requests.decline(request.trainee_id, request.id)) fails e
        and e.message.contains("exempted meanwhile")
    })
  })
}

test "a term settles the requests that contain it or are part of it, and no others" {
  play(() => {
    (coach, asha) = (coach_with_exercises(2), joined("asha"))
    answer(asha, 1, "deep square leg, 1, deep square legs, 2, leg for one")
    answer(asha, 2, "leg for one, deep square legs, deep square leg")
    for habit in ["deep square leg", "deep square legs", "leg for one"] {
      asha.send(Server.requests.ask(habit, "A term"))
    }

    coach.send(Server.terms.exempt(each("Square leg", "out to deep square leg for"), ""))
    expect coach.send(Server.requests.waiting()).map(request => request.wording)
      == ["deep square legs", "leg for one"]
  })
}

test "a request about three words of 80 letters can be granted" with test_tabs {
  play(() => {
    (coach, asha) = (coach_with_exercises(2), joined("asha"))
    habit = "{"a".repeat(80)} {"b".repeat(80)} {"c".repeat(80)}"
    for exercise in 1..=2 { answer(asha, exercise, habit) }
    asha.send(Server.requests.ask(habit, "A long term"))
    box = coach.open_tab("/terms")
    box.click("Exempt {habit} for asha")
    expect box.texts(css(".terms .phrase")) == [habit]
    expect coach.send(Server.requests.waiting()).is_empty()
  })
}

// Comparing makes ß two letters and U+FB2C three, of six bytes in all, which is the most that any
// character grows to. A full stop makes the wording longer than its phrase.
test "a habit that fills a whole answer can be exempted, whatever it's made of" with test_tabs {
  play(() => {
    (coach, asha) = (coach_with_exercises(2), joined("asha"))
    habit = "a {each("b", "ß", "\u{fb2c}", "𐐀", ".").repeat(max_answer_characters - 5)}b c"
    for exercise in 1..=2 { answer(asha, exercise, habit) }
    phrase = copy asha.send(Server.answering.my_next_barred())[0].run
    asha.send(Server.requests.ask(phrase, "A long term"))
    coach.open_tab(each("/", "/trainees/{id_of(asha)}")).click(css(`button[aria-label^="Exempt"]`))

    kill()
    start([])
    expect asha.send(Server.terms.list()).map(term => term.wording) == [habit]
    expect asha.send(Server.answering.my_next_barred()).is_empty()
    expect coach.send(Server.requests.waiting()).is_empty()
    coach.send(Server.terms.withdraw(phrase))
    expect asha.send(Server.terms.list()).is_empty()
  })
}

// The simulated browser has no layout, so this runs in Chromium.
test "a long phrase wraps in every sentence that quotes it" with test_tabs {
  set_time_limit(120s)
  play(() => {
    (coach, asha) = (coach_with_exercises(3), joined("asha"))
    habit = "a {"b".repeat(max_answer_characters - 4)} c"
    for exercise in 1..=2 { answer(asha, exercise, habit) }
    tab = asha.open_tab("/habits")
    tab.click("Ask to exempt {habit}")
    expect not tab.overflows_horizontally(css("dialog[open]"))

    asha.send(Server.answering.open(3))
    coach.send(Server.terms.exempt(habit, ""))
    tab.visit("/exercises/3")
    expect tab.is_visible("Take a fresh list") and not tab.overflows_horizontally(css("html"))

    box = coach.open_tab("/terms")
    box.type("Two words or more", habit)
    box.click("Exempt")
    expect box.screen().contains("already exempt") and not box.overflows_horizontally(css("html"))
  })
}
