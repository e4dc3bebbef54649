import tasks
import test_tabs { css }
import server/scenarios { kill, start, wait }
import ./helpers {
  answer, coach_with_exercises, id_of, joined, list_of, opened, say_twice, script, sending,
  trainee_with_habit,
}
import ./main { play }
import ./people
import ./terms

with scenarios

const habit = WordedBar { run: "what a shot", wording: "What a shot", count: 2 }

// ## Calling the server directly, as anyone could

test "a phrase from two answers is barred from the third, however it's written" {
  play(() => {
    _ = coach_with_exercises(3)
    asha = trainee_with_habit("asha")
    sheet = opened(asha, 3)
    expect sheet.barred == [habit]
    for text in ["what a shot", "And... What, a SHOT!", "what\na 🔥 shot"] {
      expect asha.send(sending(sheet, text)) fails e
        and e.message == "Barred from this answer: “What a shot”. Find another phrase."
    }

    asha.send(sending(sheet, "What a stroke, and such a shot."))
    expect asha.send(Server.answering.my_sheet()) is none
    expect asha.send(Server.answering.my_next_barred()) == [habit]
  })
}

test "a missing space gets round a bar, and the phrase isn't counted" {
  play(() => {
    (_, asha) = (coach_with_exercises(5), trainee_with_habit("asha"))
    sheet = opened(asha, 3)
    expect asha.send(sending(sheet, "Four. What a shot")) fails e
      and e.message.starts_with("Barred")
    asha.send(sending(sheet, "Four...what a shot"))
    expect list_of(asha) == [("What a shot", 2)]
  })
}

test "one trainee's answers don't count against another" {
  play(() => {
    _ = coach_with_exercises(3)
    (_, ben) = (trainee_with_habit("asha"), joined("ben"))
    answer(ben, 1, "What a shot!")
    expect opened(ben, 2).barred.is_empty()
  })
}

test "a tie goes to the phrase that was sent last, whatever the exercises' order" {
  play(() => {
    (_, asha) = (coach_with_exercises(4), joined("asha"))
    for exercise in [4, 3] { answer(asha, exercise, "all the way") }
    for exercise in [2, 1] { answer(asha, exercise, "in the air") }
    barred = asha.send(Server.answering.my_next_barred())
    expect barred.map(bar => bar.run) == ["in the air", "all the way"]
  })
}

test "a trainee can't open every exercise while their list is empty" {
  play(() => {
    (_, asha) = (coach_with_exercises(2), joined("asha"))
    _ = opened(asha, 1)
    expect asha.send(Server.answering.open(2)) fails e
      and e.message.starts_with("You have exercise 1 open.")
    asha.send(Server.answering.put_back(2))
    expect opened(asha, 1).exercise == 1
    asha.send(Server.answering.put_back(1))
    expect opened(asha, 2).exercise == 2
  })
}

test "an old or made-up list is no way round the bar" {
  play(() => {
    (_, asha) = (coach_with_exercises(3), joined("asha"))
    empty_sheet = opened(asha, 3)
    asha.send(Server.answering.put_back(3))
    expect asha.send(sending(empty_sheet, "Four.")) fails e and e.message.contains("isn't open")

    say_twice(asha, "What a shot!")
    _ = opened(asha, 3)
    expect asha.send(sending(empty_sheet, "What a shot!")) fails e
      and e.message.contains("a new barred list")
  })
}

test "an exercise is answered once, by a trainee, and only if it exists" {
  play(() => {
    (coach, asha) = (coach_with_exercises(2), joined("asha"))
    sheet = opened(asha, 1)
    expect asha.send(sending(Sheet { exercise: 2, barred: [] }, "Four.")) fails e
      and e.message.contains("isn't open")
    asha.send(sending(sheet, "Four."))
    expect asha.send(sending(sheet, "Six.")) fails e and e.message.contains("already answered")
    expect asha.send(Server.answering.open(1)) fails e and e.message.contains("already answered")
    expect asha.send(Server.answering.open(9)) fails e and e.kind is :not_found
    expect coach.send(Server.answering.open(1)) fails e and e.kind is :forbidden
    expect coach.send(sending(sheet, "Four.")) fails e and e.kind is :forbidden
  })
}

test "an open answer keeps its list through a restart and a day's wait" {
  play(() => {
    _ = coach_with_exercises(3)
    asha = trainee_with_habit("asha")
    sheet = opened(asha, 3)
    kill()
    start([])
    wait(24h)
    expect asha.send(sending(sheet, "What a shot!")) fails e and e.message.starts_with("Barred")
    asha.send(sending(sheet, "Four."))
  })
}

test "an open answer keeps its list while its trainee is a coach, who can't send it" {
  play(() => {
    (admin, asha) = (coach_with_exercises(5), trainee_with_habit("asha"))
    (sheet, asha_id) = (opened(asha, 3), id_of(admin, "asha"))
    admin.send(Server.people.set_role(asha_id, :coach))
    expect asha.send(sending(sheet, "Four!")) fails e
      and e.message == "The exercises are for trainees to answer."

    admin.send(Server.terms.exempt("what a shot", ""))
    admin.send(Server.people.set_role(asha_id, :trainee))
    expect asha.send(Server.answering.my_sheet()) == sheet and sheet.barred == [habit]
    expect asha.send(sending(sheet, "What a shot")) fails e and e.message.starts_with("Barred")
    asha.send(sending(sheet, "Four!"))
  })
}

test "of several devices that open or send at once, just one succeeds" {
  play(() => {
    (_, asha) = (coach_with_exercises(3), joined("asha"))
    simulate(only: [], () => {
      opens = tasks.map_index(3, i => asha.post_call(Server.answering.open(i + 1)))
      expect opens.count(reply => reply.status() == 200) == 1

      sheet = asha.send(Server.answering.my_sheet()) else panic("one was opened")
      sends = tasks.map_index(3, _ => asha.post_call(sending(sheet, "What a shot!")))
      expect sends.count(reply => reply.status() == 200) == 1
      expect asha.send(Server.answering.my_next_barred()).is_empty()
    })
  })
}

test "an answer is counted once, even if the server crashes or its disk fails" {
  play(() => {
    (_, asha) = (coach_with_exercises(2), joined("asha"))
    answer(asha, 1, "What a shot!")
    (sheet, same_call) = (opened(asha, 2), asha.with_header("idempotency-key", "second"))
    _ = simulate(() => same_call.post_call(sending(sheet, "What a shot!")))
    same_call.send(sending(sheet, "What a shot!"))
    expect asha.send(Server.answering.my_next_barred()) == [habit]
  })
}

// ## Through the page

test "a barred phrase is marked as it's typed, and holds the answer back" with test_tabs {
  play(() => {
    _ = coach_with_exercises(3)
    asha = trainee_with_habit("asha")
    tab = asha.open_tab("/exercises/3")
    tab.click("Open my answer")
    expect tab.texts(css(".barred .phrase")) == ["What a shot"]
    expect tab.texts(css(".barred small")) == ["in 2 answers"]

    tab.type(script, "Oh, What... a shot!")
    expect tab.is_visible("Find another phrase for “What a shot”.") and tab.is_visible("19 / 1,000")
    expect tab.texts(css(".underlay mark")) == ["What... a shot"]
    expect tab.count(css(".barred .used")) == 1 and tab.is_disabled("Go on air")

    tab.type(script, "Oh, that's glorious!")
    expect tab.count(css(".barred .used")) == 0
    tab.click("Go on air")
    expect asha.send(Server.answering.open(3)) fails e and e.message.contains("already answered")
  })
}

test "an answer that's blank or too long is explained, and survives a reload" with test_tabs {
  play(() => {
    _ = coach_with_exercises(1)
    tab = joined("asha").open_tab("/exercises/1")
    tab.click("Open my answer")
    tab.reload()
    text = each(" ", "é".repeat(1_001))
    tab.type(script, text)
    tab.click("Go on air")
    expect tab.is_visible("Write your commentary, in up to 1,000 characters.")
    tab.type(script, "Half a thought")
    tab.reload()
    expect tab.value(script) == "Half a thought"
  })
}

test "a trainee is led to their open answer, and can put it back" with test_tabs {
  play(() => {
    (_, asha) = (coach_with_exercises(2), joined("asha"))
    _ = opened(asha, 1)
    tab = asha.open_tab("/exercises/2")
    expect not tab.is_visible("Open my answer")
    tab.click("Go to exercise 1")
    tab.type(script, "Half a thought")
    tab.click("Put back")
    tab.click("Put it back")
    expect tab.is_visible("Open my answer") and asha.send(Server.answering.my_sheet()) is none
  })
}

test "an answer is sent once, whatever the network does" with test_tabs {
  play(() => {
    (_, asha) = (coach_with_exercises(2), joined("asha"))
    answer(asha, 1, "What a shot!")
    tab = asha.open_tab("/exercises/2")
    tab.click("Open my answer")
    tab.type(script, "What a shot!")
    tab.set_network(each(:lost_request(1), :lost_reply(1), :repeat(5s)))
    tab.click("Go on air")
    wait(45s)
    expect asha.send(Server.answering.my_next_barred()) == [habit]
    expect not tab.has_text(css("body"), "already answered")
  })
}

test "a tab that missed an answer from another device says so, and keeps its words" with test_tabs {
  play(() => {
    (_, asha) = (coach_with_exercises(1), joined("asha"))
    (sheet, tab) = (opened(asha, 1), asha.open_tab("/exercises/1"))
    tab.type(script, "Too late")
    tab.set_network(:late_request(2s))
    tab.click("Go on air")
    asha.send(sending(sheet, "From the phone"))
    wait(10s)
    expect tab.texts(css("blockquote")) == ["From the phone"]
    expect tab.has_text(css("body"), "You've already answered this exercise.")
    expect tab.has_text(css("body"), "Too late")
  })
}
