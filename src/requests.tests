import test_tabs { css }
import server/scenarios { becomes_true }
import ./helpers { coach_with_exercises, exempt_by, joined, say_twice, trainee_with_habit }
import ./main { play }
import ./terms

with scenarios

test "a trainee explains a term in their language, and the coach exempts it" with test_tabs {
  play(() => {
    (coach, marike) = (coach_with_exercises(2), joined("marike"))
    say_twice(marike, "Been voor paaltjie!")
    tab = marike.open_tab("/habits")
    tab.click("Ask to exempt Been voor paaltjie")
    tab.type("What does it mean?", "LBW, in Afrikaans")
    tab.click("Ask my coach")
    expect tab.is_visible("Asked") and tab.texts(css("tbody .badge")) == ["Barred"]

    coach_tab = coach.open_tab("/")
    expect coach_tab.texts(css(".requests small")) == ["marike: LBW, in Afrikaans"]
    exempt_by(coach_tab, "Exempt Been voor paaltjie for marike")
    expect coach_tab.count(css(".requests li")) == 0
    expect becomes_true(5s, () => tab.texts(css("tbody .badge")) == ["Exempt"])
    expect not tab.is_visible("Asked")
      and marike.send(Server.terms.list())[0].meaning == "LBW, in Afrikaans"
  })
}

test "a meaning of over 200 characters is explained, and stays in its field" with test_tabs {
  play(() => {
    (coach, asha) = (coach_with_exercises(5), trainee_with_habit("asha"))
    (tab, label) = (asha.open_tab("/habits"), "What does it mean?")
    tab.click("Ask to exempt What a shot")
    tab.type(label, "é".repeat(201))
    tab.click("Ask my coach")
    expect tab.is_visible("Keep the meaning to 200 characters.")
    expect tab.value(label) == "é".repeat(201)

    tab.type(label, "é".repeat(200))
    tab.click("Ask my coach")
    expect coach.send(Server.requests.waiting()).map(it => it.meaning) == ["é".repeat(200)]
  })
}

test "declining one trainee's request leaves another's, and can't be asked again" with test_tabs {
  play(() => {
    coach = coach_with_exercises(2)
    (asha, ben) = (trainee_with_habit("asha"), trainee_with_habit("ben"))
    asking = Server.requests.ask("what a shot", "A shot")
    for trainee in [copy ben, copy asha] { trainee.send(asking) }
    coach_tab = coach.open_tab("/terms")
    expect coach_tab.texts(css(".requests small")) == ["ben: A shot", "asha: A shot"]
    coach_tab.click("Decline What a shot for asha")
    coach.send(Server.terms.exempt("leg before wicket", ""))
    expect becomes_true(5s, () => coach_tab.is_visible("leg before wicket"))
    expect coach_tab.texts(css(".requests small")) == ["ben: A shot"]
    expect asha.open_tab("/habits").is_visible("Your coach said no")
    expect asha.send(asking) fails e and e.message == "You've already asked about that phrase."
  })
}

test "a trainee can ask only about their own habit, and can't see or decide requests" {
  play(() => {
    coach = coach_with_exercises(2)
    (asha, ben) = (trainee_with_habit("asha"), joined("ben"))
    asking = Server.requests.ask("what a shot", "A shot")
    asha.send(asking)
    expect ben.send(asking) fails e and e.message.contains("two of your answers")
    expect asha.send(Server.requests.ask("through the covers", "")) fails e
      and e.message.contains("two of your answers")

    request = copy coach.send(Server.requests.waiting())[0]
    expect ben.send(Server.requests.waiting()) fails e and e.kind is :forbidden
    expect ben.send(Server.requests.decline(request.trainee_id, request.id)) fails e
      and e.kind is :forbidden
  })
}

test "a request is about a whole habit, and keeps its words when the habit changes" with test_tabs {
  play(() => {
    (coach, deniz) = (coach_with_exercises(2), joined("deniz"))
    coach.send(Server.terms.exempt("square leg", ""))
    say_twice(deniz, "Over the rope at square leg")
    for (run, reason) in [
      ("over the rope", "a whole habit"), ("rope at square leg", "already exempt"),
    ] {
      expect deniz.send(Server.requests.ask(run, "")) fails e and e.message.contains(reason)
    }

    deniz.send(Server.requests.ask("over the rope at", "Six"))
    coach.send(Server.terms.withdraw("square leg"))
    tab = deniz.open_tab("/habits")
    tab.click("Ask to exempt Over the rope at square leg")
    tab.type("What does it mean?", "Six on the leg side")
    tab.click("Ask my coach")
    expect coach.open_tab("/").texts(css(".requests .phrase"))
      == ["Over the rope at", "Over the rope at square leg"]
  })
}
