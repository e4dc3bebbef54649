import test_tabs { css }
import server/scenarios { becomes_true, wait }
import ./answering
import ./helpers {
  answer, coach_with_exercises, joined, opened, script, sending, trainee_with_habit,
}
import ./main { play }
import ./wordings

with scenarios

test "an exempt phrase isn't barred, and has kept its count if the coach thinks again" {
  play(() => {
    coach = coach_with_exercises(3)
    asha = trainee_with_habit("asha")
    coach.send(Server.terms.exempt("What a SHOT!", ""))
    sheet = opened(asha, 3)
    expect sheet.barred.is_empty()

    // The answer is still checked against the list that it was opened with.
    coach.send(Server.terms.withdraw("what a shot"))
    expect opened(asha, 3) == sheet and asha.send(Server.answering.my_next_barred()).is_empty()
    asha.send(sending(sheet, "What a shot!"))
    expect asha.send(Server.answering.my_next_barred())
      == [wordings.WordedBar { run: "what a shot", wording: "What a shot", count: 3 }]
  })
}

test "an exemption reaches an open answer only when its trainee takes a fresh list" with test_tabs {
  play(() => {
    coach = coach_with_exercises(3)
    asha = trainee_with_habit("asha")
    (sheet, tab) = (opened(asha, 3), asha.open_tab("/exercises/3"))
    tab.type(script, "What a shot!")
    coach.send(Server.terms.exempt("what a shot", ""))
    expect asha.send(sending(sheet, "What a shot!")) fails e and e.message.starts_with("Barred")
    expect becomes_true(5s, () => tab.is_visible("Take a fresh list"))
    expect tab.texts(css(".barred .phrase")) == ["What a shot"] and tab.is_disabled("Go on air")

    wait(1s)
    tab.click("Take a fresh list")
    expect tab.count(css(".barred li")) == 0 and tab.value(script) == "What a shot!"
    tab.click("Go on air")
    expect asha.send(Server.answering.my_sheet()) is none
  })
}

test "a coach exempts a term, is told of mistakes, and withdraws it" with test_tabs {
  play(() => {
    tab = coach_with_exercises(0).open_tab("/terms")
    expect tab.is_visible("No terms are exempt yet.")
    for (wording, count) in [("mid-wicket", "only one word"), ("— 🔥", "no words")] {
      tab.type("Two words or more", wording)
      tab.click("Exempt")
      expect tab.is_visible("A term is two words or more, and that's {count}.")
    }

    tab.type("Two words or more", "a long {"o".repeat(994)}")
    tab.click("Exempt")
    expect tab.is_visible("A term can be up to 1,000 characters.")

    tab.type("Two words or more", "Leg before wicket.")
    tab.type("Meaning (optional)", "LBW")
    tab.click("Exempt")
    expect tab.texts(css(".terms .phrase")) == ["Leg before wicket"] and tab.is_visible("LBW")
    tab.type("Two words or more", "LEG BEFORE WICKET")
    tab.click("Exempt")
    expect tab.is_visible("“Leg before wicket” is already exempt.")

    tab.click("Stop exempting Leg before wicket")
    expect tab.is_visible("No terms are exempt yet.")
  })
}

test "a term is two words or more, and may overlap another that has different words" {
  play(() => {
    coach = coach_with_exercises(0)
    for term in ["over the wicket", "square leg"] { coach.send(Server.terms.exempt(term, "")) }
    expect coach.send(Server.terms.exempt("Square, LEG", "")) fails e
      and e.message == "“square leg” is already exempt."
    expect coach.send(Server.terms.exempt("googly", "")) fails e
      and e.message == "A term is two words or more, and that's only one word."
    for term in ["deep square leg", "(Deep backward square leg!)"] {
      coach.send(Server.terms.exempt(term, ""))
    }

    expect coach.send(Server.terms.list()).map(term => term.wording)
      == ["Deep backward square leg", "deep square leg", "over the wicket", "square leg"]
  })
}

test "a fresh list is offered only to the trainee for whom a barred phrase has become exempt"
    with test_tabs {
  play(() => {
    (coach, asha, ben) = (coach_with_exercises(3), joined("asha"), joined("ben"))
    for (trainee, ending) in [(copy asha, "cover"), (copy ben, "midwicket")] {
      answer(trainee, 1, "out to deep cover")
      answer(trainee, 2, "Sent out to deep {ending}")
      _ = opened(trainee, 3)
    }

    coach.send(Server.terms.exempt("deep cover", ""))
    expect asha.open_tab("/exercises/3").is_visible("Take a fresh list")
    expect not ben.open_tab("/exercises/3").is_visible("Take a fresh list")
  })
}

test "a trainee can read the terms, but not change them" with test_tabs {
  play(() => {
    coach = coach_with_exercises(2)
    asha = trainee_with_habit("asha")
    coach.send(Server.terms.exempt("leg before wicket", ""))
    tab = asha.open_tab("/terms")
    expect tab.texts(css(".terms .phrase")) == ["leg before wicket"]
      and tab.count(css("main button")) == 0
    expect asha.send(Server.terms.exempt("what a shot", "")) fails e and e.kind is :forbidden
    expect asha.send(Server.terms.withdraw("leg before wicket")) fails e and e.kind is :forbidden
  })
}

test "a term that was saved without a wording is listed as it always was" {
  expect shown("after 62 overs", rows.Term { meaning: "" }).wording == "after 62 overs"
}
