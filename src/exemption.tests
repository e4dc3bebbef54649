import test_tabs { css }
import server/scenarios
import ../share/phrases { plain_words }
import ./helpers {
  answer, coach_with_exercises, habit_rows, list_of, opened, scoring_of, script, sending,
  trainee_who_sent,
}
import ./main { play }
import ./model { SampleWord, written }
import ./terms

fn exempt(answers: [Text], terms: [Text]) -> List<Phrase> {
  phrases_for(answers.map(it => plain_words(it)), terms.map(it => plain_words(it))).keys().sorted()
}

test "any three words in a row from a term are exempt, wherever they're said" {
  expect exempt(["Deep backward square, and in"], ["deep backward square leg"])
    == ["backward square leg", "deep backward square"]
  expect exempt([], ["square leg"]).is_empty() and exempt(["What a shot"], []).is_empty()
}

test "so is a phrase with even one word of a term that's said in full" {
  expect exempt(["Hit out to square leg for one run"], ["square leg"])
    == ["leg for one", "out to square", "square leg for", "to square leg"]
}

test "it stops being exempt once it's said without a term, even in the same answer" {
  expect not exempt(["out to square leg", "out to square"], ["square leg"]).has("out to square")
  expect not exempt(["out to square, out to square leg"], ["square leg"]).has("out to square")
}

test "each place can have a different term, and a short term doesn't end a long one" {
  expect exempt(["out to deep cover", "out to deep point"], ["deep cover", "deep point"])
    .has("out to deep")
  expect exempt(["a b c d e f g"], ["a b c d e", "b c"]).has("e f g")
}

test "a term doesn't run from one answer into the next" {
  expect exempt(["out to square", "leg for one"], ["square leg"]).is_empty()
}

test "the exempt phrases match a slow model" (
  said: List<List<SampleWord>>,
  drawn: List<[SampleWord; 4]>,
) {
  (answers, terms) = (said.map(answer => written(answer)), model.terms_from(drawn))
  expect exempt(answers, terms) == model.exempt_phrases(answers, terms).keys().sorted()
}

// ## On a trainee's list and screens

test "a habit stops at a term, and overlaps it once it's no longer exempt"
    with scenarios, test_tabs {
  play(() => {
    coach = coach_with_exercises(4)
    coach.send(Server.terms.exempt("to the fence", ""))
    ravi = trainee_who_sent("ravi", [
      "It races like a rocket to the fence",
      "Cut hard, races like a rocket to the fence",
      "Edged to the fence",
    ])
    expect list_of(ravi) == [("races like a rocket", 2)]

    coach.send(Server.terms.withdraw("to the fence"))
    expect list_of(ravi) == [("to the fence", 3), ("races like a rocket to the fence", 2)]
    tab = ravi.open_tab("/habits")
    expect tab.texts(css("tbody tr:nth-of-type(2) .use.said")) == ["1", "2"]
    expect tab.texts(css("tbody tr:nth-of-type(2) .use.barred")) == ["3"]

    both = "“to the fence”, “races like a rocket to the fence”"
    expect ravi.send(sending(opened(ravi, 4), "Down to the fence")) fails e
      and e.message == "Barred from this answer: {both}. Find another phrase."
    tab.visit("/exercises/4")
    tab.type(script, "Down to the fence")
    expect tab.is_visible("Find another phrase for {both}.")
  })
}

test "the words around a term are exempt until they're said without it" with scenarios, test_tabs {
  play(() => {
    coach_with_exercises(4).send(Server.terms.exempt("leg before wicket", ""))
    mira = trainee_who_sent("mira", [
      "He's out leg before wicket and walks.",
      "Given out leg before wicket and rightly so.",
    ])
    expect list_of(mira).is_empty() and scoring_of(mira, 2) == ["No repeats"]
    tab = mira.open_tab("/habits")
    expect habit_rows(tab) == ["out leg before wicket and", "2", "Exempt"]
    expect tab.texts(css("dd"))[1] == "1"

    answer(mira, 3, "Surely out leg before, says the bowler")
    expect list_of(mira) == [("out leg before", 3)]
    expect scoring_of(mira, 2) == ["1 of 6 phrases repeated"]
    answer(mira, 4, "Leg before wicket!")
  })
}

test "a term of two words is left out of a habit, until it is withdrawn" with scenarios, test_tabs {
  play(() => {
    coach = coach_with_exercises(2)
    for term in ["over the wicket", "square leg", "deep square leg"] {
      coach.send(Server.terms.exempt(term, ""))
    }

    nimal = trainee_who_sent("nimal", [
      "Over the wicket, and hit over the rope at square leg",
      "Over the wicket again, lifted over the rope at square leg",
    ])
    expect list_of(nimal) == [("over the rope at", 2)]
    expect scoring_of(nimal, 2) == ["2 of 9 phrases repeated"]
    coach.send(Server.terms.withdraw("square leg"))
    expect list_of(nimal) == [("over the rope at square leg", 2)]
  })
}
