import tasks
import test_tabs { BrowserTab, css }
import server/scenarios { TestClient, becomes_true, kill, start, wait }
import ./helpers {
  answer, coach_with_exercises, coach_with_term, invited, joined, opened, script, sending,
}
import ./main { play }
import ./people
import ./rows { Answer }
import ./terms

with scenarios

// The count, the example with its term in brackets, whose it is, and for which exercise.
pub type Shown = (Int, Text, Text, Int)

pub fn shown(usage: Usage) -> Shown {
  (usage.answers, excerpts.written(usage.example), usage.trainee_name, usage.exercise)
}

fn usage_for(person: TestClient, term: Run) -> Shown? {
  person.send(Server.usage.of_terms()).get(term).map(shown)
}

test "a coach is shown everyone's uses of a term, and a trainee only their own" {
  play(() => {
    (coach, asha, ben, cy) =
      (coach_with_term("square leg"), joined("asha"), joined("ben"), joined("cy"))
    answer(asha, 1, "To square leg")
    answer(ben, 2, "Square leg dives")
    answer(cy, 1, "Off his square legs")
    expect usage_for(coach, "square leg") == (2, "[Square leg] dives", "ben", 2)
    expect usage_for(asha, "square leg") == (1, "To [square leg]", "asha", 1)
    expect usage_for(cy, "square leg") is none

    answer(asha, 3, "Past square leg")
    expect usage_for(coach, "square leg") == (3, "Past [square leg]", "asha", 3)
    expect usage_for(ben, "square leg") == (1, "[Square leg] dives", "ben", 2)
  })
}

test "answers still count once their trainee is disabled or made a coach" {
  play(() => {
    (coach, (kim, kim_id), (lee, lee_id)) =
      (coach_with_term("square leg"), invited("kim"), invited("lee"))
    answer(kim, 1, "To square leg")
    answer(lee, 1, "Past square leg")
    coach.send(Server.people.set_role(kim_id, :coach))
    coach.send(Server.people.set_disabled(lee_id, true))
    expect usage_for(coach, "square leg") == (2, "Past [square leg]", "lee", 1)
  })
}

test "answers that are sent at once all count, and the example is all from one of them" {
  play(() => {
    coach = coach_with_term("square leg")
    names: [Str] = ["asha", "ben", "cy"]
    trainees = names.map(name => joined(name))
    sends = List.filled_by(3, i => sending(opened(trainees[i], i + 1), "{names[i]} at square leg"))
    _ = tasks.map_index(3, i => trainees[i].send(sends[i]))
    (count, example, name, exercise) = usage_for(coach, "square leg") else panic("it was said")
    expect count == 3 and example == "{name} at [square leg]" and names[exercise - 1] == name
  })
}

fn sent(turn: Int, at_ms: u16, text: Str) -> Sent {
  sent_at = Moment.epoch() + Duration.from_ms(at_ms)
  Sent { exercise: 10 - turn, answer: Answer { text, barred: [], turn, sent_at } }
}

test "a trainee's last answer is the example, even if the clock stood still or was set back" {
  history = [sent(1, 500, "fine leg first"), sent(2, each(500, 100), "fine leg second")]
  found = among([Speaker { name: "asha", history }], ["fine leg"])
  expect shown(found["fine leg"]) == (2, "[fine leg] second", "asha", 8)
}

test "a later answer without the term doesn't make its trainee's example the latest" {
  asha = Speaker { name: "asha", history: [sent(1, 100, "fine leg"), sent(2, 300, "long on")] }
  ben = Speaker { name: "ben", history: [sent(1, 200, "to fine leg")] }
  found = among(each([asha, ben], [ben, asha]), ["fine leg", "long on", "third man"])
  expect found.values().map(shown) == [(2, "to [fine leg]", "ben", 9), (1, "[long on]", "asha", 8)]
}

// ## On the screen

// Each term, and what's under it.
fn rows_on(tab: BrowserTab) -> List<Text> {
  tab.texts(css(".terms .phrase, .terms small, .terms blockquote, .terms figcaption"))
}

fn marks_on(tab: BrowserTab) -> List<Text> { tab.texts(css(".terms mark")) }

test "a term's count and example follow the answers as they're sent" with test_tabs {
  set_time_limit(120s)
  play(() => {
    (coach, asha) = (coach_with_term("square leg"), joined("Asha"))
    writing = asha.open_tab("/exercises/1")
    writing.click("Open my answer")
    writing.type(script, "To square leg")
    tabs = [coach.open_tab("/terms"), asha.open_tab("/terms")]
    for tab in tabs { expect rows_on(tab) == ["square leg", "Not said yet"] }

    writing.type(
      script,
      "Short ball, and he pulls it hard and flat to Square Leg, where the fielder dives and cuts it off.",
    )
    writing.click("Go on air")
    example = "…it hard and flat to Square Leg, where the fielder dives and…"
    for tab in tabs {
      expect becomes_true(5s, () => tab.is_visible("In 1 answer"))
      expect rows_on(tab) == ["square leg", "In 1 answer", example, "Asha · Exercise 1"]
      expect marks_on(tab) == ["Square Leg"]
      wait(1s)
      tab.click("Exercise 1")
      expect tab.address() == "/exercises/1" and tab.is_visible("Ball 1")
      tab.click("Terms")
    }

    answer(asha, 3, "Tucked behind square leg")
    answer(asha, 2, "Square leg, square leg again!")
    expected: [Text] = [
      "square leg",
      "In 3 answers",
      "Square leg, square leg again",
      "Asha · Exercise 2",
    ]
    for tab in tabs {
      expect becomes_true(5s, () => rows_on(tab) == expected) and marks_on(tab) == ["Square leg"]
    }

    wait(1s)
    tabs[0].click("Stop exempting square leg")
    tabs[0].type("Two words or more", "square leg")
    tabs[0].click("Exempt")
    expect rows_on(tabs[0]) == expected
    kill()
    start([])
    for person in [coach, asha] { expect rows_on(person.open_tab("/terms")) == expected }
  })
}

test "terms that overlap are counted separately, in answers from before they were exempt"
    with test_tabs {
  play(() => {
    (coach, ben) = (coach_with_exercises(1), joined("Ben"))
    answer(ben, 1, "Out to deep backward square leg")
    answer(joined("Mira"), 1, "Backward square, and a leg bye")
    answer(joined("Ravi"), 1, "He's square. Leg stump is gone")
    coach.send(Server.terms.exempt("deep backward square leg", ""))
    coach.send(Server.terms.exempt("square leg", "Level with the batter"))
    coach_tab = coach.open_tab("/terms")
    expect rows_on(coach_tab) == [
      "deep backward square leg",
      "In 1 answer",
      "Out to deep backward square leg",
      "Ben · Exercise 1",
      "square leg",
      "Level with the batter",
      "In 2 answers",
      "He's square. Leg stump is gone",
      "Ravi · Exercise 1",
    ]
    expect marks_on(coach_tab) == ["deep backward square leg", "square. Leg"]

    tab = ben.open_tab("/terms")
    expect tab.texts(css(".terms .said")) == ["In 1 answer", "In 1 answer"]
    expect not tab.screen().contains("Ravi") and not tab.screen().contains("stump")
    whose = "The counts and examples are from your own answers."
    expect tab.is_visible(whose) and not coach_tab.is_visible(whose)
  })
}

test "a dash isn't one of an example's words, and its ends are trimmed" with test_tabs {
  play(() => {
    (term, text, example) = each(
      (
        "leg before wicket",
        "Oh! That — is surely out, leg before wicket, and up goes the finger. Gone!",
        "Oh! That — is surely out, leg before wicket, and up goes the finger…",
      ),
      ("सीमा रेखा", "(और गेंद\nसीमा रेखा — के पार।)", "और गेंद सीमा रेखा — के पार"),
    )
    coach = coach_with_term(term)
    answer(joined("Tom"), 1, text)
    coach_tab = coach.open_tab("/terms")
    expect coach_tab.texts(css(".terms blockquote")) == [example] and marks_on(coach_tab) == [term]
  })
}
