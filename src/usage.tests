import tasks
import server/scenarios { TestClient }
import ./account { joined }
import ./answering { answer, opened, sending }
import ./exercises { coach_with_exercises }
import ./main { play }
import ./people { invited }
import ./rows { Answer }
import ./terms

with scenarios

// The count, the example with its term in brackets, whose it is, and for which exercise.
type Shown = (Int, Text, Text, Int)

fn shown(usage: Usage) -> Shown {
  (usage.answers, excerpts.written(usage.example), usage.trainee_name, usage.exercise)
}

fn usage_for(person: TestClient, term: Run) -> Shown? {
  person.send(Server.usage.of_terms()).get(term).map(shown)
}

fn coach_with_term(term: Str) -> TestClient {
  coach = coach_with_exercises(3)
  coach.send(Server.terms.exempt(term, ""))
  coach
}

test "a coach is shown everyone's uses of a term, and a trainee only their own" {
  play(() => {
    (coach, asha, ben, cy) =
      (coach_with_term("square leg"), joined("asha"), joined("ben"), joined("cy"))
    answer(asha, 1, "To square leg")
    answer(ben, 2, "Square leg dives")
    answer(cy, 1, "Off his square legs")
    expect usage_for(coach, "square leg") == (2, "[Square leg] dives", "ben", 2)
    expect usage_for(asha, "square leg") == (1, "To [square leg]", "asha", 1)
    expect usage_for(cy, "square leg") is none

    answer(asha, 3, "Past square leg")
    expect usage_for(coach, "square leg") == (3, "Past [square leg]", "asha", 3)
    expect usage_for(ben, "square leg") == (1, "[Square leg] dives", "ben", 2)
  })
}

test "answers still count once their trainee is disabled or made a coach" {
  play(() => {
    (coach, (kim, kim_id), (lee, lee_id)) =
      (coach_with_term("square leg"), invited("kim"), invited("lee"))
    answer(kim, 1, "To square leg")
    answer(lee, 1, "Past square leg")
    coach.send(Server.people.set_role(kim_id, :coach))
    coach.send(Server.people.set_disabled(lee_id, true))
    expect usage_for(coach, "square leg") == (2, "Past [square leg]", "lee", 1)
  })
}

test "answers that are sent at once all count, and the example is all from one of them" {
  play(() => {
    coach = coach_with_term("square leg")
    names: [Str] = ["asha", "ben", "cy"]
    trainees = names.map(name => joined(name))
    sends = List.filled_by(3, i => sending(opened(trainees[i], i + 1), "{names[i]} at square leg"))
    _ = tasks.map_index(3, i => trainees[i].send(sends[i]))
    (count, example, name, exercise) = usage_for(coach, "square leg") else panic("it was said")
    expect count == 3 and example == "{name} at [square leg]" and names[exercise - 1] == name
  })
}

fn sent(turn: Int, at_ms: u16, text: Str) -> Sent {
  sent_at = Moment.epoch() + Duration.from_ms(at_ms)
  Sent { exercise: 10 - turn, answer: Answer { text, barred: [], turn, sent_at } }
}

test "a trainee's last answer is the example, even if the clock stood still or was set back" {
  history = [sent(1, 500, "fine leg first"), sent(2, each(500, 100), "fine leg second")]
  found = among([Speaker { name: "asha", history }], ["fine leg"])
  expect shown(found["fine leg"]) == (2, "[fine leg] second", "asha", 8)
}

test "a later answer without the term doesn't make its trainee's example the latest" {
  asha = Speaker { name: "asha", history: [sent(1, 100, "fine leg"), sent(2, 300, "long on")] }
  ben = Speaker { name: "ben", history: [sent(1, 200, "to fine leg")] }
  found = among(each([asha, ben], [ben, asha]), ["fine leg", "long on", "third man"])
  expect found.values().map(shown) == [(2, "to [fine leg]", "ben", 9), (1, "[long on]", "asha", 8)]
}
