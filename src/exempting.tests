// How a coach exempts a term, which requests that settles, and whose meaning it takes. What a term
// may be, and what it does to a list, is in terms.tests and exemption.tests.
import tasks
import test_tabs { BrowserTab, css }
import server/scenarios { TestClient, becomes_true, kill, start, wait }
import ../share/limits { max_answer_characters }
import ./answering
import ./helpers {
  WayToExempt, answer, coach_with_exercises, exempt_by, id_of, joined, opened, say_twice, script,
  sending, trainee_who_sent, trainee_with_habit, waiting_ids,
}
import ./main { play }
import ./requests
import ./terms

with scenarios

fn listed(person: TestClient) -> List<(Text, Text)> {
  person.send(Server.terms.list()).map(term => (term.wording, term.meaning))
}

fn waiting_meanings(coach: TestClient) -> List<Text> {
  coach.send(Server.requests.waiting()).map(request => request.meaning)
}

fn asha_with_request() -> TestClient {
  asha = trainee_with_habit("asha")
  asha.send(Server.requests.ask("what a shot", "A well struck ball"))
  asha
}

// Has them say the habit twice, and ask for it.
fn ask_for(name: Str, habit: Str) {
  trainee = joined(name)
  say_twice(trainee, habit)
  trainee.send(Server.requests.ask(habit, "{name}'s meaning"))
}

// Enters the words, and stops short of Confirm. Unless they're typed, it starts from Asha's
// request.
fn start_exempting(coach: TestClient, way: WayToExempt, term: Str) -> BrowserTab {
  coach_tab =
    coach.open_tab(if way is :from_report { "/trainees/{id_of(coach, "asha")}" } else { "/terms" })
  if way is :by_typing {
    coach_tab.type("Two words or more", term)
    coach_tab.click("Exempt")
  } else {
    coach_tab.click(
      if way is :from_report { "Exempt What a shot" } else { "Exempt What a shot for asha" }
    )
    coach_tab.type("The term", term)
  }

  coach_tab
}

// ## Shortening a habit to its term

const long_habit = "firmly out to deep backward square leg for"

fn deniz_with_request() -> TestClient {
  deniz = trainee_who_sent("deniz", [
    "Swept firmly out to deep backward square leg for one",
    "Pulled firmly out to deep backward square leg for two",
  ])
  deniz.send(Server.requests.ask(long_habit, "A place in the field"))
  deniz
}

test "a coach shortens a request, which frees the term and leaves the rest barred" with test_tabs {
  play(() => {
    (coach, deniz, sam) = (coach_with_exercises(3), deniz_with_request(), joined("sam"))
    (sheet, tab) = (opened(deniz, 3), deniz.open_tab("/exercises/3"))
    coach_tab = coach.open_tab(each("/", "/terms", "/trainees/{id_of(coach, "deniz")}"))
    coach_tab.click(css(`button[aria-label^="Exempt firmly"]`))
    expect coach_tab.value("The term") == long_habit and listed(sam).is_empty()
    coach_tab.type("The term", "deep backward square leg")
    coach_tab.click("Confirm")
    expect listed(sam) == [("deep backward square leg", "A place in the field")]
    expect coach.send(Server.requests.waiting()).is_empty()
      and coach_tab.count(css("dialog[open]")) == 0

    expect deniz.send(sending(sheet, "Deep backward square leg")) fails e
      and e.message == "Barred from this answer: “{long_habit}”. Find another phrase."
    tab.type(script, "Deep backward square leg")
    offer = "Your coach has exempted part of “{long_habit}” since you opened this answer."
    expect becomes_true(5s, () => tab.is_visible(offer)) and tab.is_disabled("Go on air")
    tab.click("Take a fresh list")
    expect tab.texts(css(".barred li")) == ["firmly out to in 2 answers"]
    tab.click("Go on air")
    expect tab.texts(css("blockquote")) == ["Deep backward square leg"]

    answer(sam, 1, "He goes out to deep cover")
    answer(sam, 2, "Sent out to deep midwicket")
    expect sam.open_tab("/").texts(css(".barred li")) == ["out to deep in 2 answers"]
  })
}

test "words that are refused or canceled change nothing, and the next try starts afresh"
    with test_tabs {
  play(() => {
    (coach, deniz) = (coach_with_exercises(2), deniz_with_request())
    coach_tab = coach.open_tab("/")
    coach_tab.click("Exempt {long_habit} for deniz")
    coach_tab.type("The term", "leg")
    coach_tab.click("Confirm")
    expect coach_tab.is_visible("A term is two words or more, and that's only one word.")
    expect coach_tab.value("The term") == "leg"
    coach_tab.click("Cancel")
    expect listed(deniz).is_empty() and coach_tab.count(css(".requests li")) == 1
    coach_tab.click("Exempt {long_habit} for deniz")
    expect coach_tab.value("The term") == long_habit
  })
}

test "a coach sees each request that a term will settle, and only one for its words gives a meaning"
    with test_tabs {
  play(() => {
    (coach, _, sam, ben) =
      (coach_with_exercises(2), deniz_with_request(), joined("sam"), joined("ben"))
    say_twice(sam, "Hit out to deep cover")
    say_twice(ben, "To deep cover")
    ben.send(Server.requests.ask("to deep cover", "Ben's meaning"))
    coach_tab = coach.open_tab("/trainees/{id_of(coach, "sam")}")
    coach_tab.click("Exempt Hit out to deep cover")
    (term, settled, meaning) = each(("out to deep", 1, ""), ("to deep cover", 0, "Ben's meaning"))
    expect coach_tab.texts(css(".others small")) == ["ben: Ben's meaning"]
    coach_tab.type("The term", term)
    expect coach_tab.texts(css(".others .phrase")) == List.filled(settled, "{long_habit}")
    coach_tab.click("Confirm")
    expect listed(sam) == [("{term}", "{meaning}")]
    expect coach.send(Server.requests.waiting()).size == 1
  })
}

// ## What a term settles

test "a term settles the requests that contain it or are part of it, and no others" {
  play(() => {
    (coach, asha) = (coach_with_exercises(2), joined("asha"))
    answer(asha, 1, "deep square leg, 1, deep square legs, 2, leg for one")
    answer(asha, 2, "leg for one, deep square legs, deep square leg")
    for habit in ["deep square leg", "deep square legs", "leg for one"] {
      asha.send(Server.requests.ask(habit, "A term"))
    }

    term = each("Square leg", "out to deep square leg for")
    coach.send(Server.terms.exempt(term, "", [waiting_ids(coach)[0]]))
    expect coach.send(Server.requests.waiting()).map(request => request.wording)
      == ["deep square legs", "leg for one"]
  })
}

test "a request that's made during an exemption either stops it or is refused" {
  play(() => {
    coach = coach_with_exercises(2)
    (asha, ben) = (trainee_with_habit("asha"), trainee_with_habit("ben"))
    asking = Server.requests.ask("what a shot", "A shot")
    asha.send(asking)
    request = copy coach.send(Server.requests.waiting())[0]
    simulate(only: [], () => {
      replies = tasks.map_index(2, i => if i == 0 {
        ben.post_call(asking)
      } else {
        coach.post_call(Server.terms.exempt("what a shot", "", [request.id]))
      })

      expect replies.count(reply => reply.status() == 200) == 1
      if replies[0].status() == 200 {
        expect waiting_ids(coach).size == 2 and listed(coach).is_empty()
        coach.send(Server.terms.exempt("what a shot", "", waiting_ids(coach)))
      }

      expect coach.send(Server.requests.waiting()).is_empty()
      expect coach.send(Server.requests.decline(request.trainee_id, request.id)) fails e
        and e.message.contains("exempted meanwhile")
    })
  })
}

test "a coach who types a term is first shown the request that it settles, and can cancel"
    with test_tabs {
  play(() => {
    (coach, asha) = (coach_with_exercises(2), asha_with_request())
    (coach_tab, term) = (coach.open_tab("/terms"), each("a shot", "What a shot"))
    coach_tab.type("Two words or more", "silly point")
    coach_tab.click("Exempt")
    expect listed(asha) == [("silly point", "")] and waiting_meanings(coach).size == 1
    coach_tab.click("Stop exempting silly point")

    coach_tab.type("Two words or more", term)
    coach_tab.type("Meaning (optional)", "Any stroke")
    coach_tab.click("Exempt")
    expect listed(asha).is_empty()
    expect coach_tab.texts(css("dialog li .phrase, dialog li small"))
      == ["What a shot", "asha: A well struck ball"]
    if each(true, false) { coach_tab.click("Cancel") } else { coach_tab.press("escape") }
    expect listed(asha).is_empty() and waiting_meanings(coach) == ["A well struck ball"]
    expect coach_tab.value("Two words or more") == term
    expect coach_tab.value("Meaning (optional)") == "Any stroke"

    exempt_by(coach_tab, "Exempt")
    expect listed(asha) == [("{term}", "Any stroke")] and waiting_meanings(coach).is_empty()
    expect coach_tab.count(css("dialog[open]")) == 0 and coach_tab.value("Two words or more") == ""
  })
}

test "a term that settles only a declined request takes one press" with test_tabs {
  play(() => {
    (coach, asha) = (coach_with_exercises(2), asha_with_request())
    coach.send(Server.requests.decline(id_of(coach, "asha"), waiting_ids(coach)[0]))
    coach_tab = coach.open_tab("/terms")
    coach_tab.type("Two words or more", "a shot")
    coach_tab.click("Exempt")
    expect listed(asha) == [("a shot", "")]
    coach_tab.click("Stop exempting a shot")
    asha.send(Server.requests.ask("what a shot", "Second thoughts"))
  })
}

test "a term that's refused at Confirm settles nothing, and keeps what was typed" with test_tabs {
  play(() => {
    (coach, asha) = (coach_with_exercises(2), asha_with_request())
    term = "what a shot {"o".repeat(max_answer_characters)}"
    coach_tab = start_exempting(coach, :by_typing, term)
    coach_tab.click("Confirm")
    expect coach_tab.is_visible("A term can be up to 1,000 characters.")
    expect coach_tab.value("Two words or more") == term and waiting_ids(coach).size == 1
  })
}

// Between them, these are part of, the same as, longer than and apart from each request below.
const tried_terms: [Str] = ["A shot!", "what a shot", "oh what a shot", "at silly point", "a sh"]

test "however a term is exempted, its coach was shown each request that goes" with test_tabs {
  set_time_limit(5m)
  play(() => {
    (coach, asha) = (coach_with_exercises(2), asha_with_request())
    ask_for("ben", "at silly point")
    ask_for("cy", "a shot to remember")
    before = coach.send(Server.requests.waiting())
    coach_tab = start_exempting(coach, each(WayToExempt.all), each(tried_terms))
    shown = coach_tab.texts(css("dialog[open] small"))
    if coach_tab.is_visible("Confirm") { coach_tab.click("Confirm") }

    left = coach.send(Server.requests.waiting())
    gone = before.filter(it => not left.has(it)).map(it => "{it.trainee_name}: {it.meaning}")
    expect listed(asha).size == 1 and gone.all(request => shown.has(request))
  })
}

test "a request that a coach's screen has missed isn't settled unseen" with test_tabs {
  play(() => {
    (coach, asha) = (coach_with_exercises(2), asha_with_request())
    way = each(WayToExempt.all)
    coach_tab = start_exempting(coach, way, "a shot")
    coach_tab.set_network(:late_request(1s))
    coach_tab.click("Confirm")
    ask_for("cy", "a shot to remember")
    wait(5s)
    expect waiting_meanings(coach).size == 2 and listed(asha).is_empty()
    expect coach_tab.screen().contains("The requests that this term settles have changed.")

    if way is :by_typing { coach_tab.click("Exempt") }
    expect coach_tab.texts(css("dialog[open] small"))
      == ["asha: A well struck ball", "cy: cy's meaning"]
    coach_tab.click("Confirm")
    expect waiting_meanings(coach).is_empty()
  })
}

// ## Whose meaning a term takes

test "a coach who exempts a phrase from its trainee's report keeps the meaning that they gave"
    with test_tabs {
  play(() => {
    (coach, asha) = (coach_with_exercises(2), trainee_with_habit("asha"))
    asha.send(Server.requests.ask("what a shot", "A shot"))
    exempt_by(coach.open_tab("/trainees/{id_of(coach, "asha")}"), "Exempt What a shot")
    expect asha.send(Server.terms.list()).map(term => term.meaning) == ["A shot"]
  })
}

test "on any screen, a coach sees a request's meaning before their Exempt publishes it"
    with test_tabs {
  play(() => {
    (coach, asha, ben) = (coach_with_exercises(2), joined("asha"), joined("ben"))
    for exercise in 1..=2 {
      answer(asha, exercise, "In the air! {exercise}! What a shot!")
      answer(ben, exercise, "What a shot!")
    }

    asha.send(Server.requests.ask("in the air", "Aloft"))
    asha.send(Server.requests.ask("what a shot", "Well struck"))
    tab = coach.open_tab(
      each("/", "/terms", "/trainees/{id_of(coach, "asha")}", "/trainees/{id_of(coach, "ben")}")
    )
    expect tab.has_text(css("main"), "asha: Well struck")
    tab.click(css(`button[aria-label^="Exempt What a shot"]`))
    expect tab.texts(css(".agreed small")) == ["asha: Well struck"]
    tab.click("Confirm")
    expect ben.send(Server.terms.list())
      == [terms.Term { run: "what a shot", wording: "What a shot", meaning: "Well struck" }]
    expect coach.send(Server.requests.waiting()).map(request => request.meaning) == ["Aloft"]
  })
}

test "of two requests for the same words, the meaning goes by where the coach began"
    with test_tabs {
  play(() => {
    coach = coach_with_exercises(5)
    (asha, ben) = (trainee_with_habit("asha"), trainee_with_habit("ben"))
    ben.send(Server.requests.ask("what a shot", "Ben's meaning"))
    asha.send(Server.requests.ask("what a shot", "Asha's meaning"))
    (ashas, bens) = ("asha: Asha's meaning", "ben: Ben's meaning")
    (way, offered, others, meaning) = each<(WayToExempt, List<Text>, List<Text>, Str)>(
      (:from_request, [ashas], [bens], "Asha's meaning"),
      (:from_report, [bens], [ashas], "Ben's meaning"),
      (:by_typing, [], [bens, ashas], ""),
    )
    coach_tab = start_exempting(coach, way, "What a shot")
    expect coach_tab.texts(css(".agreed small")) == offered
    expect coach_tab.texts(css(".others small")) == others
    coach_tab.click("Confirm")
    expect listed(asha) == [("What a shot", "{meaning}")] and waiting_ids(coach).is_empty()
  })
}

test "a request's meaning goes with its words as the coach changes them" with test_tabs {
  set_time_limit(120s)
  play(() => {
    (coach, asha) = (coach_with_exercises(2), asha_with_request())
    (ashas, bens) = ("A well struck ball", "ben's meaning")
    (term, has_ben_asked, offered, meaning, left) = each<(Str, Bool, List<Text>, Str, List<Text>)>(
      ("silly point", false, [], "", [ashas]),
      ("a shot", false, ["asha: {ashas}"], ashas, []),
      ("oh what a shot", false, ["asha: {ashas}"], ashas, []),
      ("at silly point", true, ["ben: {bens}"], bens, [ashas]),
    )
    if has_ben_asked { ask_for("ben", "at silly point") }
    coach_tab =
      start_exempting(coach, each(WayToExempt.from_request, WayToExempt.from_report), term)
    expect coach_tab.texts(css("dialog[open] small")) == offered
    coach_tab.click("Confirm")
    expect listed(asha) == [("{term}", "{meaning}")] and waiting_meanings(coach) == left
  })
}

test "a request that another coach settles meanwhile gives the term no meaning" with test_tabs {
  play(() => {
    (coach, asha) = (coach_with_exercises(2), asha_with_request())
    coach_tab =
      start_exempting(coach, each(WayToExempt.from_request, WayToExempt.from_report), "a shot")
    has_noticed = each(true, false)
    if not has_noticed {
      coach_tab.set_network(:late_request(1s))
      coach_tab.click("Confirm")
    }

    coach.send(Server.terms.exempt("what a", "", waiting_ids(coach)))
    wait(5s)
    expect coach_tab.count(css(".agreed")) == 0
    coach_tab.click("Confirm")
    expect listed(asha) == [("a shot", ""), ("what a", "")]
  })
}

// ## Long habits

test "a request about three words of 80 letters can be granted" with test_tabs {
  play(() => {
    (coach, asha) = (coach_with_exercises(2), joined("asha"))
    habit = "{"a".repeat(80)} {"b".repeat(80)} {"c".repeat(80)}"
    say_twice(asha, habit)
    asha.send(Server.requests.ask(habit, "A long term"))
    coach_tab = coach.open_tab("/terms")
    exempt_by(coach_tab, "Exempt {habit} for asha")
    expect coach_tab.texts(css(".terms .phrase")) == [habit]
    expect coach.send(Server.requests.waiting()).is_empty()
  })
}

// Comparing makes ß two letters and U+FB2C three, of six bytes in all, which is the most that any
// character grows to. A full stop makes the wording longer than its phrase.
test "a habit that fills a whole answer can be exempted, whatever it's made of" with test_tabs {
  play(() => {
    (coach, asha) = (coach_with_exercises(2), joined("asha"))
    habit = "a {each("b", "ß", "\u{fb2c}", "𐐀", ".").repeat(max_answer_characters - 5)}b c"
    say_twice(asha, habit)
    phrase = copy asha.send(Server.answering.my_next_barred())[0].run
    asha.send(Server.requests.ask(phrase, "A long term"))
    coach_tab = coach.open_tab(each("/", "/trainees/{id_of(coach, "asha")}"))
    coach_tab.click(css(`button[aria-label^="Exempt"]`))
    coach_tab.click("Confirm")

    kill()
    start([])
    expect asha.send(Server.terms.list()).map(term => term.wording) == [habit]
    expect asha.send(Server.answering.my_next_barred()).is_empty()
    expect coach.send(Server.requests.waiting()).is_empty()
    coach.send(Server.terms.withdraw(phrase))
    expect asha.send(Server.terms.list()).is_empty()
  })
}
