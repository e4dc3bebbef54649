import random
import test_tabs { BrowserTab, css }
import server/scenarios { wait }
import ../share/direction
import ./helpers {
  WayToExempt, answer, coach_with_exercises, exempt_by, id_of, joined, list_of, opened, say_twice,
  script, sending, trainee_who_sent, trainee_with_habit, waiting_ids,
}
import ./main { play }
import ./requests
import ./terms

with scenarios

test "a Turkish phrase keeps its spelling, from its trainee's list to everyone's terms"
    with test_tabs {
  play(() => {
    (coach, deniz) = (coach_with_exercises(2), joined("deniz"))
    answer(deniz, 1, "Çok sıkı savunma!")
    answer(deniz, 2, "Yine çok sıkı savunma.")
    tab = deniz.open_tab("/")
    expect tab.texts(css(".barred .phrase")) == ["Çok sıkı savunma"]
    expect tab.texts(css(".barred small")) == ["in 2 answers"]
    tab.click("Habits")
    expect tab.texts(css("tbody .phrase")) == ["Çok sıkı savunma"]
    coach_tab = coach.open_tab("/trainees")
    expect coach_tab.texts(css("tbody .phrase")) == ["Çok sıkı savunma"]

    tab.click("Ask to exempt Çok sıkı savunma")
    tab.type("What does it mean?", "A very tight defence")
    tab.click("Ask my coach")
    coach_tab.click("Terms")
    expect coach_tab.texts(css(".requests .phrase")) == ["Çok sıkı savunma"]
    exempt_by(coach_tab, "Exempt Çok sıkı savunma for deniz")
    for person in [copy coach, copy deniz, joined("ben")] {
      expect person.open_tab("/terms").texts(css(".terms .phrase")) == ["Çok sıkı savunma"]
    }
  })
}

test "a warning and a refusal quote the trainee's own wording, and not a classmate's"
    with test_tabs {
  play(() => {
    (_, asha, ben) = (coach_with_exercises(3), joined("asha"), joined("ben"))
    answer(asha, 1, "After 6.2 overs they lead")
    answer(asha, 2, "Ten for one, AFTER 62 OVERS!")
    expect list_of(asha) == [("After 6.2 overs", 2)]
    expect asha.send(sending(opened(asha, 3), "after 62 overs")) fails e
      and e.message == "Barred from this answer: “After 6.2 overs”. Find another phrase."
    tab = asha.open_tab("/exercises/3")
    tab.type(script, "after 62 overs")
    expect tab.is_visible("Find another phrase for “After 6.2 overs”.")

    say_twice(ben, "after 6.2 OVERS")
    expect list_of(ben) == [("after 6.2 OVERS", 2)]
  })
}

test "a wording is from its first place in the answer that was sent first" with test_tabs {
  play(() => {
    (_, ravi) = (coach_with_exercises(3), joined("ravi"))
    answer(ravi, 2, "(What...\na shot!) What a shot.")
    answer(ravi, 1, "what a shot")
    expect list_of(ravi) == [("What... a shot", 2)]
    answer(ravi, 3, "Lovely drive through cover")
    expect ravi.open_tab("/exercises/3").texts(css("s")) == ["What... a shot"]
  })
}

test "a habit is worded from the whole run's first place, in any script" {
  play(() => {
    _ = coach_with_exercises(2)
    meera =
      trainee_who_sent("meera", ["गेंद सीमा रेखा के पार, चार रन!", "और गेंद सीमा रेखा के पार। शानदार"])
    expect list_of(meera) == [("गेंद सीमा रेखा के पार", 2)]
    tom = trainee_who_sent("tom", [
      "What a shot! Oh, what a shot that is",
      "Oh what a shot that is",
    ])
    expect list_of(tom) == [("Oh, what a shot that is", 2)]
  })
}

test "Sinhala and Malayalam keep their joiners, even one that ends the phrase" with test_tabs {
  play(() => {
    (_, trainee) = (coach_with_exercises(2), joined("nimal"))
    (wording, mark) = each(("ක්\u{200d}රිකට් ක්\u{200d}රීඩා කරයි", ""), ("ഔട്ട് ആയി അവന്\u{200d}", "!"))
    say_twice(trainee, "{wording}{mark}")
    expect trainee.open_tab("/").texts(css(".barred .phrase")) == [wording]
  })
}

test "a term has its coach's wording, and the trainee's comes back once it's withdrawn"
    with test_tabs {
  play(() => {
    (coach, asha) = (coach_with_exercises(2), joined("asha"))
    coach_tab = coach.open_tab("/terms")
    for wording in ["  Leg  Before Wicket!", "leg before wicket"] {
      coach_tab.type("Two words or more", wording)
      coach_tab.click("Exempt")
    }

    expect coach_tab.is_visible("“Leg Before Wicket” is already exempt.")
    expect asha.send(Server.terms.list()).map(term => term.wording) == ["Leg Before Wicket"]
    say_twice(asha, "LEG BEFORE WICKET")
    expect list_of(asha).is_empty()
    coach_tab.click("Stop exempting Leg Before Wicket")
    expect list_of(asha) == [("LEG BEFORE WICKET", 2)]
  })
}

test "the wording that a page sends back has no say in whether an answer is refused" {
  play(() => {
    _ = coach_with_exercises(3)
    asha = trainee_with_habit("asha")
    var sheet = opened(asha, 3)
    sheet.barred[0].wording = "in the air"
    expect asha.send(sending(sheet, "what a shot")) fails e and e.message.contains("“What a shot”")
    asha.send(sending(sheet, "in the air"))
  })
}

test "the coach's table is searched by the worst habit as it's shown, and sorted without capitals"
    with test_tabs {
  play(() => {
    coach = coach_with_exercises(2)
    for (name, text) in [("asha", "What a shot"), ("ben", "after 6.2 overs")] {
      say_twice(joined(name), text)
    }

    coach_tab = coach.open_tab("/trainees")
    coach_tab.click("Worst habit")
    expect coach_tab.texts(css("tbody a")) == ["ben", "asha"]
    coach_tab.type("Search", "6.2")
    wait(1s)
    expect coach_tab.texts(css("tbody a")) == ["ben"]
  })
}

test "a saved phrase that no answer has any longer is shown as it was saved" {
  stale = "wh\u{fff9}at a shot"
  expect first_in(["Wh\u{fff9}at a shot"], [stale])[stale] == stale
}

test "a long run is worded from the first place where all of it is said" {
  answers: List<Text> = [
    "What a shot, that",
    "What a shot! Oh, what a shot THAT is. Oh what a shot that is",
  ]
  typed = first_in(answers, ["oh what a shot that is", "what a shot"])
  expect typed.values() == ["Oh, what a shot THAT is", "What a shot"]
}

// ## Drawn phrases, on every screen

// Each row is one word, as two people might type it. Neither is the form that it's compared in.
const spellings: [(Str, Str)] = [
  ("sıkı", "SIKI"),
  ("İyi", "ıyı"),
  ("6.2", "6,2"),
  ("mid-wicket", "MidWicket"),
  ("Straße", "STRASSE"),
  ("que\u{301}", "QUÉ"),
  ("ක්\u{200d}රිකට්", "ක්\u{200c}රිකට්"),
  ("അവന്\u{200d}", "അവ\u{ad}ന്"),
  ("می\u{200c}زند", "می-زند"),
]

// What's typed between two words, and how that's shown.
const gaps: [(Str, Str)] = [
  (" ", " "),
  (" \t\u{a0}", " "),
  ("...\n\n", "... "),
  (",  — (", ", — ("),
  (" 🔥 ", " 🔥 "),
]

const edges: [Str] = ["", "  ", "!)", "“", "\n— ", "❤️", "👨\u{200d}👩\u{200d}👧"]

// One way to type a phrase, and how that should be shown.
data Typing { typed: Text, shown: Text }

fn typing(edit chance: random.Rng, words: [Text]) -> Typing {
  (first, second) = (gaps[chance.below(gaps.size)], gaps[chance.below(gaps.size)])
  (lead, tail) = (edges[chance.below(edges.size)], edges[chance.below(edges.size)])
  Typing {
    typed: "{lead}{words[0]}{first.0}{words[1]}{second.0}{words[2]}{tail}",
    shown: "{words[0]}{first.1}{words[1]}{second.1}{words[2]}",
  }
}

// Each draw takes seconds to play, and this many use every spelling, gap and edge several times.
type Seed = u32 where it < 32

// Two ways to type the same phrase.
fn two_typings(seed: Seed) -> (Typing, Typing) {
  var chance = random.new(seed)
  rows = List.filled_by(3, _ => chance.below(spellings.size))
  one = typing(edit chance, rows.map(row => "{spellings[row].0}"))
  (one, typing(edit chance, rows.map(row => "{spellings[row].1}")))
}

// Whether the tab has just this wording at `place`, and the compared form nowhere.
fn reads(tab: BrowserTab, place: Str, wording: Str) -> Bool {
  compared = copy phrases.sayings(wording)[0].phrase
  tab.texts(css(place)) == [wording]
    and not tab.screen().contains(compared)
    and tab.count(css("[aria-label*='{compared}']")) == 0
}

test "every screen has a trainee's own first wording, however anyone types it later" (seed: Seed)
    with test_tabs {
  set_time_limit(5m)
  play(() => {
    (coach, asha, ben) = (coach_with_exercises(3), joined("asha"), joined("ben"))
    (ashas, bens) = two_typings(seed)
    for (trainee, own, later) in [
      (copy asha, copy ashas, copy bens),
      (copy ben, copy bens, copy ashas),
    ] {
      answer(trainee, 2, own.typed)
      answer(trainee, 1, later.typed)
      tab = trainee.open_tab("/")
      expect reads(tab, ".barred .phrase", own.shown)

      tab.click("Habits")
      expect reads(tab, "tbody .phrase", own.shown)
      tab.click("Ask to exempt {own.shown}")
      expect reads(tab, "dialog bdi", own.shown)
      tab.type("What does it mean?", "A term")
      tab.click("Ask my coach")

      sheet = opened(trainee, 3)
      expect trainee.send(sending(sheet, later.typed)) fails e
        and e.message
          == "Barred from this answer: {direction.quoted(own.shown)}. Find another phrase."
      tab.visit("/exercises/3")
      tab.type(script, later.typed)
      expect reads(tab, ".barred .phrase", own.shown)
      expect tab.is_visible("Find another phrase for “{own.shown}”.")
      tab.type(script, "Four!")
      tab.click("Go on air")
      expect reads(tab, "s", own.shown)

      report = coach.open_tab("/trainees/{id_of(coach, trainee.name)}")
      expect reads(report, "tbody .phrase", own.shown)
      report.click("Answers")
      expect reads(report, "s", own.shown)
    }

    coach_tab = coach.open_tab("/")
    for (address, place) in [
      ("/", ".requests .phrase"),
      ("/terms", ".requests .phrase"),
      ("/trainees", "tbody .phrase"),
      ("/exercises/3", "s"),
    ] {
      coach_tab.visit(address)
      expect coach_tab.texts(css(place)) == [ashas.shown, bens.shown]
    }
  })
}

test "a term is listed as its coach typed or saw it, and frees everyone's wording" (seed: Seed)
    with test_tabs {
  set_time_limit(5m)
  play(() => {
    (coach, asha, ben) = (coach_with_exercises(3), joined("asha"), joined("ben"))
    (ashas, bens) = two_typings(seed)
    say_twice(asha, ashas.typed)
    say_twice(ben, bens.typed)
    phrase = copy opened(ben, 3).barred[0].run
    for trainee in [copy ben, copy asha] { trainee.send(Server.requests.ask(phrase, "A term")) }
    match each(WayToExempt.all) {
      :by_typing => coach.send(Server.terms.exempt(ashas.typed, "", waiting_ids(coach)))
      :from_request => exempt_by(coach.open_tab("/"), "Exempt {ashas.shown} for asha")
      :from_report =>
        exempt_by(coach.open_tab("/trainees/{id_of(coach, "asha")}"), "Exempt {ashas.shown}")
    }

    expect coach.send(Server.requests.waiting()).is_empty()
    expect coach.send(Server.terms.exempt(bens.typed, "")) fails e
      and e.message == "{direction.quoted(ashas.shown)} is already exempt."
    tab = ben.open_tab("/terms")
    expect reads(tab, ".terms .phrase", ashas.shown)
    tab.visit("/exercises/3")
    expect tab.is_visible("Your coach has exempted “{bens.shown}” since you opened this answer.")
    tab.click("Take a fresh list")
    expect tab.count(css(".barred li")) == 0

    coach_tab = coach.open_tab("/terms")
    coach_tab.click("Stop exempting {ashas.shown}")
    expect coach_tab.is_visible("No terms are exempt yet.")
  })
}
