// Worked examples of habits and terms, from a trainee's answers to what's on each screen.
import calls { Seen }
import test_tabs { BrowserTab, css }
import server/backend
import server/private_rows { Private }
import server/saved_state
import server/scenarios { TestClient }
import ./answering
import ./helpers {
  answer, coach_with_exercises, exempt_by, id_of, list_of, opened, script, sending,
  trainee_who_sent,
}
import ./main { play }
import ./reading
import ./rows { Answer, Bar, Opening }
import ./state { State }
import ./terms

with scenarios

// Each row's habit, its count, and where it stands for the next answer.
fn rows_on(tab: BrowserTab) -> List<Text> {
  tab.texts(css("tbody .phrase, tbody td:nth-child(2), tbody .badge"))
}

fn scoring_of(trainee: TestClient, exercise: Int) -> List<Text> {
  trainee.open_tab("/exercises/{exercise}").texts(css(".scoring .badge, .scoring s"))
}

const tracer = "has gone like a tracer bullet to the fence"

const tracer_answers: List<Text> = [
  "That has gone like a tracer bullet to the fence. What a shot.",
  "Oh what a shot, and it has gone like a tracer bullet to the fence",
]

test "a favorite line is one habit, and any three words from it are barred" with test_tabs {
  play(() => {
    (coach, asha) = (coach_with_exercises(3), trainee_who_sent("asha", tracer_answers))
    expect list_of(asha) == [("{tracer}", 2), ("What a shot", 2)]
    tab = asha.open_tab("/habits")
    expect rows_on(tab) == [tracer, "2", "Barred", "What a shot", "2", "Barred"]
    expect tab.texts(css("dd"))[1] == "2" and scoring_of(asha, 2) == ["8 of 13 phrases repeated"]
    expect coach.open_tab("/trainees").texts(css("tbody .phrase")) == [tracer]

    expect asha.send(sending(opened(asha, 3), "Like a tracer, that one")) fails e
      and e.message == "Barred from this answer: “{tracer}”. Find another phrase."
    tab.visit("/exercises/3")
    expect tab.is_visible("Any three words in a row from this list are barred.")
    tab.type(script, "Like a tracer, that one")
    expect tab.texts(css(".underlay mark")) == ["Like a tracer"] and tab.is_disabled("Go on air")
    expect tab.is_visible("Find another phrase for “{tracer}”.")
    expect tab.texts(css(".barred .used .phrase")) == [tracer]
    tab.type(script, "Like a bullet, that one")
    tab.click("Go on air")
    expect tab.texts(css("s")) == [tracer, "What a shot"]
  })
}

test "of six habits the five worst are listed, and the sixth can overtake them" {
  play(() => {
    _ = coach_with_exercises(3)
    ben = trainee_who_sent("ben", [
      "Make no mistake, one. Up in the air, two. What a shot, three. Off he goes, four. Game on here, five. Right off the middle of the bat",
      "Right off the middle of the bat, six. Game on here, seven. Off he goes, eight. What a shot, nine. Up in the air, ten. Make no mistake",
    ])
    worst: List<(Text, Int)> = [
      ("Right off the middle of the bat", 2),
      ("Up in the air", 2),
      ("Game on here", 2),
      ("Make no mistake", 2),
      ("Off he goes", 2),
    ]
    expect list_of(ben) == worst
    answer(ben, 3, "What a shot that is")
    expect list_of(ben)[0] == ("What a shot", 3) and list_of(ben)[1..] == worst[..4]
  })
}

test "a habit stops at a term, and overlaps it once it's no longer exempt" with test_tabs {
  play(() => {
    coach = coach_with_exercises(4)
    coach.send(Server.terms.exempt("to the fence", ""))
    ravi = trainee_who_sent("ravi", [
      "It races like a rocket to the fence",
      "Cut hard, races like a rocket to the fence",
      "Edged to the fence",
    ])
    expect list_of(ravi) == [("races like a rocket", 2)]

    coach.send(Server.terms.withdraw("to the fence"))
    expect list_of(ravi) == [("to the fence", 3), ("races like a rocket to the fence", 2)]
    tab = ravi.open_tab("/habits")
    expect tab.texts(css("tbody tr:nth-of-type(2) .use.said")) == ["1", "2"]
    expect tab.texts(css("tbody tr:nth-of-type(2) .use.barred")) == ["3"]

    both = "“to the fence”, “races like a rocket to the fence”"
    expect ravi.send(sending(opened(ravi, 4), "Down to the fence")) fails e
      and e.message == "Barred from this answer: {both}. Find another phrase."
    tab.visit("/exercises/4")
    tab.type(script, "Down to the fence")
    expect tab.is_visible("Find another phrase for {both}.")
  })
}

test "the words around a term are exempt until they're said without it" with test_tabs {
  play(() => {
    coach_with_exercises(4).send(Server.terms.exempt("leg before wicket", ""))
    mira = trainee_who_sent("mira", [
      "He's out leg before wicket and walks.",
      "Given out leg before wicket and rightly so.",
    ])
    expect list_of(mira).is_empty() and scoring_of(mira, 2) == ["No repeats"]
    tab = mira.open_tab("/habits")
    expect rows_on(tab) == ["out leg before wicket and", "2", "Exempt"]
    expect tab.texts(css("dd"))[1] == "1"

    answer(mira, 3, "Surely out leg before, says the bowler")
    expect list_of(mira) == [("out leg before", 3)]
    expect scoring_of(mira, 2) == ["1 of 6 phrases repeated"]
    answer(mira, 4, "Leg before wicket!")
  })
}

test "a term of two words is left out of a habit, until it is withdrawn" with test_tabs {
  play(() => {
    coach = coach_with_exercises(2)
    for term in ["over the wicket", "square leg", "deep square leg"] {
      coach.send(Server.terms.exempt(term, ""))
    }

    nimal = trainee_who_sent("nimal", [
      "Over the wicket, and hit over the rope at square leg",
      "Over the wicket again, lifted over the rope at square leg",
    ])
    expect list_of(nimal) == [("over the rope at", 2)]
    expect scoring_of(nimal, 2) == ["2 of 9 phrases repeated"]
    coach.send(Server.terms.withdraw("square leg"))
    expect list_of(nimal) == [("over the rope at square leg", 2)]
  })
}

test "a habit is worded from the whole run's first place, in any script" {
  play(() => {
    _ = coach_with_exercises(2)
    meera =
      trainee_who_sent("meera", ["गेंद सीमा रेखा के पार, चार रन!", "और गेंद सीमा रेखा के पार। शानदार"])
    expect list_of(meera) == [("गेंद सीमा रेखा के पार", 2)]
    tom = trainee_who_sent("tom", [
      "What a shot! Oh, what a shot that is",
      "Oh what a shot that is",
    ])
    expect list_of(tom) == [("Oh, what a shot that is", 2)]
  })
}

// The simulated browser has no layout, so this runs in Chromium.
test "a whole answer can be one habit, which wraps on a phone and can be exempted" with test_tabs {
  set_time_limit(120s)
  play(() => {
    text = List.filled_by(200, i => "w{i.zero_pad(3)}").join(" ") + "s"
    (coach, wei) = (coach_with_exercises(4), trainee_who_sent("wei", [text, text]))
    expect text.size == 1_000 and list_of(wei) == [(text, 2)]
    answer(wei, 3, "Four!")
    _ = opened(wei, 4)
    (tab, coach_tab) = (wei.open_tab("/exercises/4"), coach.open_tab("/trainees"))
    tab.resize(390, 800)
    coach_tab.resize(390, 800)
    tab.type(script, "w100 w101 w102")
    expect fits(tab, ".barred .phrase")
      and fits(tab, ".verdict strong")
      and fits(coach_tab, "tbody .phrase")
    tab.visit("/exercises/3")
    expect fits(tab, "s")
    tab.visit("/habits")
    expect fits(tab, "tbody .phrase")

    coach_tab.visit("/trainees/{id_of(coach, "wei")}")
    exempt_by(coach_tab, "Exempt {text}")
    coach_tab.visit("/terms")
    expect coach_tab.texts(css(".terms .phrase")) == [text] and fits(coach_tab, ".terms .phrase")
    wei.send(Server.answering.put_back(4))
    expect list_of(wei).is_empty()
  })
}

pub fn fits(tab: BrowserTab, place: Literal) -> Bool {
  tab.bounding_box(css(place)).width < 390.0 and not tab.overflows_horizontally(css("html"))
}

// No mutation can make such a list any longer, so this calls the exports on rows that it saves.
test "a list of single phrases, from before there were habits, stays as it was saved" {
  (lena, now) = (backend.fake_user("lena"), Moment.epoch())
  scraps: List<Text> = [
    "a tracer bullet", "bullet to the", "gone like a", "has gone like", "like a tracer",
  ]
  var db = State {}, tx = saved_state.fake_tx("lena", now)
  for i, text in tracer_answers {
    db.answers.put(("lena", i + 1), Private("lena", Answer {
      text,
      barred: [],
      turn: i + 1,
      sent_at: now,
    }))
  }

  for _ in 1..=3 { state.post_exercise(edit db) }
  barred = scraps.map(run => Bar { run, count: 2 })
  db.openings.put("lena", Private("lena", Opening { exercise: 3, barred }))

  sheet = answering.my_sheet(lena, db) else panic("she has one open")
  expect sheet.barred.map(bar => bar.wording) == scraps
  expect answering.send(
    lena,
    edit db,
    edit tx,
    Seen.of(sheet),
    "Like a tracer",
  ) fails calls.CallError(e)
    and e.message == "Barred from this answer: “like a tracer”. Find another phrase."
  answering.send(lena, edit db, edit tx, Seen.of(sheet), "What a shot, to the fence")
  expect reading.answers_to(lena, db, 3)[0].barred.map(bar => bar.wording) == scraps
  expect answering.my_next_barred(lena, db).map(bar => (bar.wording, bar.count))
    == [("to the fence", 3), ("What a shot", 3), ("{tracer}", 2)]
}
