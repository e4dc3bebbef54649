import calls { Seen }
import test_tabs { css }
import server/backend
import server/private_rows { Private }
import server/saved_state
import server/scenarios
import ../share/phrases { plain_words }
import ./answering
import ./helpers {
  answer, brief_called, coach_with_exercises, habit_rows, list_of, opened, scoring_of, script,
  sending, trainee_who_sent,
}
import ./main { play }
import ./model { SampleWord, written }
import ./reading
import ./rows { Answer, Bar, Exercise, Opening }
import ./state { State }

fn barred_after(texts: [Text], terms: [Text] = []) -> List<(Run, Int)> {
  answers = texts.map(text => plain_words(text))
  worst(answers, exemption.phrases_for(answers, terms.map(term => plain_words(term))))
    .map(habit => (habit.run, habit.count()))
}

test "nothing is barred until it's in two answers" {
  expect barred_after([]).is_empty()
  expect barred_after(["What a shot! What a shot! What a shot!"]).is_empty()
  expect barred_after(["What a shot! What a shot!", "Oh, WHAT a shot."]) == [("what a shot", 2)]
}

test "a phrase doesn't run from one answer into the next" {
  expect barred_after(["what a", "shot", "what a", "shot"]).is_empty()
}

test "a higher count comes first, and then the more recent" {
  answers: List<Text> = ["a a a", "a a a", "a a a", "b b b", "c c c", "b b b", "c c c"]
  expect barred_after(answers) == [("a a a", 3), ("c c c", 2), ("b b b", 2)]
}

test "five are barred, the longest first, and an exempt habit gives its place to the sixth" {
  six: List<Text> = ["a a a", "b b b", "c c c", "d d d", "e e e", "f g h i"]
  answers = [six.join(" one "), six.join(" two ")]
  expect barred_after(answers).map(it => it.0) == ["f g h i", "a a a", "b b b", "c c c", "d d d"]
  expect barred_after(answers, ["b b b"]).map(it => it.0)
    == ["f g h i", "a a a", "c c c", "d d d", "e e e"]
}

test "the barred list matches a slow model" (
  said: List<List<SampleWord>>,
  drawn: List<[SampleWord; 4]>,
) {
  (answers, terms) = (said.map(answer => written(answer)), model.terms_from(drawn))
  barred = barred_after(answers, terms)
  expect barred == model.list(answers, terms)

  // These don't rest on the model's idea of a habit.
  for (run, count) in barred {
    expect answers.count(answer => model.has(answer, run)) == count
    for term in terms {
      expect not model.has(run, term) and not model.runs_in(term, 3).any(it => model.has(run, it))
    }
  }
}

// ## From a trainee's answers to what's on each screen

const tracer = "has gone like a tracer bullet to the fence"

const tracer_answers: List<Text> = [
  "That has gone like a tracer bullet to the fence. What a shot.",
  "Oh what a shot, and it has gone like a tracer bullet to the fence",
]

test "a favorite line is one habit, and any three words from it are barred"
    with scenarios, test_tabs {
  play(() => {
    (coach, asha) = (coach_with_exercises(3), trainee_who_sent("asha", tracer_answers))
    expect list_of(asha) == [("{tracer}", 2), ("What a shot", 2)]
    tab = asha.open_tab("/habits")
    expect habit_rows(tab) == [tracer, "2", "Barred", "What a shot", "2", "Barred"]
    expect tab.texts(css("dd"))[1] == "2" and scoring_of(asha, 2) == ["8 of 13 phrases repeated"]
    expect coach.open_tab("/trainees").texts(css("tbody .phrase")) == [tracer]

    expect asha.send(sending(opened(asha, 3), "Like a tracer, that one")) fails e
      and e.message == "Barred from this answer: “{tracer}”. Find another phrase."
    tab.visit("/exercises/3")
    expect tab.is_visible("Any three words in a row from this list are barred.")
    tab.type(script, "Like a tracer, that one")
    expect tab.texts(css(".underlay mark")) == ["Like a tracer"] and tab.is_disabled("Go on air")
    expect tab.is_visible("Find another phrase for “{tracer}”.")
    expect tab.texts(css(".barred .used .phrase")) == [tracer]
    tab.type(script, "Like a bullet, that one")
    tab.click("Go on air")
    expect tab.texts(css("s")) == [tracer, "What a shot"]
  })
}

test "of six habits the five worst are listed, and the sixth can overtake them" with scenarios {
  play(() => {
    _ = coach_with_exercises(3)
    ben = trainee_who_sent("ben", [
      "Make no mistake, one. Up in the air, two. What a shot, three. Off he goes, four. Game on here, five. Right off the middle of the bat",
      "Right off the middle of the bat, six. Game on here, seven. Off he goes, eight. What a shot, nine. Up in the air, ten. Make no mistake",
    ])
    worst: List<(Text, Int)> = [
      ("Right off the middle of the bat", 2),
      ("Up in the air", 2),
      ("Game on here", 2),
      ("Make no mistake", 2),
      ("Off he goes", 2),
    ]
    expect list_of(ben) == worst
    answer(ben, 3, "What a shot that is")
    expect list_of(ben)[0] == ("What a shot", 3) and list_of(ben)[1..] == worst[..4]
  })
}

// No mutation can make such a list any longer, so this calls the exports on rows that it saves.
test "a list of single phrases, from before there were habits, stays as it was saved" {
  (lena, now) = (backend.fake_user("lena"), Moment.epoch())
  scraps: List<Text> = [
    "a tracer bullet", "bullet to the", "gone like a", "has gone like", "like a tracer",
  ]
  var db = State {}, tx = saved_state.fake_tx("lena", now)
  for i, text in tracer_answers {
    db.answers.put(("lena", i + 1), Private("lena", Answer {
      text,
      barred: [],
      turn: i + 1,
      sent_at: now,
    }))
  }

  for number in 1..=3 {
    db.exercises.put(number, Exercise { brief: brief_called("A ball") })
  }

  barred = scraps.map(run => Bar { run, count: 2 })
  db.openings.put("lena", Private("lena", Opening { exercise: 3, barred }))

  sheet = answering.my_sheet(lena, db) else panic("she has one open")
  expect sheet.barred.map(bar => bar.wording) == scraps
  expect answering.send(
    lena,
    edit db,
    edit tx,
    Seen.of(sheet),
    "Like a tracer",
  ) fails calls.CallError(e)
    and e.message == "Barred from this answer: “like a tracer”. Find another phrase."
  answering.send(lena, edit db, edit tx, Seen.of(sheet), "What a shot, to the fence")
  expect reading.answers_to(lena, db, 3)[0].barred.map(bar => bar.wording) == scraps
  expect answering.my_next_barred(lena, db).map(bar => (bar.wording, bar.count))
    == [("to the fence", 3), ("What a shot", 3), ("{tracer}", 2)]
}
