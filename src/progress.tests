import random
import test_tabs { BrowserTab, css }
import server/scenarios { TestClient }
import ./helpers {
  answer, asha_after_five, coach_with_exercises, exempt_by, id_of, joined, opened, trainee_who_sent,
  trainee_with_habit,
}
import ./main { play }

with scenarios

fn marks(tab: BrowserTab, row: Int, use: Str) -> List<Text> {
  tab.texts(css("tbody tr:nth-of-type({row}) .use.{use}"))
}

test "a trainee and their coach see the same figures, chart and scorebook" with test_tabs {
  play(() => {
    coach = coach_with_exercises(5)
    asha = asha_after_five()
    for tab in [asha.open_tab("/habits"), coach.open_tab("/trainees/{id_of(coach, "asha")}")] {
      expect tab.texts(css(".chart a")) == ["1", "3", "2", "4", "5"]
      expect tab.texts(css(".chart .percent")) == ["0%", "100%", "33%", "0%"]
      expect tab.attribute(css(".chart li:nth-child(3) .column"), "style") is some(style)
        and style.contains("46px")
      expect tab.texts(css("dd")) == ["5", "2", "13%"] and tab.is_visible("Down from 100%")

      expect tab.texts(css("tbody .phrase")) == ["in the air", "What a shot"]
      expect tab.texts(css("tbody .badge")) == ["Barred", "Barred"]
      expect tab.texts(css("tbody td:nth-child(2)")) == ["2", "2"]
      expect marks(tab, 1, "said") == ["1", "2"] and marks(tab, 1, "barred") == ["4", "5"]
      expect marks(tab, 1, "unsaid") == ["3"]
      expect marks(tab, 2, "said") == ["1", "3"] and marks(tab, 2, "barred") == ["2", "4", "5"]

      tab.click("Answers")
      expect tab.texts(css(".answer a"))
        == ["5. Ball 5", "4. Ball 4", "2. Ball 2", "3. Ball 3", "1. Ball 1"]
    }
  })
}

test "a coach exempts a habit from the scorebook, which keeps its history" with test_tabs {
  play(() => {
    (coach, _) = (coach_with_exercises(5), asha_after_five())
    tab = coach.open_tab("/trainees/{id_of(coach, "asha")}")
    exempt_by(tab, "Exempt in the air")
    expect tab.texts(css("tbody .badge")) == ["Exempt", "Barred"]
    expect tab.texts(css("dd")) == ["5", "2", "0%"] and marks(tab, 1, "barred") == ["4", "5"]
  })
}

test "a phrase that's exempted while an answer is open is shown as exempt after it" with test_tabs {
  play(() => {
    coach = coach_with_exercises(3)
    asha = trainee_with_habit("asha")
    _ = opened(asha, 3)
    tab = coach.open_tab("/trainees/{id_of(coach, "asha")}")
    exempt_by(tab, "Exempt What a shot")
    expect tab.texts(css("tbody .badge")) == ["Exempt after this answer"]
    expect not tab.is_visible("Exempt What a shot") and tab.texts(css("dd")) == ["2", "1", "0%"]
  })
}

test "a habit that's outside the worst five is shown as allowed" with test_tabs {
  play(() => {
    (_, ben) = (coach_with_exercises(2), joined("ben"))
    tab = ben.open_tab("/habits")
    expect tab.has_text(css(".empty"), "no answers yet")
    six: List<Text> = ["a a a", "b b b", "c c c", "d d d", "e e e", "f f f"]
    for exercise in 1..=2 { answer(ben, exercise, six.join(" {exercise} ")) }
    tab.reload()
    expect tab.texts(css("tbody .badge"))
      == ["Barred", "Barred", "Barred", "Barred", "Barred", "Allowed"]
  })
}

test "another trainee can't tell a classmate's report from one that doesn't exist" {
  play(() => {
    coach = coach_with_exercises(5)
    (_, ben) = (asha_after_five(), joined("ben"))
    expect ben.send(Server.progress.of_trainee(each(id_of(coach, "asha"), "nobody"))) fails e
      and e.kind is :not_found
    expect coach.send(Server.progress.of_trainee("nobody")) fails e and e.kind is :not_found
  })
}

test "one repeat in ten phrases fills half of the chart, and not all of it" with test_tabs {
  play(() => {
    (_, ben) = (coach_with_exercises(2), joined("ben"))
    answer(ben, 1, "a b c")
    answer(ben, 2, "a b c d e f g h i j k l")
    style = ben.open_tab("/habits").attribute(css(".chart li:nth-child(2) .column"), "style")
    expect style is some(text) and text.contains("70px")
  })
}

// ## Answers with no phrases

const unchecked = "No phrases to check"

test "three answers with no phrases aren't scored as an improvement" with test_tabs {
  play(() => {
    (coach, mira) = (coach_with_exercises(8), joined("mira"))
    for i, text in [
      "He drives it hard",
      "He drives it well",
      "Big swing and miss",
      "Edged and taken low",
      "Four!",
      "Six!",
      "Out!",
    ] {
      answer(mira, i + 1, text)
    }

    tabs = [mira.open_tab("/habits"), coach.open_tab("/trainees")]
    expect tabs[0].texts(css(".chart li")) == ["0% 1", "50% 2", "0% 3", "0% 4", "5", "6", "7"]
    for tab in tabs {
      expect tab.is_visible(unchecked) and not tab.screen().contains("Down from")
    }

    answer(mira, 8, "Big swing and a top edge")
    for tab in tabs {
      tab.reload()
      expect tab.texts(css("dd, tbody b")).last() == "25%" and tab.is_visible("Up from 0%")
      expect not tab.is_visible(unchecked)
    }
  })
}

test "a figure with none before it says whether it's too early, or there were no phrases"
    with test_tabs {
  play(() => {
    (between, verdict) = each<(List<Text>, Str)>(
      ([], "Too early to compare"),
      (["Four!", "Six!", "Out!"], "Nothing to compare with"),
    )
    coach = coach_with_exercises(5)
    mira = trainee_who_sent("mira", ["He drives it hard"] + between + ["He drives it well"])
    for tab in [mira.open_tab("/habits"), coach.open_tab("/trainees")] {
      expect tab.texts(css("dd, tbody b")).last() == "50%" and tab.is_visible(verdict)
    }
  })
}

test "a trainee who writes without spaces has no percentage, until they send a phrase"
    with test_tabs {
  play(() => {
    (coach, wei) = (coach_with_exercises(8), joined("wei"))
    for exercise in 1..=7 { answer(wei, exercise, "好球！这一球打得真漂亮。") }
    (report, squad) = (wei.open_tab("/habits"), coach.open_tab("/trainees"))
    report.click("Answers")
    expect report.texts(css(".scoring .badge")) == List.filled(7, "{unchecked}")
    for tab in [report, squad, wei.open_tab("/exercises/7"), coach.open_tab("/exercises/7")] {
      expect tab.is_visible(unchecked) and not tab.screen().contains("%")
    }

    answer(wei, 8, "What a fine shot")
    for tab in [report, squad] {
      tab.reload()
      expect tab.texts(css("dd, tbody b")).last() == "0%" and changes(tab).is_empty()
    }
  })
}

// What the tab says of the way that a trainee is going.
fn changes(tab: BrowserTab) -> List<Text> {
  tab.texts(css("main span")).filter(it => it.contains(" from ") or it == "No change")
}

// Each of these answers has one phrase, whose `repeats` is 0 or 1, or else has none.
fn share_of(repeats: [Int?]) -> Int? {
  checked = repeats.filter_map(it => it)
  if checked.is_empty() { return none }
  (100.0 * F64(checked.sum()) / F64(checked.size)).round().to_int()
}

// What a screen should have for "lately", and for the change since before.
fn expected_trend(repeats: [Int?]) -> (List<Text>, List<Text>) {
  if repeats.size < 2 { return ([], []) }
  latest_first = repeats[1..].reversed()
  groups = latest_first.chunks(3).map(group => share_of(group))
  lately = groups[0] else return (["{unchecked}"], [])
  [_, some(before), ..] = groups else return (["{lately}%"], [])
  direction = if lately < before { "Down" } else { "Up" }
  (["{lately}%"], [if lately == before { "No change" } else { "{direction} from {before}%" }])
}

// Sends up to nine answers, and returns each one's repeats, or none if it has no phrase.
fn send_drawn_answers(trainee: TestClient, seed: u32) -> List<Int?> {
  var chance = random.new(seed), repeats = List<Int?>(), said_once = List<Text>()
  for exercise in 1..=1 + chance.below(9) {
    if chance.below(5) < 3 {
      answer(trainee, exercise, ["Four!", "Bowled — him", "好球！", "🔥 🔥 🔥"][chance.below(4)])
      repeats.push(none)
    } else if chance.below(2) == 0 and said_once.pop() is some(text) {
      answer(trainee, exercise, text)
      repeats.push(1)
    } else {
      said_once.push("ball number {exercise}")
      answer(trainee, exercise, "ball number {exercise}")
      repeats.push(0)
    }
  }

  repeats
}

test "on every screen, just the answers that have phrases have figures" (seed: u32) with test_tabs {
  set_time_limit(5m)
  play(() => {
    (coach, asha) = (coach_with_exercises(9), joined("asha"))
    repeats = send_drawn_answers(asha, seed)
    (report, squad) = (asha.open_tab("/habits"), coach.open_tab("/trainees"))
    (lately, change) = expected_trend(repeats)
    expect report.texts(css("dd"))[2..] == lately and changes(report) == change
    expect squad.texts(css("tbody td:nth-child(3) > *")) == lately and changes(squad) == change
    if repeats.size > 1 {
      expect graphed(squad, repeats.size) == repeats.map(it => it is not none)
    }

    report.click("Answers")
    badges = report.texts(css(".scoring .badge")).reversed()
    for i, repeated in repeats {
      (exercise, column) = (i + 1, css(".chart li:nth-child({i + 1})"))
      if repeated is some(count) {
        expect report.texts(column) == ["{100 * count}% {exercise}"]
        expect badges[i] == if count == 0 { "No repeats" } else { "1 of 1 phrase repeated" }
      } else {
        expect report.texts(column) == ["{exercise}"] and badges[i] == unchecked
        expect report.attribute(column, "data-tip") == "Exercise {exercise}: {unchecked}"
      }
    }
  })
}

// Whether each answer has a point on the coach's small graph.
fn graphed(squad: BrowserTab, answers: Int) -> List<Bool> {
  points = " {squad.attribute(css("polyline"), "points") else ""}"
  List.filled_by(answers, i => points.contains(" {i * 96 / (answers - 1)},"))
}
