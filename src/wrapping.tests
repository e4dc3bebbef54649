// That the longest habits and terms stay within the screen. The simulated browser has no layout, so
// these run in Chromium.
import test_tabs { BrowserTab, css }
import server/scenarios
import ../share/limits { max_answer_characters }
import ./answering
import ./helpers {
  answer, coach_with_exercises, coach_with_term, exempt_by, id_of, joined, list_of, opened,
  say_twice, script, trainee_who_sent,
}
import ./main { play }
import ./terms

with scenarios

fn fits(tab: BrowserTab, place: Literal) -> Bool {
  tab.bounding_box(css(place)).width < 390.0 and not tab.overflows_horizontally(css("html"))
}

test "a whole answer can be one habit, which wraps on a phone and can be exempted" with test_tabs {
  set_time_limit(120s)
  play(() => {
    text = List.filled_by(200, i => "w{i.zero_pad(3)}").join(" ") + "s"
    (coach, wei) = (coach_with_exercises(4), trainee_who_sent("wei", [text, text]))
    expect text.size == 1_000 and list_of(wei) == [(text, 2)]
    answer(wei, 3, "Four!")
    _ = opened(wei, 4)
    (tab, coach_tab) = (wei.open_tab("/exercises/4"), coach.open_tab("/trainees"))
    tab.resize(390, 800)
    coach_tab.resize(390, 800)
    tab.type(script, "w100 w101 w102")
    expect fits(tab, ".barred .phrase")
      and fits(tab, ".verdict strong")
      and fits(coach_tab, "tbody .phrase")
    tab.visit("/exercises/3")
    expect fits(tab, "s")
    tab.visit("/habits")
    expect fits(tab, "tbody .phrase")

    coach_tab.visit("/trainees/{id_of(coach, "wei")}")
    exempt_by(coach_tab, "Exempt {text}")
    coach_tab.visit("/terms")
    expect coach_tab.texts(css(".terms .phrase")) == [text] and fits(coach_tab, ".terms .phrase")
    wei.send(Server.answering.put_back(4))
    expect list_of(wei).is_empty()
  })
}

test "a long phrase wraps in every sentence that quotes it" with test_tabs {
  set_time_limit(120s)
  play(() => {
    (coach, asha) = (coach_with_exercises(3), joined("asha"))
    habit = "a {"b".repeat(max_answer_characters - 4)} c"
    say_twice(asha, habit)
    tab = asha.open_tab("/habits")
    tab.click("Ask to exempt {habit}")
    expect not tab.overflows_horizontally(css("dialog[open]"))

    asha.send(Server.answering.open(3))
    coach.send(Server.terms.exempt(habit, ""))
    tab.visit("/exercises/3")
    expect tab.is_visible("Take a fresh list") and not tab.overflows_horizontally(css("html"))

    coach_tab = coach.open_tab("/terms")
    coach_tab.type("Two words or more", habit)
    coach_tab.click("Exempt")
    expect coach_tab.screen().contains("already exempt")
      and not coach_tab.overflows_horizontally(css("html"))
  })
}

test "the example of the longest term wraps on a phone" with test_tabs {
  set_time_limit(120s)
  play(() => {
    term = each(List.filled_by(200, i => "w{i.zero_pad(3)}").join(" ") + "s", "a {"o".repeat(998)}")
    coach = coach_with_term(term)
    answer(joined("W".repeat(40)), 1, term)
    coach_tab = coach.open_tab("/terms")
    coach_tab.resize(390, 800)
    expect term.size == 1_000 and coach_tab.texts(css(".terms mark")) == [term]
    expect fits(coach_tab, ".terms mark") and fits(coach_tab, ".terms figcaption")
  })
}
