// Which way typed text reads on the page, when it mixes right-to-left words with others.
import test_tabs { BrowserTab, css }
import server/scenarios { becomes_true }
import ./account { joined }
import ./answering { answer, opened, script }
import ./exercises { coach_with_exercises, new_exercise }
import ./main { play }
import ./terms

with scenarios

test "an Urdu habit or title with an English word keeps its order in the app's sentences"
    with test_tabs {
  play(() => {
    (coach, ben, text) = (coach_with_exercises(3), joined("ben"), "گیند LBW تھی")
    _ = new_exercise(coach, text)
    for exercise in [1, 4] { answer(ben, exercise, text) }
    tab = ben.open_tab("/exercises/2")
    tab.click("Open my answer")
    tab.type(script, text)
    expect tab.is_visible("Find another phrase for “{text}”.")
    expect tab.texts(css(".verdict [dir=rtl]")) == [text]

    coach.send(Server.terms.exempt(text, ""))
    offer = "Your coach has exempted “{text}” since you opened this answer."
    expect becomes_true(5s, () => tab.is_visible(offer))
    expect tab.texts(css("aside p [dir=rtl]")) == [text]

    tab.visit("/habits")
    tab.click("Answers")
    expect tab.is_visible("4. {text}") and tab.texts(css(".byline a bdi")).has(text)

    box = coach.open_tab("/terms")
    box.type("Two words or more", text)
    box.click("Exempt")
    expect box.is_visible("“\u{2067}{text}\u{2069}” is already exempt.")
  })
}

type End = left | right

// Whether the marked words touch that end of the text. The simulated browser has no layout, so a
// test that calls this runs in Chromium.
fn mark_is_at(tab: BrowserTab, around: Literal, end: End) -> Bool {
  (mark, whole) = (tab.bounding_box(css("{around} mark")), tab.bounding_box(css(around)))
  gap = if end is :left { mark.x - whole.x } else { whole.x + whole.width - mark.x - mark.width }
  gap < 18.0  // The box has a border and 16 pixels of padding.
}

test "an answer and its example start at the end that most of their words call for" with test_tabs {
  set_time_limit(120s)
  play(() => {
    (text, opener, start) = each(
      ("Cover drive اور یہ گیند باؤنڈری کے پار", "Cover drive اور", End.right),
      ("شاباش what a shot that is", "شاباش what a", End.left),
    )
    (coach, sana) = (coach_with_exercises(3), joined("sana"))
    answer(sana, 1, opener)
    answer(sana, 2, text)
    _ = opened(sana, 3)
    tab = sana.open_tab("/exercises/3")
    tab.type(script, text)
    expect tab.texts(css(".underlay mark")) == [opener] and mark_is_at(tab, ".underlay", start)
    expect tab.attribute(script, "dir") == tab.attribute(css(".underlay"), "dir")
    tab.visit("/exercises/2")
    expect mark_is_at(tab, "blockquote", start)

    coach.send(Server.terms.exempt(text.split(' ').list()[..2].join(" "), ""))
    expect mark_is_at(coach.open_tab("/terms"), "blockquote", start)
  })
}
