// Which way typed text reads on the page, when it mixes right-to-left words with others.
import calls { Edit }
import test_tabs { BrowserTab, css }
import server/scenarios { TestClient, becomes_true }
import ../share/brief { Brief }
import ./account { Profile }
import ./comments
import ./exercises
import ./helpers {
  answer, coach_with_exercises, coach_with_term, exempt_by, invited, joined, new_exercise, opened,
  script, sending, trainee_with_habit,
}
import ./main { play }
import ./requests
import ./terms

with scenarios

test "an Urdu habit or title with an English word keeps its order in the app's sentences"
    with test_tabs {
  play(() => {
    (coach, ben, text) = (coach_with_exercises(3), joined("ben"), "گیند LBW تھی")
    _ = new_exercise(coach, text)
    for exercise in [1, 4] { answer(ben, exercise, text) }
    tab = ben.open_tab("/exercises/2")
    tab.click("Open my answer")
    tab.type(script, text)
    expect tab.is_visible("Find another phrase for “{text}”.")
    expect tab.texts(css(".verdict [dir=rtl]")) == [text]

    expect ben.send(sending(opened(ben, 2), text)) fails e
      and e.message == "Barred from this answer: “\u{2067}{text}\u{2069}”. Find another phrase."

    coach.send(Server.terms.exempt(text, ""))
    offer = "Your coach has exempted “{text}” since you opened this answer."
    expect becomes_true(5s, () => tab.is_visible(offer))
    expect tab.texts(css("aside p [dir=rtl]")) == [text]

    tab.visit("/habits")
    tab.click("Answers")
    expect ben.send(Server.terms.list()).map(term => term.wording) == [text]
    expect tab.is_visible("4. {text}") and tab.texts(css(".byline a bdi")).has(text)

    coach_tab = coach.open_tab("/terms")
    coach_tab.type("Two words or more", text)
    coach_tab.click("Exempt")
    expect coach_tab.is_visible("“\u{2067}{text}\u{2069}” is already exempt.")
  })
}

// ## Which end a line starts at
// The simulated browser has no layout, so these run in Chromium.

type End = left | right

// Where words are marked. `inset` is the pixels of border and padding around the text.
table Frame    | selector: Literal    | inset: F64 {
  being_typed  | ".underlay"          | 17.0
  sent_answer  | ".answer blockquote" | 0.0
  term_example | ".terms blockquote"  | 0.0
}

// The end of their line that the marked words touch, if they touch just one.
fn marked_end(tab: BrowserTab, frame: Frame) -> End? {
  mark = tab.bounding_box(css("{frame.selector} mark"))
  whole = tab.bounding_box(css(frame.selector))
  gaps = [mark.x - whole.x, whole.x + whole.width - mark.x - mark.width]
  match gaps.map(gap => (gap - frame.inset).abs() < 1.0) {
    [true, false] => End.left
    [false, true] => End.right
    else => none
  }
}

test "an English phrase is marked where it's typed, below a line of Urdu" with test_tabs {
  play(() => {
    _ = coach_with_exercises(3)
    tab = trainee_with_habit("asha").open_tab("/exercises/3")
    tab.click("Open my answer")
    tab.type(script, "کیا شاندار شاٹ\nWhat a shot")
    expect marked_end(tab, :being_typed) is some(:right)  // It's a tie, so the Urdu decides.
  })
}

test "every line runs as the whole answer does, both as it's typed and once it's sent"
    with test_tabs {
  play(() => {
    (coach, asha) = (coach_with_exercises(3), joined("asha"))
    (opener, start) = each(("Oh, that is out", End.left), ("واہ یہ آؤٹ ہے", End.right))
    habit_line = each("What a shot", "کیا شاندار شاٹ")
    text = "{opener}\n{habit_line}"
    answer(asha, 1, habit_line)
    answer(asha, 2, text)
    tab = asha.open_tab("/exercises/3")
    tab.click("Open my answer")
    tab.type(script, text)
    expect marked_end(tab, :being_typed) == start
    expect marked_end(coach.open_tab("/exercises/2"), :sent_answer) == start
  })
}

test "an answer and its example start at the end that most of their words call for" with test_tabs {
  set_time_limit(120s)
  play(() => {
    (text, opener, start) = each(
      ("Cover drive اور یہ گیند باؤنڈری کے پار", "Cover drive اور", End.right),
      ("شاباش what a shot that is", "شاباش what a", End.left),
    )
    (coach, sana) = (coach_with_exercises(3), joined("sana"))
    answer(sana, 1, opener)
    answer(sana, 2, text)
    _ = opened(sana, 3)
    tab = sana.open_tab("/exercises/3")
    tab.type(script, text)
    expect tab.texts(css(".underlay mark")) == [opener] and marked_end(tab, :being_typed) == start
    expect tab.attribute(script, "dir") == tab.attribute(css(".underlay"), "dir")
    tab.visit("/exercises/2")
    expect marked_end(tab, :sent_answer) == start

    coach.send(Server.terms.exempt(text.split(' ').list()[..2].join(" "), ""))
    expect marked_end(coach.open_tab("/terms"), :term_example) == start
  })
}

test "an example in Urdu reads from right to left" with test_tabs {
  set_time_limit(120s)
  play(() => {
    coach = coach_with_term("چار رنز")
    answer(joined("Sana"), 1, "چار رنز اور یہ گیند باؤنڈری کے پار")
    expect marked_end(coach.open_tab("/terms"), :term_example) is some(:right)
  })
}

// ## Every screen

// This goes in every field that isn't commentary, such as a name, a title or a comment.
const label = "نیا ODI میچ"

fn times_in(tab: BrowserTab, text: Str) -> Int {
  tab.texts(css("body"))[0].split_text(text).list().size - 1
}

// Wherever typed text shows, it has to be all that's in an element with a direction of its own.
// Commentary's has to be `reads`.
fn check_screen(tab: BrowserTab, commentary: Str, reads: Literal) {
  expect tab.count(css("[dir={reads}]", text: commentary)) == times_in(tab, commentary)
  expect tab.count(css("bdi, [dir=auto]", text: label)) == times_in(tab, label)
}

fn take_label_as_name(person: TestClient) {
  profile = person.send(Server.account.my_profile())
  change = Edit.of(profile, Profile { name: label, language: label })
  _ = person.send(Server.account.change_profile(change))
}

test "on every screen, typed text is set apart from the app's, and reads in its own direction"
    with test_tabs {
  set_time_limit(120s)
  play(() => {
    (text, reads) = each<(Str, Literal)>(
      ("گیند LBW تھی", "rtl"),
      ("Cover drive اور یہ گیند", "rtl"),
      ("شاباش what a shot", "ltr"),
      ("LBW تھی not گیند", "ltr"),
      ("تھی LBW گیند not", "rtl"),
    )
    (coach, (sana, sana_id)) = (coach_with_exercises(0), invited("sana"))
    for person in [coach, sana] { take_label_as_name(person) }
    brief = Brief { title: label, situation: label, description: label }
    for _ in 1..=4 { _ = coach.send(Server.exercises.post(brief)) }
    for i, said in [text, text, "Four"] { answer(sana, i + 1, said) }
    coach.send(Server.comments.add(sana_id, 1, label))
    sana.send(Server.requests.ask(opened(sana, 4).barred[0].run, label))

    (tab, coach_tab) = (sana.open_tab("/exercises/4"), coach.open_tab("/terms"))
    tab.type(script, text)
    coach_tab.type("Two words or more", text)
    expect tab.attribute(script, "dir") == reads
      and coach_tab.attribute("Two words or more", "dir") == reads
    coach_tab.click("Exempt")
    check_screen(coach_tab, text, reads)
    coach_tab.click("Cancel")
    coach_tab.click("Exempt {text} for {label}")
    expect coach_tab.attribute("The term", "dir") == reads
    check_screen(coach_tab, text, reads)

    for is_exempt in [false, true] {
      if is_exempt {
        coach_tab.visit("/terms")
        exempt_by(coach_tab, "Exempt {text} for {label}")
      }

      for address in [
        "/",
        "/terms",
        "/exercises/1",
        "/exercises/3",
        "/exercises/4",
        "/trainees/{sana_id}",
      ] {
        for screen in [tab, coach_tab] {
          screen.visit(address)
          check_screen(screen, text, reads)
          if address.starts_with("/trainees") {
            screen.click("Answers")
            check_screen(screen, text, reads)
          }
        }
      }

      for address in ["/trainees", "/people"] {
        coach_tab.visit(address)
        check_screen(coach_tab, text, reads)
      }
    }
  })
}
