import unicode

// The excerpt on one line, with brackets round the term.
pub fn written(excerpt: Excerpt) -> Text {
  opening = if excerpt.is_start_cut { "…" } else { "" }
  closing = if excerpt.is_end_cut { "…" } else { "" }
  "{opening}{excerpt.before}[{excerpt.term}]{excerpt.after}{closing}"
}

test "an excerpt has up to five words on each side, and is cut only where there are more" {
  for (text, expected) in [
    ("square leg", "[square leg]"),
    ("1 2 3 4 5 square leg 1 2 3 4 5", "1 2 3 4 5 [square leg] 1 2 3 4 5"),
    ("1 2 3 4 5 6 square leg 1", "…2 3 4 5 6 [square leg] 1"),
    ("1 square leg 1 2 3 4 5 6", "1 [square leg] 1 2 3 4 5…"),
    ("🔥 — 1 2 — 3 4 5 square leg 1 2 3 4 5 — !", "1 2 — 3 4 5 [square leg] 1 2 3 4 5"),
  ] {
    expect written(around(text, ["square", "leg"])) == expected
  }
}

test "an excerpt is from the first place where all of the term is said, in whole words" {
  expect written(around("Square legs, square SQUARE leg, square leg!", ["square", "leg"]))
    == "Square legs, square [SQUARE leg], square leg"
}

test "an excerpt is trimmed and spaced as a habit's wording is" {
  expect written(around(" (To\n\n“Square \t—\u{a0}Leg”  now!) ", ["square", "leg"]))
    == "To “[Square — Leg]” now"
}

test "a joiner that touches the term is marked with it, so that its letter keeps its shape" {
  expect written(around("ഔട്ട് ആയി അവന്\u{200d}! നാല്", ["ആയി", "അവന്"])) == "ഔട്ട് [ആയി അവന്\u{200d}]! നാല്"
}

// What may come between the words of an answer, or touch them.
table Filler | text: Str {
  space      | " "
  line_break | "\n"
  dash       | " — "
  stop       | "."
  joiner     | "\u{200d}"
  selector   | "\u{fe0f}"
  accent     | "\u{301}"
  word       | " Four "
  letter     | "क"
}

fn typed(fillers: [Filler]) -> Text { fillers.map(filler => filler.text).join("") }

fn spaced(text: Str) -> Text {
  unicode.split_where(text, it => it.is_space()).filter(part => not part.is_empty()).join(" ")
}

test "an excerpt was typed in a row and has the whole term, whatever is around each of its words" (
  lead: List<Filler>,
  middle: List<Filler>,
  tail: List<Filler>,
  extra_words: u8,
) {
  text = "{typed(lead)}Square{typed(middle)} leg{typed(tail)}"
  said = phrases.plain_words(text)
  for first, _ in said[..said.size - 1] {
    term = said[first..min(said.size, first + 2 + Int(extra_words) % 3)]
    if runs.find(said, term) != first { continue }
    (excerpt, end) = (around(text, term), first + term.size)
    expect spaced(text).contains("{excerpt.before}{excerpt.term}{excerpt.after}")
    expect phrases.plain_words(excerpt.before) == said[max(0, first - 5)..first]
    expect phrases.plain_words(excerpt.term) == term
    expect phrases.plain_words(excerpt.after) == said[end..min(said.size, end + 5)]
    expect excerpt.is_start_cut == (first > 5) and excerpt.is_end_cut == (end + 5 < said.size)
  }
}
