fn listed(text: Str) -> List<Phrase> { sayings(text).map(saying => saying.phrase) }

test "a phrase is any three words in a row" {
  expect listed("what a lovely shot") == ["what a lovely", "a lovely shot"]
  expect listed(each("", "   ", "Six!", "Bowled him!", "out - caught")).is_empty()
}

test "capitals and punctuation make no difference" {
  said =
    each("WHAT A SHOT", "What... a shot!", "“What, a shot?”", "what — a — shot", "w.h.a.t a shot")
  expect listed(said) == ["what a shot"]
}

test "words are split at spaces of every kind, and nowhere else" {
  expect listed("  what\ta\n\nshot\u{a0}that\u{3000}") == ["what a shot", "a shot that"]
  expect listed("it's past mid-wicket") == ["its past midwicket"]
  expect listed("what,a,shot").is_empty()
}

test "a phrase can run across a full stop" { expect listed("He's out. Gone!") == ["hes out gone"] }

test "emoji and invisible characters don't hide a phrase" {
  said = each(
    "what a 🔥 shot",
    "what a sh\u{200b}ot",
    "wh\u{ad}at a shot❤️",
    "what\u{0} a \u{200f} shot",
  )
  expect listed(said) == ["what a shot"]
}

test "numbers are words" { expect listed("That's 6️⃣ runs") == ["thats 6 runs"] }

test "other scripts keep their vowel signs, and lose their own punctuation" {
  expect listed("क्या शानदार शॉट।") == ["क्या शानदार शॉट"]
  expect listed("کیا شاندار شاٹ؟") == ["کیا شاندار شاٹ"]
  expect listed("என்ன ஒரு ஷாட்!") == ["என்ன ஒரு ஷாட்"]
  expect listed("¡QUÉ GRAN GOLPE!") == ["qué gran golpe"]
}

test "an accent matters, but not how it was typed" {
  expect listed("que\u{301} gran golpe") == listed("qu\u{e9} gran golpe")
  expect listed("que gran golpe") != listed("qué gran golpe")
}

test "a phrase that's said twice is one phrase" {
  expect phrases_in("What a shot! What a shot!").size == 3
}

test "only whole words in the same order match" {
  wanted: List<Phrase> = ["what a shot", "in the air"]
  expect found_in("Somewhat a shot, what a shots, a what shot", wanted).is_empty()
  expect found_in("It's IN the air... and safe", wanted) == ["in the air"]
}

test "a phrase reads back as itself, so a coach can exempt whatever is found" (text: Text) {
  for phrase in listed("one {text} two three") { expect listed(phrase) == [phrase] }
}

test "each saying is at the place that it gives" (text: Text) {
  padded = "one {text} two three"
  for saying in sayings(padded) {
    expect listed(padded[saying.start..saying.end]) == [saying.phrase]
  }
}
