fn bracketed(text: Str, marked: [Phrase]) -> Text {
  pieces(text, marked).map(it => if it.is_marked { "[{it.text}]" } else { it.text }).join("")
}

test "a phrase is marked wherever it's said, as it was typed" {
  expect bracketed("“What, a SHOT!” Oh what a shot", ["what a shot"])
    == "“[What, a SHOT]!” Oh [what a shot]"
  expect bracketed("वाह, क्या शानदार शॉट।", ["क्या शानदार शॉट"]) == "वाह, [क्या शानदार शॉट]।"
  expect bracketed("", ["what a shot"]) == ""
}

test "phrases that overlap are marked as one" {
  expect bracketed("Oh what a shot that is", ["what a shot", "shot that is"])
    == "Oh [what a shot that is]"
}

test "the pieces add up to the text" (text: Text, skipped: u8) {
  padded = "one {text} two three four"
  marked = phrases.sayings(padded).map(it => it.phrase).filter(it => it.size % 3 != skipped % 4)
  expect pieces(padded, marked).map(piece => piece.text).join("") == padded
}
