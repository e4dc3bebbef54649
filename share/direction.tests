test "a text reads in the direction that most of its words begin with" {
  expect of("Cover drive اور یہ گیند باؤنڈری کے پار") is :rtl
  expect of("شاباش what a shot that is") is :ltr
  expect of("What a shot\nואיזו מכה יפה מאוד") is :rtl

  // Every other script counts on one side.
  expect of("گیند تھی four चौका 好球") is :ltr
}

test "a tie goes by the first letter, and a text with none reads from left to right" {
  expect of("LBW تھی") is :ltr and of("تھی LBW") is :rtl
  expect of("“4 — تھی LBW") is :rtl and of("4رنز LBW تھی") is :rtl
  expect of(each("", " ", "4 — 6!", "۴ ۶")) is :ltr
}

test "a word counts by its start, once its punctuation is dropped" {
  expect of("LBW (گیند) \u{200e}تھی") is :rtl
  expect of("گیند LBWتھی outتھی") is :ltr

  // A number, a dash or an emoji counts on neither side.
  expect of("LBW 6th 2nd 4 — 🔥 گیند تھی") is :rtl and of("گیند ۴ ۶ ۲ is out") is :ltr
}

test "each right-to-left script's letters are known, and no others" {
  for letter in ["א", "ع", "ܐ", "ހ", "ߊ", "ࠀ", "ࢠ", "שׁ", "ﻻ", "𐴀", "𞤀"] {
    expect of(letter) is :rtl
  }

  for letter in ["a", "ֆ", "अ", "ﬁ", "好", "Ａ", "𐐀", "𑀅"] {
    expect of("{letter} {letter} ع") is :ltr
  }
}

test "a message sets apart only a wording that needs it" {
  expect quoted("What a shot") == "“What a shot”"
  expect quoted("LBW گیند تھی") == "“\u{2067}LBW گیند تھی\u{2069}”"
  expect quoted("شاباش what a") == "“\u{2066}شاباش what a\u{2069}”"
}

test "words that are copied from a message are the same words" (text: Text) {
  wording = "{each("", "گیند تھی ")}{text}"
  expect phrases.plain_words(quoted(wording)) == phrases.plain_words(wording)
}
