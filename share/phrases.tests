fn listed(text: Str) -> List<Phrase> { sayings(text).map(saying => saying.phrase) }

test "a phrase is any three words in a row" {
  expect listed("what a lovely shot") == ["what a lovely", "a lovely shot"]
  expect listed(each("", "   ", "Six!", "Bowled him!", "out - caught")).is_empty()
}

test "capitals and punctuation make no difference" {
  said =
    each("WHAT A SHOT", "What... a shot!", "“What, a shot?”", "what — a — shot", "w.h.a.t a shot")
  expect listed(said) == ["what a shot"]
}

test "words are split at spaces of every kind, and nowhere else" {
  expect listed("  what\ta\n\nshot\u{a0}that\u{3000}") == ["what a shot", "a shot that"]
  expect listed("it's past mid-wicket") == ["its past midwicket"]
  expect listed("what,a,shot").is_empty()
}

test "a phrase can run across a full stop" { expect listed("He's out. Gone!") == ["hes out gone"] }

test "emoji and invisible characters don't hide a phrase" {
  said = each(
    "what a 🔥 shot",
    "what a sh\u{200b}ot",
    "wh\u{ad}at a shot❤️",
    "wh\u{fff9}at a shot",
    "what\u{0} a \u{200f} shot",
  )
  expect listed(said) == ["what a shot"]
}

test "numbers are words" { expect listed("That's 6️⃣ runs") == ["thats 6 runs"] }

test "other scripts keep their vowel signs, and lose their own punctuation" {
  expect listed("क्या शानदार शॉट।") == ["क्या शानदार शॉट"]
  expect listed("کیا شاندار شاٹ؟") == ["کیا شاندار شاٹ"]
  expect listed("என்ன ஒரு ஷாட்!") == ["என்ன ஒரு ஷாட்"]
  expect listed("¡QUÉ GRAN GOLPE!") == ["qué gran golpe"]
}

test "Turkish capitals make no difference either" {
  expect listed(each("İyi bir atış", "İYİ BİR ATIŞ", "iyi bir atış", "I\u{307}yi bir atış"))
    == ["iyi bir atiş"]
}

test "an accent matters, but not how it was typed" {
  expect listed("que\u{301} gran golpe") == listed("qu\u{e9} gran golpe")
  expect listed("que gran golpe") != listed("qué gran golpe")
}

test "a phrase that's said twice is one phrase" {
  expect phrases_in("What a shot! What a shot!").size == 3
}

test "only whole words in the same order match" {
  wanted: List<Phrase> = ["what a shot", "in the air"]
  expect found_in("Somewhat a shot, what a shots, a what shot", wanted).is_empty()
  expect found_in("It's IN the air... and safe", wanted) == ["in the air"]
}

test "a phrase reads back as itself, so a coach can exempt whatever is found" (text: Text) {
  for phrase in listed("one {text} two three") { expect listed(phrase) == [phrase] }
}

test "each saying is at the place that it gives" (text: Text) {
  padded = "one {text} two three"
  for saying in sayings(padded) {
    expect listed(padded[saying.start..saying.end]) == [saying.phrase]
  }
}

// ## Wordings

fn worded(text: Str) -> List<Text> {
  sayings(text).map(saying => wording(text, saying.start, saying.end))
}

test "a wording keeps what's between its first word and its third, and nothing around them" {
  expect worded("After 6.2 overs they") == ["After 6.2 overs", "6.2 overs they"]
  expect worded("(What...\r\n  a shot!) Oh") == ["What... a shot", "a shot!) Oh"]
  expect worded("— ❤️what — a 🔥 shot👨\u{200d}👩 —") == ["what — a 🔥 shot"]
}

test "a wording keeps the joiners and marks that touch its words" {
  text = each("ഔട്ട് ആയി അവന്\u{200d}", "\u{200d}ه می\u{200c}زند به\u{200c}", "that is 6️⃣")
  expect worded("({text}!\u{200d})") == [text]
}

// Whether each wording in the text is there to be read, and is the phrase that it stands for. A
// coach's Exempt sends a wording back, so it also has to be its own wording.
fn is_worded_faithfully(text: Str) -> Bool {
  spaced = unicode.split_where(text, it => it.is_space()).filter(it => not it.is_empty()).join(" ")
  sayings(text).all(saying => {
    shown = wording(text, saying.start, saying.end)
    spaced.contains(shown) and listed(shown) == [saying.phrase] and worded(shown) == [shown]
  })
}

test "a wording is in the text, and matches its phrase" (one: Text, other: Text) {
  expect is_worded_faithfully("{one}one {other} two three{one} four")
}

// ## Every character there is

fn every_character() -> List<Char> {
  List.filled_by(0x11_0000, code => code).filter_map(code => Char.of(code))
}

// Puts the text at the start, in the middle and at the end of a word, since a sigma's case depends
// on that.
fn within_words(text: Str) -> Text { "{text}a a{text}a a{text}" }

test "no letter's capital makes a difference, in any script" {
  var differing = ""
  for character in every_character() {
    if not unicode.is_upper(character)
        and not unicode.is_lower(character)
        and unicode.lower_char(character) == character {
      continue
    }

    text = within_words("{character}")
    titled = within_words("{unicode.title_char(character)}")
    for recased in [unicode.upper(text), unicode.lower(text), unicode.lower_simple(text), titled] {
      if listed(recased) != listed(text) { differing.push_char(character) }
    }
  }

  expect differing == ""
}

// This lists the categories that are kept, where `is_ignored` lists those that are dropped. A
// private or unassigned character may be someone's letter.
test "every letter, vowel sign and digit is kept, and everything else is dropped" {
  var wrongly_read = ""
  for character in every_character() {
    said = words("a{character}b").map(word => word.plain)
    is_read_as_expected = if character.is_space() {
      said == ["a", "b"]
    } else if unicode.is_default_ignorable(character) {
      said == ["ab"]
    } else {
      label = unicode.category(character).label
      may_be_spelling = label[0] is 'L' | 'N' or label is "Mn" | "Mc" | "Co" | "Cn"
      said is [word] and (word != "ab") == may_be_spelling
    }

    if not is_read_as_expected { wrongly_read.push_char(character) }
  }

  expect wrongly_read == ""
}

test "no character makes a wording differ from its phrase, wherever it stands" {
  set_time_limit(5m)
  var wrongly_worded = ""
  for character in every_character() {
    if unicode.category(character).label is "Cn" | "Co" and not is_ignored(character) { continue }
    text = "{character}a{character} {character} b c{character}"
    if not is_worded_faithfully(text) { wrongly_worded.push_char(character) }
  }

  expect wrongly_worded == ""
}

// Random text seldom has letters and marks that combine, so this builds words from the ones that
// fold or compose unusually.
const awkward: [Str] = [
  "i",
  "I",
  "ı",
  "İ",
  "ß",
  "Σ",
  "ﬁ",
  "ᾳ",
  "\u{301}",
  "\u{307}",
  "\u{323}",
  "-",
]

test "a word of awkward letters reads back as itself, however it was encoded" {
  for first in awkward {
    for second in awkward {
      for third in awkward {
        text = "one {first}{second}{third}x two"
        found = listed(text)
        expect listed(found[0]) == found
        expect listed(unicode.nfd(text)) == found and listed(unicode.nfc(text)) == found
      }
    }
  }
}
