// Finds the three-word phrases in a piece of commentary, in any language that's written with
// spaces. The server checks answers with this and the page marks them with it, so the two agree.
import unicode

// Three words in their plain form, with one space between them.
pub type Phrase = Text

// A word in its plain form, and the bytes of the text that it was read from.
pub data Word { plain: Text, start: Size, end: Size }

// One place where a phrase is said.
pub data Saying { phrase: Phrase, start: Size, end: Size }

// Symbols and invisible characters count as punctuation, or they'd be an easy way round a bar.
fn is_ignored(character: Char) -> Bool {
  unicode.is_punctuation_or_symbol(character)
    or unicode.is_default_ignorable(character)
    or unicode.category(character) is :control | :enclosing_mark
}

// Drops a word's capitals. I is the capital of i in English but of ı in Turkish, where i has İ. A
// text doesn't say which language it's in, so all four have to be one letter.
fn plain_form(letters: Str) -> Text {
  var key = unicode.name_key(letters)
  if not key.contains("ı") and not key.contains(folded_dotted_i) { return key }
  key = key.replace("ı", "i")
  while key.contains(folded_dotted_i) { key = key.replace(folded_dotted_i, "i") }
  unicode.nfc(key)
}

// What `name_key` makes of İ.
const folded_dotted_i = "i\u{307}"

// Splits the text at its spaces, and drops the capitals and the punctuation. Punctuation that
// stands alone, such as a dash, isn't a word.
pub fn words(text: Str) -> List<Word> {
  var found = List<Word>(), letters = "", start: Size = 0, end: Size = 0

  // The space at the end finishes the last word.
  for (offset, character) in unicode.char_indices("{text} ") {
    if character.is_space() {
      if not letters.is_empty() { found.push(Word { plain: plain_form(letters), start, end }) }

      letters.clear()
    } else if not is_ignored(character) {
      if letters.is_empty() { start = offset }
      letters.push_char(character)
      end = offset + character.utf8_size()
    }
  }

  found
}

// Every run of three words, in the order that they're said.
pub fn sayings(text: Str) -> List<Saying> {
  said = words(text)
  var found = List<Saying>()
  for last in 2..said.size {
    (first, second, third) = (said[last - 2], said[last - 1], said[last])
    phrase = "{first.plain} {second.plain} {third.plain}"
    found.push(Saying { phrase, start: first.start, end: third.end })
  }

  found
}

// Each phrase is here once, however often it's said.
pub fn phrases_in(text: Str) -> Set<Phrase> { Set.of(sayings(text).map(saying => saying.phrase)) }

// Returns those of `wanted` that the text has in it.
pub fn found_in(text: Str, wanted: [Phrase]) -> List<Phrase> {
  claim every phrase in wanted { result.has(phrase) == phrases_in(text).has(phrase) }
  claim every phrase in result { wanted.has(phrase) }

  said = phrases_in(text)
  wanted.filter(phrase => said.has(phrase))
}

pub fn quoted(several: [Phrase]) -> Text { several.map(phrase => "“{phrase}”").join(", ") }
