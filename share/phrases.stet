// Finds the three-word phrases in a piece of commentary, in any language that's written with
// spaces. The server checks answers with this and the page marks them with it, so the two agree.
part proofs/phrases

import unicode

// Three words in their plain form, with one space between them. That's only for comparing, since it
// can be a misspelling or another word. People are shown its `wording`.
pub type Phrase = Text

// One word, without its capitals or its punctuation.
pub type Plain = Text where not it.has(' ')

// A word in its plain form, and the bytes of the text that it was read from. `letters` is the word
// with its capitals.
pub data Word { plain: Plain, start: Size, end: Size, letters: ProofOnly<Text> }

// One place where a phrase is said.
pub data Saying { phrase: Phrase, start: Size, end: Size }

// Symbols and invisible characters count as punctuation, or they'd be an easy way round a bar.
fn is_ignored(character: Char) -> Bool {
  unicode.is_punctuation_or_symbol(character)
    or unicode.is_default_ignorable(character)
    or unicode.category(character) is :control | :format | :enclosing_mark
}

// Drops a word's capitals. I is the capital of i in English but of ı in Turkish, where i has İ. A
// text doesn't say which language it's in, so all four have to be one letter.
fn plain_form(letters: Str) -> Plain {
  var key = unicode.name_key(letters)
  if not key.contains("ı") and not key.contains(folded_dotted_i) { return key }
  key = key.replace("ı", "i")
  while key.contains(folded_dotted_i) { key = key.replace(folded_dotted_i, "i") }
  unicode.nfc(key)
}

// What `name_key` makes of İ.
const folded_dotted_i = "i\u{307}"

// The brief's definition of a text's words, as lists of code points: take out the punctuation, and
// split what's left at its spaces.
spec fn spellings(text: [u8]) -> List<List<Int>> {
  utf8_chars(text).filter(is_kept).split_where(is_gap).filter(part => part.size > 0)
}

spec fn spelled(found: [Word]) -> List<List<Int>> { found.map(word => utf8_chars(word.letters)) }

spec fn is_gap(code: Int) -> Bool { Char.of(code) is some(character) and character.is_space() }

spec fn is_kept(code: Int) -> Bool {
  is_gap(code) or (Char.of(code) is some(character) and not is_ignored(character))
}

// Splits the text at its spaces, and drops the capitals and the punctuation. Punctuation that
// stands alone, such as a dash, isn't a word.
pub fn words(text: Str) -> List<Word> {
  claim spelled(result) == spellings(text)
  claim every word in result { word.plain == plain_form(word.letters) }

  var found = List<Word>(), letters = "", start: Size = 0, end: Size = 0, offset: Size = 0
  spec var done = List<Int>()

  // The space at the end finishes the last word.
  padded = "{text} "
  for character in padded.chars {
    invariant utf8_chars(padded) == done + utf8_chars(_rest)
    invariant every word in found { word.plain == plain_form(word.letters) }
    invariant has_read(done, spelled(found), utf8_chars(letters))

    spec code = Int(character)
    proof read_one_more(done, spelled(found), utf8_chars(letters), code)
    prove is_gap(code) == character.is_space()
    prove is_kept(code) == (character.is_space() or not is_ignored(character))
    prove letters.is_empty() == (utf8_chars(letters).size == 0)
    proof utf8_push(letters, code)
    spec done = done + [code]

    if character.is_space() {
      if not letters.is_empty() {
        found.push(Word { plain: plain_form(letters), start, end, letters: proof_only(letters) })
      }

      letters.clear()
    } else if not is_ignored(character) {
      if letters.is_empty() { start = offset }
      letters.push_char(character)
      end = offset + character.utf8_size()
    }

    offset += character.utf8_size()
  }

  prove done == utf8_chars(text) + [32]
  proof read_to_the_end(utf8_chars(text), spelled(found), utf8_chars(letters))

  found
}

pub fn plain_words(text: Str) -> List<Plain> { words(text).map(word => word.plain) }

// Every three of these words in a row, in order.
pub fn among(plain: [Plain]) -> List<Phrase> {
  claim result.size == max(0, plain.size - 2)
  claim every i, phrase in result { phrase == "{plain[i]} {plain[i + 1]} {plain[i + 2]}" }

  List.filled_by(max(0, plain.size - 2), i => "{plain[i]} {plain[i + 1]} {plain[i + 2]}")
}

// The text's phrases, with where each is said.
pub fn sayings(text: Str) -> List<Saying> {
  spec plain = words(text).map(word => word.plain)
  claim result.size == max(0, plain.size - 2)
  claim every i, saying in result { saying.phrase == "{plain[i]} {plain[i + 1]} {plain[i + 2]}" }

  said = words(text)
  var found = List<Saying>()
  for last in 2..said.size {
    (first, second, third) = (said[last - 2], said[last - 1], said[last])
    phrase = "{first.plain} {second.plain} {third.plain}"
    found.push(Saying { phrase, start: first.start, end: third.end })
  }

  found
}

// Some of the text's words as they were typed, from the `start` of one to the `end` of another,
// with one space for each run of spaces. Comparing ignores a joiner, or a mark such as a variation
// selector, but those shape the letter that they touch.
pub fn wording(text: Str, start: Size, end: Size) -> Text {
  (_, lead) = unicode.split_suffix_where(text[..start], is_joiner)
  (tail, _) = unicode.split_prefix_where(
    text[end..],
    character => is_joiner(character) or unicode.mark_category(character) is not none,
  )
  typed = text[start - lead.size..end + tail.size]
  unicode.split_where(typed, it => it.is_space()).filter(part => not part.is_empty()).join(" ")
}

fn is_joiner(character: Char) -> Bool { character is '\u{200c}' | '\u{200d}' | '\u{2060}' }

// Each phrase is here once, however often it's said.
pub fn phrases_in(text: Str) -> Set<Phrase> {
  spec plain = words(text).map(word => word.plain)
  claim every phrase: Phrase { result.has(phrase) == among(plain).has(phrase) }

  Set.of(among(plain_words(text)))
}

// Returns those of `wanted` that the text has in it.
pub fn found_in(text: Str, wanted: [Phrase]) -> List<Phrase> {
  claim every phrase in wanted { result.has(phrase) == phrases_in(text).has(phrase) }
  claim every phrase in result { wanted.has(phrase) }

  said = phrases_in(text)
  wanted.filter(phrase => said.has(phrase))
}

// Putting in a punctuation mark, or taking one out, anywhere in any text, changes none of its
// phrases.
pub proof fn punctuation_is_ignored(marked: Str, bare: Str, head: Str, mark: Char, tail: Str) {
  require marked == "{head}{mark}{tail}", bare == "{head}{tail}"
  require unicode.is_punctuation_or_symbol(mark) and not mark.is_space()
  require fits_in_memory(marked), fits_in_memory(bare)
  claim every phrase: Phrase {
    phrases_in(marked).has(phrase) == phrases_in(bare).has(phrase)
  }

  utf8_push(head, Int(mark))
  utf8_chars_join("{head}{mark}", tail)
  utf8_chars_join(head, tail)
  prove spellings(marked) == spellings(bare)
  same_spellings_same_phrases(marked, bare)
}

// A proof knows nothing about a call that runs out of memory.
spec fn fits_in_memory(text: Str) -> Bool {
  words(text) returns _
    and plain_words(text) returns _
    and among(plain_words(text)) returns _
    and phrases_in(text) returns _
}
