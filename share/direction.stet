// Which way commentary reads. That's only for showing it, so nothing here is saved or compared.
import unicode
import ./phrases

// The names are those that an element's `dir` takes.
pub type Direction = ltr | rtl

// Urdu commentary often begins with an English term, so this goes by how most of the words begin,
// and by the first letter only in a tie.
pub fn of(text: Str) -> Direction {
  starts = phrases.words(text).filter_map(word => of_letter(text[word.start..].chars.first()))
  (leftward, rightward) = (starts.count(it => it is :rtl), starts.count(it => it is :ltr))
  if leftward != rightward {
    return if leftward > rightward { :rtl } else { :ltr }
  }

  (_, from_first_letter) = unicode.split_prefix_where(text, it => not unicode.is_letter(it))
  of_letter(from_first_letter.chars.first()) else :ltr
}

fn of_letter(character: Char?) -> Direction? {
  letter = try character
  if not unicode.is_letter(letter) { return none }
  if is_in_right_to_left_block(letter) { :rtl } else { :ltr }
}

// Unicode keeps these ranges for right-to-left scripts, and has all of their letters there.
fn is_in_right_to_left_block(character: Char) -> Bool {
  character is '\u{590}'..='\u{8ff}' | '\u{fb1d}'..='\u{fdff}' | '\u{fe70}'..='\u{fefe}'
    | '\u{10800}'..='\u{10fff}' | '\u{1e800}'..='\u{1efff}'
}

// Quotes a wording in a message, which can't have markup as the page's own sentences can. If any of
// it runs from right to left, invisible marks set it apart and give its direction.
pub fn quoted(wording: Str) -> Text {
  if not wording.chars.any(is_in_right_to_left_block) { return "“{wording}”" }
  opening_mark = if of(wording) is :rtl { '\u{2067}' } else { '\u{2066}' }
  "“{opening_mark}{wording}\u{2069}”"
}
