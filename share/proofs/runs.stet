// The lemmas behind the claim that a Searchable finds just the runs that are in its words.
part of runs

spec fn is_spaced(text: [u8], words: [Plain]) -> Bool { text.parts(' ') == [""] + words + [""] }

proof fn add_word(text: [u8], words: [Plain], word: Plain) {
  require is_spaced(text, words), text.ends_with(" ")
  claim is_spaced(text + word + " ", words + [word])

  head = text[..text.size - 1]
  prove text == head + " " + ""
}

proof fn finds_whole_words(text: [u8], words: [Plain], part: [Plain], run: [u8]) {
  require is_spaced(text, words), run.parts(' ') == part
  claim text.contains(" " + run + " ") == is_in(words, part)

  prove every at in 0..=text.size {
    if appears_at(text, " " + run + " ", at) { is_in(words, part) }
  } by {
    if appears_at(text, " " + run + " ", at) { bytes_are_words(text, words, part, run, at) }
  }

  prove every at in 0..=words.size {
    if is_at(words, part, at) { text.contains(" " + run + " ") }
  } by {
    if is_at(words, part, at) { words_are_bytes(text, words, part, run, at) }
  }
}

proof fn bytes_are_words(text: [u8], words: [Plain], part: [Plain], run: [u8], at: Int) {
  require is_spaced(text, words), run.parts(' ') == part, appears_at(text, " " + run + " ", at)
  claim is_in(words, part)

  (head, tail) = (text[..at], text[at + run.size + 2..])
  prove text == head + " " + run + " " + tail
  prove is_at(words, part, head.parts(' ').size - 1)
}

proof fn words_are_bytes(text: [u8], words: [Plain], part: [Plain], run: [u8], at: Int) {
  require is_spaced(text, words), run.parts(' ') == part, is_at(words, part, at)
  claim text.contains(" " + run + " ")

  (before, after) = ([""] + words[..at], words[at + part.size..] + [""])
  (head, tail) = (before.join(" "), after.join(" "))
  reads_back(before)
  rebuilt = head + " " + run + " " + tail

  // Two texts with the same parts are the same, so the run is just after `head`.
  prove rebuilt.parts(' ') == text.parts(' ')
  parts_rejoin(rebuilt, text.parts(' '), " ")
}
