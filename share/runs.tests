test "a run's phrases are any three of its words in a row" {
  expect phrases_in("deep backward square leg") == ["deep backward square", "backward square leg"]
  expect phrases_in("what a shot") == ["what a shot"] and phrases_in("square leg").is_empty()
}

test "a run reads back as the words that it was made of" (text: Text) {
  words = phrases.plain_words("one {text} two")
  expect words_in(of(words)) == words
}

test "a run is found at its first place, even after a false start or at the very end" {
  words = words_in("no no no ball no ball six")
  expect find(words, words_in("no no ball")) == 1 and find(words, words_in("no ball")) == 2
  expect find(words, words_in("ball six")) == 5 and find(words, words_in("ball six runs")) is none
}

test "one run is in another only in whole words, and all in a row" {
  for other in ["square leg", "deep square leg", "out to deep square leg for one"] {
    expect are_nested("deep square leg", other) and are_nested(other, "deep square leg")
  }

  for other in ["deep leg", "square legs", "deep square legs", "square leg umpire", "ep square"] {
    expect not are_nested("deep square leg", other) and not are_nested(other, "deep square leg")
  }
}

// Each of these begins or ends another, or is two of them run together.
type Piece = a | b | aa | ab

test "a search finds a run just where comparing word by word does" (
  said: List<Piece>,
  first: Piece,
  second: Piece,
) {
  words: List<Plain> = said.map(piece => "{piece.name}")
  wanted: [Plain] = ["{first.name}", "{second.name}"]
  expect Searchable(words).has(of(wanted)) == (find(words, wanted) is not none)
}
