// Runs of words, such as a term or a habit, and where they're said.
part proofs/runs

import ./phrases { Phrase, Plain }

// Any number of words in their plain form, with one space between them. Like a Phrase, which is a
// run of three, it's only for comparing.
pub type Run = Text

pub fn of(words: [Plain]) -> Run { words.join(" ") }

pub fn words_in(run: Run) -> List<Plain> {
  claim result == run.parts(' ')

  run.split(' ').list().map(word => "{word}")
}

// So a saved run stands for just the words that it was made of.
pub proof fn reads_back(words: [Plain]) {
  require words.size > 0
  claim words.join(" ").parts(' ') == words

  if words.size > 1 {
    reads_back(words[..words.size - 1])
    parts_join(words[..words.size - 1].join(" "), ' ', words[words.size - 1])
  }
}

// Every three words in a row from the run.
pub fn phrases_in(run: Run) -> List<Phrase> {
  spec words = run.parts(' ')
  claim result.size == max(0, words.size - 2)
  claim every i, phrase in result { phrase == words[i] + " " + words[i + 1] + " " + words[i + 2] }

  phrases.among(words_in(run))
}

pub spec fn is_at(words: [Plain], part: [Plain], at: Int) -> Bool {
  0 <= at <= words.size - part.size and words[at..at + part.size] == part
}

// Whether `part` is somewhere in `words`, word for word.
pub spec fn is_in(words: [Plain], part: [Plain]) -> Bool {
  any at in 0..=words.size { is_at(words, part, at) }
}

pub proof fn is_in_what_has_it(words: [Plain], middle: [Plain], part: [Plain]) {
  require is_in(words, middle), is_in(middle, part)
  claim is_in(words, part)

  prove every outer in 0..=words.size {
    every inner in 0..=middle.size {
      if is_at(words, middle, outer) and is_at(middle, part, inner) { is_in(words, part) }
    }
  } by {
    prove is_at(words, part, outer + inner)
  }
}

// The first place where `part` is in `words`.
pub fn find(words: [Plain], part: [Plain]) -> Size? {
  claim (result is none) == not is_in(words, part)
  claim if result is some(first) {
    is_at(words, part, first) and every at in 0..first { not is_at(words, part, at) }
  }

  for at in 0..words.size + 1 {
    invariant every before in 0..at { not is_at(words, part, before) }

    if words[at..].starts_with(part) { return at }
  }

  none
}

// Whether either has the other in it, in whole words.
pub fn are_nested(one: Run, other: Run) -> Bool {
  claim result
    == (is_in(one.parts(' '), other.parts(' ')) or is_in(other.parts(' '), one.parts(' ')))

  (ones, others) = (words_in(one), words_in(other))
  find(ones, others) is not none or find(others, ones) is not none
}

// Some words, ready to be searched for many runs. Each has a space on both sides, so a search for
// bytes finds only whole words. That's several times as fast as `find`, however the words repeat.
pub type Searchable { spaced: Text, pub readonly words: ProofOnly<List<Plain>> }
  claim is_spaced(@spaced, @words)

pub fn Searchable.new(words: [Plain]) -> Searchable {
  claim result.words == words

  var spaced = " "
  for done, word in words {
    proof add_word(spaced, words[..done], word)
    spaced.add("{word} ")
  }

  Searchable { spaced, words: proof_only(words) }
}

pub fn Searchable.has(self, run: Run) -> Bool {
  claim result == is_in(@words, words_in(run))

  proof finds_whole_words(@spaced, @words, words_in(run), run)
  @spaced.contains(" {run} ")
}
