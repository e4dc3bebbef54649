// A slow, plain model of the rules in NOTES.md, which shares nothing with the code. Its answers,
// terms and runs are in lower case, with no punctuation and with one space between words.

// With only three words, generated answers are full of repeats and ties.
pub type SampleWord = gone | out | shot

pub fn written(words: [SampleWord]) -> Text { words.map(word => word.name).join(" ") }

pub fn has(text: Str, run: Str) -> Bool { " {text} ".contains(" {run} ") }

pub fn size_of(run: Str) -> Int { run.words().list().size }

// Every `size` words in a row, in order.
pub fn runs_in(text: Str, size: Int) -> List<Text> {
  words = text.words().list()
  List.filled_by(max(0, words.size - size + 1), i => words[i..i + size].join(" "))
}

pub fn exempt_phrases(answers: [Text], terms: [Text]) -> Set<Text> {
  said = Set.of(answers.flat_map(answer => runs_in(answer, 3))).keys()
  Set.of(
    terms.flat_map(term => runs_in(term, 3))
      + said.filter(phrase => answers.all(answer => is_always_with_a_term(phrase, answer, terms)))
  )
}

fn is_always_with_a_term(phrase: Str, answer: Str, terms: [Text]) -> Bool {
  var term_words = Set<Int>()
  for term in terms {
    for start, run in runs_in(answer, size_of(term)) {
      if run != term { continue }
      for word in start..start + size_of(term) { term_words.add(word) }
    }
  }

  for at, said in runs_in(answer, 3) {
    if said == phrase and not [at, at + 1, at + 2].any(word => term_words.has(word)) {
      return false
    }
  }

  true
}

pub fn catchphrases(answers: [Text], terms: [Text]) -> Set<Text> {
  exempt = exempt_phrases(answers, terms)
  var found = Set<Text>()
  for phrase in Set.of(answers.flat_map(answer => runs_in(answer, 3))) {
    with_it = answers.filter(answer => has(answer, phrase))
    if with_it.size >= 2 { found.add(catchphrase(phrase, with_it, exempt)) }
  }

  found
}

// This tries every run in the first answer, at each size until there's none.
fn catchphrase(phrase: Str, with_it: [Text], exempt: Set<Text>) -> Text {
  var longest = "{phrase}"
  loop {
    longer = runs_in(with_it[0], size_of(longest) + 1).first_where(run => {
      has(run, phrase)
        and with_it.all(answer => has(answer, run))
        and runs_in(run, 3).all(other => exempt.has(other) == exempt.has(phrase))
    })

    longest = longer else return longest
  }
}

// Every habit with its count, worst first.
pub fn habits(answers: [Text], terms: [Text]) -> List<(Text, Int)> {
  var found = List<(Int, Int, Int, Text)>()
  for run in catchphrases(answers, terms) {
    latest = answers.find_last_where(answer => has(answer, run)) else panic("it was said")
    found.push((-answers.count(answer => has(answer, run)), -latest, -size_of(run), run))
  }

  found.sorted().map(((minus_count, _, _, run)) => (run, -minus_count))
}

pub fn list(answers: [Text], terms: [Text]) -> List<(Text, Int)> {
  exempt = exempt_phrases(answers, terms)
  habits(answers, terms)
    .filter(((run, _)) => not runs_in(run, 3).any(phrase => exempt.has(phrase)))
    .first_items(5)
}

// The words round the term's first place, which is in brackets. The answer has to have it.
pub fn example(answer: Str, term: Str) -> Text {
  (head, tail) = " {answer} ".cut_text(" {term} ")
  (before, after) = (runs_in(head, 1), runs_in(tail else panic("it has the term"), 1))
  shown = before[max(0, before.size - 5)..] + ["[{term}]"] + after.first_items(5)
  "{if before.size > 5 { "…" } else { "" }}{shown.join(" ")}{if after.size > 5 { "…" } else { "" }}"
}

// Cuts each of these to a term of two to four words.
pub fn terms_from(drawn: [[SampleWord; 4]]) -> List<Text> {
  List.filled_by(min(drawn.size, 3), i => written(drawn[i][..2 + (i + drawn.size) % 3]))
}
