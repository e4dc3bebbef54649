// Which phrases the cricket terms make exempt for one trainee. Each function takes the words in
// each of their answers, and in each term.
import ../share/phrases { Phrase, Plain }
import ../share/runs { is_at }

// The rule in NOTES.md, which the claims are judged by.
pub spec fn is_exempt(phrase: Phrase, answers: [List<Plain>], terms: [List<Plain>]) -> Bool {
  (any term in terms { has_phrase(term, phrase) })
    or ((any answer in answers { has_phrase(answer, phrase) }) and every answer in answers {
      every at in 0..answer.size - 2 {
        if phrase_at(answer, at) == phrase {
          any word in at..at + 3 { is_in_a_term(answer, word, terms) }
        }
      }
    })
}

pub spec fn phrase_at(words: [Plain], at: Int) -> [u8] {
  "{words[at]} {words[at + 1]} {words[at + 2]}"
}

pub spec fn has_phrase(words: [Plain], phrase: Phrase) -> Bool {
  any at in 0..words.size - 2 { phrase_at(words, at) == phrase }
}

// Whether the answer's word at this position is part of a term that's said in full.
spec fn is_in_a_term(answer: [Plain], word: Int, terms: [List<Plain>]) -> Bool {
  any term in terms {
    any start in 0..=word { is_at(answer, term, start) and word < start + term.size }
  }
}

pub fn phrases_for(answers: [List<Plain>], terms: [List<Plain>]) -> Set<Phrase> {
  claim every phrase: Phrase { result.has(phrase) == is_exempt(phrase, answers, terms) }

  by_first_word = terms.group_by(term => term.first())
  var with_a_term = Set<Phrase>(), without = Set<Phrase>()
  for answer in answers {
    in_a_term = words_in_terms(answer, by_first_word)
    for at, phrase in take phrases.among(answer) {
      if in_a_term[at..at + 3].has(true) { with_a_term.add(phrase) } else { without.add(phrase) }
    }
  }

  Set.of(
    terms.flat_map(term => phrases.among(term))
      + with_a_term.keys().filter(phrase => not without.has(phrase))
  )
}

// For each of the answer's words, whether it's part of a term that's said in full.
fn words_in_terms(answer: [Plain], by_first_word: Map<Plain?, List<List<Plain>>>) -> List<Bool> {
  var found = List<Bool>(), terms_end = 0
  for at, word in answer {
    if by_first_word.get(word) is some(terms) {
      for term in terms {
        if is_at(answer, term, at) { terms_end = max(terms_end, at + term.size) }
      }
    }

    found.push(at < terms_end)
  }

  found
}
