// Which phrases the cricket terms make exempt for one trainee. Each function takes the words in
// each of their answers, and in each term.
part proofs/exemption

import ../share/phrases { Phrase, Plain }
import ../share/runs { is_at, is_in }

// The rule in NOTES.md, which the claims are judged by.
pub spec fn is_exempt(phrase: Phrase, answers: [List<Plain>], terms: [List<Plain>]) -> Bool {
  (any term in terms { has_phrase(term, phrase) })
    or (is_said(phrase, answers, terms, with_term: true)
      and not is_said(phrase, answers, terms, with_term: false))
}

// Whether there's a place where the phrase is said with a word of a term, or else without one.
spec fn is_said(
  phrase: Phrase,
  answers: [List<Plain>],
  terms: [List<Plain>],
  with_term: Bool,
) -> Bool {
  any answer in answers {
    any at in 0..answer.size - 2 {
      phrase_at(answer, at) == phrase and touches_a_term(answer, at, terms) == with_term
    }
  }
}

spec fn touches_a_term(answer: [Plain], at: Int, terms: [List<Plain>]) -> Bool {
  is_in_a_term(answer, at, terms)
    or is_in_a_term(answer, at + 1, terms)
    or is_in_a_term(answer, at + 2, terms)
}

pub spec fn phrase_at(words: [Plain], at: Int) -> [u8] {
  "{words[at]} {words[at + 1]} {words[at + 2]}"
}

// A proof's text can be any length, so it has to be told that each of these fits in a Phrase.
pub spec fn are_phrases(words: [Plain]) -> Bool {
  every at in 0..words.size - 2 { phrase_at(words, at).size <= Size.max_items() }
}

pub spec fn has_phrase(words: [Plain], phrase: Phrase) -> Bool {
  any at in 0..words.size - 2 { phrase_at(words, at) == phrase }
}

// Whether the answer's word at this position is part of a term that's said in full.
spec fn is_in_a_term(answer: [Plain], word: Int, terms: [List<Plain>]) -> Bool {
  opaque

  any term in terms {
    any start in 0..=word { is_at(answer, term, start) and word < start + term.size }
  }
}

// What the terms are for. Nothing that's said, and has no exempt phrase, has a whole term in it or
// three words in a row from one.
pub proof fn terms_are_left_alone(run: [Plain], answers: [List<Plain>], terms: [List<Plain>]) {
  require run.size >= 3 and any answer in answers { is_in(answer, run) }
  require every at in 0..run.size - 2 { not is_exempt(phrase_at(run, at), answers, terms) }
  claim every term in terms { is_clear_of(run, term) } by {
    if term.size >= 2 {
      prove every at in 0..=run.size { not is_at(run, term, at) } by {
        if is_at(run, term, at) { a_term_exempts_a_phrase(run, term, at, answers, terms) }
      }
    }
  }
}

pub spec fn is_clear_of(run: [Plain], term: [Plain]) -> Bool {
  (term.size < 2 or not is_in(run, term)) and every at in 0..run.size - 2 {
    every from in 0..term.size - 2 { run[at..at + 3] != term[from..from + 3] }
  }
}

pub fn phrases_for(answers: [List<Plain>], terms: [List<Plain>]) -> Set<Phrase> {
  claim every phrase: Phrase { result.has(phrase) == is_exempt(phrase, answers, terms) }
  claim every answer in answers { are_phrases(answer) }

  by_first_word = terms.group_by(term => term.first())
  var with_a_term = Set<Phrase>(), without = Set<Phrase>()
  for position, answer in answers {
    invariant every phrase: Phrase {
      with_a_term.has(phrase) == is_said(phrase, answers[..position], terms, true)
        and without.has(phrase) == is_said(phrase, answers[..position], terms, false)
    }

    invariant every done in answers[..position] { are_phrases(done) }

    in_a_term = words_in_terms(answer, by_first_word, proof_only(terms))
    said = phrases.among(answer)
    prove every at, phrase in said { phrase == phrase_at(answer, at) }
    prove every phrase in said { phrase.size <= Size.max_items() }
    prove every at in 0..answer.size - 2 { phrase_at(answer, at).size == said[at].size }
    prove are_phrases(answer)
    for at, phrase in take said {
      invariant every it: Phrase {
        with_a_term.has(it)
          == (is_said(it, answers[..position], terms, true) or any done in 0..at {
            phrase_at(answer, done) == it and touches_a_term(answer, done, terms)
          })
      }

      invariant every it: Phrase {
        without.has(it)
          == (is_said(it, answers[..position], terms, false) or any done in 0..at {
            phrase_at(answer, done) == it and not touches_a_term(answer, done, terms)
          })
      }

      prove phrase == phrase_at(answer, at)
      prove in_a_term[at..at + 3].has(true) == touches_a_term(answer, at, terms)
      if in_a_term[at..at + 3].has(true) { with_a_term.add(phrase) } else { without.add(phrase) }
    }
  }

  var exempt = phrases_of(terms)
  for phrase in with_a_term {
    if not without.has(phrase) { exempt.add(phrase) }
  }

  exempt
}

fn phrases_of(terms: [List<Plain>]) -> Set<Phrase> {
  claim every phrase: Phrase {
    result.has(phrase) == any term in terms { has_phrase(term, phrase) }
  }

  Set.of(terms.flat_map(term => phrases.among(term)))
}

// For each of the answer's words, whether it's part of a term that's said in full.
fn words_in_terms(
  answer: [Plain],
  by_first_word: Map<Plain?, List<List<Plain>>>,
  terms: ProofOnly<[List<Plain>]>,
) -> List<Bool> {
  proved require every term in terms {
    by_first_word.get(term.first()) is some(group) and group.has(term)
  }

  proved require every _, group in by_first_word {
    every term in group { terms.has(term) }
  }

  claim result.size == answer.size
  claim every word, is_in_one in result { is_in_one == is_in_a_term(answer, word, terms) }

  var found = List<Bool>(), terms_end = 0
  for at, word in answer {
    invariant found.size == at
    invariant every done, is_in_one in found { is_in_one == is_in_a_term(answer, done, terms) }
    invariant terms_end == 0 or any term in terms {
      any start in 0..at {
        is_at(answer, term, start) and terms_end == start + term.size
      }
    }

    invariant every term in terms {
      every start in 0..at {
        if term.size > 0 and is_at(answer, term, start) { start + term.size <= terms_end }
      }
    }

    spec was_end = terms_end
    if by_first_word.get(word) is some(group) {
      for tried, term in group {
        invariant terms_end >= was_end
        invariant terms_end == was_end
          or any it in terms { is_at(answer, it, at) and terms_end == at + it.size }
        invariant every it in group[..tried] {
          if is_at(answer, it, at) { at + it.size <= terms_end }
        }

        if answer[at..].starts_with(term) { terms_end = max(terms_end, at + term.size) }
      }
    }

    prove every term in terms {
      if term.size > 0 and is_at(answer, term, at) { term.first() == some(word) }
    }

    prove every term in terms {
      if term.size > 0 and is_at(answer, term, at) { at + term.size <= terms_end }
    }

    prove (at < terms_end) == is_in_a_term(answer, at, terms)
    found.push(at < terms_end)
  }

  found
}
