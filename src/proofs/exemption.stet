// The lemmas behind `terms_are_left_alone`.
part of exemption

// No word has a space in it, so a phrase can only be cut into words one way.
proof fn same_phrase_same_words(one: [Plain], at: Int, other: [Plain], other_at: Int) {
  require 0 <= at < one.size - 2, 0 <= other_at < other.size - 2
  require phrase_at(one, at) == phrase_at(other, other_at)
  claim one[at..at + 3] == other[other_at..other_at + 3]

  prove one[at..at + 3].join(" ") == phrase_at(one, at)
  prove other[other_at..other_at + 3].join(" ") == phrase_at(other, other_at)

  runs.reads_back(one[at..at + 3])
  runs.reads_back(other[other_at..other_at + 3])
}

proof fn a_term_exempts_a_phrase(
  run: [Plain],
  term: List<Plain>,
  start: Int,
  answers: [List<Plain>],
  terms: [List<Plain>],
) {
  require run.size >= 3 and any answer in answers { is_in(answer, run) }
  require terms.has(term), term.size >= 2, is_at(run, term, start)

  spec first = min(start, run.size - 3)
  claim is_exempt(phrase_at(run, first), answers, terms)

  if term.size >= 3 {
    prove phrase_at(term, 0) == phrase_at(run, first)
    prove has_phrase(term, phrase_at(run, first))
  } else {
    prove every answer in answers {
      every at in 0..answer.size - 2 {
        if phrase_at(answer, at) == phrase_at(run, first) { touches_a_term(answer, at, terms) }
      }
    } by {
      same_phrase_same_words(answer, at, run, first)
      prove is_at(answer, term, at + start - first)
      prove is_in_a_term(answer, at + start - first, terms)
    }

    prove every answer in answers {
      every at in 0..=answer.size {
        if is_at(answer, run, at) { is_said(phrase_at(run, first), answers, terms, true) }
      }
    } by {
      prove phrase_at(answer, at + first) == phrase_at(run, first)
      prove touches_a_term(answer, at + first, terms)
    }
  }
}
