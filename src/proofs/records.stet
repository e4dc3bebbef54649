// The lemmas that join a trainee's saved rows to the words that habits.stet is given.
part of records

// `history` is the trainee's saved answers, and `found` has the words in each.
spec fn is_history(db: State, reader: Reader, history: [Sent], found: [List<Plain>]) -> Bool {
  is_permutation(history, saved_answers(db, reader))
    and (every (_, stored) in walks.entries_under(db.answers, reader.owner) {
      stored.owner == reader.owner
    })
    and found.size == history.size
    and every i, sent in history {
      plain_words(sent.answer.text) returns _ and identical(found[i], plain_words(sent.answer.text))
    }
}

proof fn counts_agree(db: State, reader: Reader, history: [Sent], found: [List<Plain>]) {
  require is_history(db, reader, history, found)
  claim every run: List<Plain> {
    found.count(answer => is_in(answer, run)) == fair_list.times_said(db, reader, run)
  }

  own = walks.entries_under(db.answers, reader.owner)
  saved = saved_answers(db, reader)
  prove every run: List<Plain> {
    found.count(answer => is_in(answer, run))
      == history.count(sent => is_in(plain_words(sent.answer.text), run))
  }

  prove every run: List<Plain> {
    saved.count(sent => is_in(plain_words(sent.answer.text), run))
      == history.count(sent => is_in(plain_words(sent.answer.text), run))
  }

  prove every run: List<Plain> {
    saved.count(sent => is_in(plain_words(sent.answer.text), run))
      == own.count(((_, stored)) => fair_list.contains(stored, reader, run))
  }

  prove every run: List<Plain> {
    fair_list.times_said(db, reader, run)
      == own.count(((_, stored)) => fair_list.contains(stored, reader, run))
  }
}

proof fn is_clear_of_terms(
  run: [Plain],
  said: [List<Plain>],
  terms: [List<Plain>],
  exempt_now: Set<Phrase>,
) {
  require every phrase: Phrase {
    exempt_now.has(phrase) == exemption.is_exempt(phrase, said, terms)
  }

  require every answer in said { exemption.are_phrases(answer) }
  require run.size >= 3, said.count(answer => is_in(answer, run)) >= 2
  require habits.has_no_exempt_phrase(run, exempt_now)
  claim every term in terms { exemption.is_clear_of(run, term) }

  prove any answer in said { is_in(answer, run) }
  prove every answer in said {
    every start in 0..=answer.size {
      if runs.is_at(answer, run, start) { exemption.are_phrases(run) }
    }
  } by {
    prove every at in 0..run.size - 2 {
      exemption.phrase_at(run, at) == exemption.phrase_at(answer, start + at)
    }
  }

  prove exemption.are_phrases(run)
  prove every at in 0..run.size - 2 {
    not exemption.is_exempt(exemption.phrase_at(run, at), said, terms)
  }

  exemption.terms_are_left_alone(run, said, terms)
}
