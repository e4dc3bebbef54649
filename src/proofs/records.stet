// The lemmas that join a trainee's saved rows to the words that habits.stet is given.
part of records

// `history` is the trainee's saved answers, and `found` has the words in each.
spec fn is_history(db: State, reader: Reader, history: [Sent], found: [List<Plain>]) -> Bool {
  is_permutation(history, saved_answers(db, reader))
    and (every (_, stored) in walks.entries_under(db.answers, reader.owner) {
      stored.owner == reader.owner
    })
    and found.size == history.size
    and every i, sent in history {
      plain_words(sent.answer.text) returns _ and identical(found[i], plain_words(sent.answer.text))
    }
}

proof fn counts_agree(db: State, reader: Reader, history: [Sent], found: [List<Plain>]) {
  require is_history(db, reader, history, found)
  claim every run: List<Plain> {
    found.count(answer => is_in(answer, run)) == fair_list.times_said(db, reader, run)
  }

  own = walks.entries_under(db.answers, reader.owner)
  saved = saved_answers(db, reader)
  prove every run: List<Plain> {
    found.count(answer => is_in(answer, run))
      == history.count(sent => is_in(plain_words(sent.answer.text), run))
  }

  prove every run: List<Plain> {
    saved.count(sent => is_in(plain_words(sent.answer.text), run))
      == history.count(sent => is_in(plain_words(sent.answer.text), run))
  }

  prove every run: List<Plain> {
    saved.count(sent => is_in(plain_words(sent.answer.text), run))
      == own.count(((_, stored)) => fair_list.contains(stored, reader, run))
  }

  prove every run: List<Plain> {
    fair_list.times_said(db, reader, run)
      == own.count(((_, stored)) => fair_list.contains(stored, reader, run))
  }
}
