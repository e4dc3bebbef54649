// The lemmas that join a trainee's saved rows to the phrases that habits.stet is given.
part of records

// `history` is the trainee's saved answers, and `found` has the phrases in each.
spec fn is_history(db: State, reader: Reader, history: [Sent], found: [Set<Phrase>]) -> Bool {
  is_permutation(history, saved_answers(db, reader))
    and (every (_, stored) in walks.entries_under(db.answers, reader.owner) {
      stored.owner == reader.owner
    })
    and found.size == history.size
    and every i, sent in history {
      phrases_in(sent.answer.text) returns _ and identical(found[i], phrases_in(sent.answer.text))
    }
}

proof fn counts_agree(db: State, reader: Reader, history: [Sent], found: [Set<Phrase>]) {
  require is_history(db, reader, history, found)
  claim every phrase: Phrase {
    found.count(answer => answer.has(phrase)) == fair_list.times_said(db, reader, phrase)
  }

  own = walks.entries_under(db.answers, reader.owner)
  saved = saved_answers(db, reader)
  prove every phrase: Phrase {
    found.count(answer => answer.has(phrase))
      == history.count(sent => phrases_in(sent.answer.text).has(phrase))
  }

  prove every phrase: Phrase {
    saved.count(sent => phrases_in(sent.answer.text).has(phrase))
      == history.count(sent => phrases_in(sent.answer.text).has(phrase))
  }

  prove every phrase: Phrase {
    saved.count(sent => phrases_in(sent.answer.text).has(phrase))
      == own.count(((_, stored)) => fair_list.contains(stored, reader, phrase))
  }

  prove every phrase: Phrase {
    fair_list.times_said(db, reader, phrase)
      == own.count(((_, stored)) => fair_list.contains(stored, reader, phrase))
  }
}

proof fn orders_agree(db: State, reader: Reader, history: [Sent], found: [Set<Phrase>]) {
  require is_history(db, reader, history, found)
  require every i in 1..history.size { history[i - 1].answer.turn <= history[i].answer.turn }
  claim every one: Phrase {
    every other: Phrase {
      if habits.last_with(found, one) >= habits.last_with(found, other) {
        fair_list.is_as_recent(db, reader, one, other)
      }
    }
  } by {
    recency_agrees(db, reader, history, found, one, other)
  }
}

proof fn recency_agrees(
  db: State,
  reader: Reader,
  history: [Sent],
  found: [Set<Phrase>],
  one: Phrase,
  other: Phrase,
) {
  require is_history(db, reader, history, found)
  require every i in 1..history.size { history[i - 1].answer.turn <= history[i].answer.turn }
  require habits.last_with(found, one) >= habits.last_with(found, other)
  claim fair_list.is_as_recent(db, reader, one, other)

  prove every (key, stored) in db.answers.entries() {
    if key.0 == reader.owner {
      any i in 0..history.size { identical(stored.read(reader), some(history[i].answer)) }
    }
  }

  last = habits.last_with(found, one)
  prove every (key, stored) in db.answers.entries() {
    if key.0 == reader.owner and fair_list.contains(stored, reader, other) {
      last >= 0 and fair_list.turn(stored, reader) <= history[last].answer.turn
    }
  }

  if last >= 0 {
    saved = saved_answers(db, reader)
    prove any sent in saved { identical(sent, history[last]) }
    prove any (_, stored) in walks.entries_under(db.answers, reader.owner) {
      identical(stored.read(reader), some(history[last].answer))
    }

    prove any (key, stored) in db.answers.entries() {
      key.0 == reader.owner and identical(stored.read(reader), some(history[last].answer))
    }

    prove phrases_in(history[last].answer.text).has(one)
  }
}
