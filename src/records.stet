// Reads one trainee's private rows. Each of these takes a Reader, which says whose rows they are
// and shows that src/access.stet has let the caller see them.
part proofs/records

import server/private_rows { Private, Reader }
import ../share/phrases { Phrase, Plain, plain_words }
import ../share/runs { is_in }
import ./exemption
import ./fair_list
import ./habits { Habit }
import ./rows { Answer, Bar, Comment, Opening, TermRequest }
import ./state { State }
import ./walks

pub fn unlocked<T: Copy>(stored: Private<T>, reader: Reader) -> T {
  stored.read(reader) else panic("a private row is saved under its owner's id")
}

pub fn opening(db: State, reader: Reader) -> Opening? {
  unlocked(try db.openings.get(reader.owner), reader)
}

pub data Sent { exercise: Int, answer: Answer }

spec fn saved_answers(db: State, reader: Reader) -> List<Sent> {
  walks.entries_under(db.answers, reader.owner)
    .map(((key, stored)) => Sent { exercise: key.1, answer: unlocked(stored, reader) })
}

pub spec fn in_turn(db: State, reader: Reader) -> List<Sent> { by_turn(saved_answers(db, reader)) }

fn by_turn(take sent: List<Sent>) -> List<Sent> {
  claim is_permutation(result, old sent)
  claim every i in 1..result.size { result[i - 1].answer.turn <= result[i].answer.turn }

  sent.sort_by(it => it.answer.turn)
  sent
}

// In the order that they were sent. A proof can't tell that two walks agree unless it's told which
// list each gives, so this and others here claim that, for privacy.stet.
pub fn answers(db: State, reader: Reader) -> List<Sent> {
  claim identical(result, in_turn(db, reader))
  claim is_permutation(result, saved_answers(db, reader))
  claim every (_, stored) in walks.entries_under(db.answers, reader.owner) {
    stored.owner == reader.owner
  }

  claim every i in 1..result.size { result[i - 1].answer.turn <= result[i].answer.turn }

  by_turn(walks.rows_under(db.answers, reader.owner)
    .map(((key, stored)) => Sent { exercise: key.1, answer: unlocked(stored, reader) }))
}

// What each answer says, in that same order.
pub fn texts(db: State, reader: Reader) -> List<Text> {
  claim identical(result, in_turn(db, reader).map(sent => sent.answer.text))

  answers(db, reader).map(sent => sent.answer.text)
}

// The words in each answer, in that same order.
pub fn spoken(db: State, reader: Reader) -> List<List<Plain>> {
  claim identical(result, in_turn(db, reader).map(sent => plain_words(sent.answer.text)))
  claim every run: List<Plain> {
    result.count(answer => is_in(answer, run)) == fair_list.times_said(db, reader, run)
  }

  history = answers(db, reader)
  found = history.map(sent => plain_words(sent.answer.text))
  proof counts_agree(db, reader, history, found)
  found
}

// The phrases that are exempt for this trainee.
pub fn exempt(db: State, reader: Reader) -> Set<Phrase> {
  exemption.phrases_for(spoken(db, reader), db.term_words())
}

// Every habit, exempt or not, worst first.
pub fn ranked(db: State, reader: Reader) -> List<Habit> {
  said = spoken(db, reader)
  habits.ranked(said, exemption.phrases_for(said, db.term_words()))
}

pub fn requests(db: State, reader: Reader) -> List<TermRequest> {
  walks.rows_under(db.requests, reader.owner).map(((_, stored)) => unlocked(stored, reader))
}

// The comments on one answer, each with its id, oldest first.
pub fn comments(db: State, reader: Reader, exercise: Int) -> List<(Text, Comment)> {
  claim identical(
    result,
    walks.entries_under(db.comments, (reader.owner, exercise))
      .map(((key, stored)) => (key.2, unlocked(stored, reader))),
  )

  walks.rows_under(db.comments, (reader.owner, exercise))
    .map(((key, stored)) => (key.2, unlocked(stored, reader)))
}

// The list that the trainee would get if they opened an answer now.
pub fn fresh_list(db: State, reader: Reader) -> List<Bar> {
  claim fair_list.is_fair(result, db, reader)

  (said, terms) = (spoken(db, reader), db.term_words())
  exempt_now = exemption.phrases_for(said, terms)
  worst = habits.worst(said, exempt_now)
  barred = worst.map(habit => Bar { run: habit.run, count: habit.count() })
  spec listed = worst.map(habit => habit.words)
  prove fair_list.is_worst(listed, said, exempt_now)
  prove fair_list.is_saved_as(barred, listed, db, reader)
  prove every run in listed {
    every term in terms { exemption.is_clear_of(run, term) }
  } by {
    is_clear_of_terms(run, said, terms, exempt_now)
  }

  barred
}

// The list that the trainee's next answer will be checked against, even if it's already open.
pub fn next_barred(db: State, reader: Reader) -> List<Bar> {
  opening(db, reader)?.barred else fresh_list(db, reader)
}
