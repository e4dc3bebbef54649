// Reads one trainee's private rows. Each of these takes a Reader, which says whose rows they are
// and shows that src/access.stet has let the caller see them.
part proofs/records

import server/private_rows { Private, Reader }
import ../share/phrases { Phrase, Plain, phrases_in, plain_words }
import ./exemption
import ./fair_list
import ./habits
import ./rows { Answer, Bar, Comment, Opening, TermRequest }
import ./state { State }
import ./walks

pub fn unlocked<T: Copy>(stored: Private<T>, reader: Reader) -> T {
  stored.read(reader) else panic("a private row is saved under its owner's id")
}

pub fn opening(db: State, reader: Reader) -> Opening? {
  unlocked(try db.openings.get(reader.owner), reader)
}

pub data Sent { exercise: Int, answer: Answer }

spec fn saved_answers(db: State, reader: Reader) -> List<Sent> {
  walks.entries_under(db.answers, reader.owner)
    .map(((key, stored)) => Sent { exercise: key.1, answer: unlocked(stored, reader) })
}

pub spec fn in_turn(db: State, reader: Reader) -> List<Sent> { by_turn(saved_answers(db, reader)) }

fn by_turn(take sent: List<Sent>) -> List<Sent> {
  claim is_permutation(result, old sent)
  claim every i in 1..result.size { result[i - 1].answer.turn <= result[i].answer.turn }

  sent.sort_by(it => it.answer.turn)
  sent
}

// In the order that they were sent. A proof can't tell that two walks agree unless it's told which
// list each gives, so this and others here claim that, for privacy.stet.
pub fn answers(db: State, reader: Reader) -> List<Sent> {
  claim identical(result, in_turn(db, reader))
  claim is_permutation(result, saved_answers(db, reader))
  claim every (_, stored) in walks.entries_under(db.answers, reader.owner) {
    stored.owner == reader.owner
  }

  claim every i in 1..result.size { result[i - 1].answer.turn <= result[i].answer.turn }

  by_turn(walks.rows_under(db.answers, reader.owner)
    .map(((key, stored)) => Sent { exercise: key.1, answer: unlocked(stored, reader) }))
}

// What each answer says, in that same order.
pub fn texts(db: State, reader: Reader) -> List<Text> {
  claim identical(result, in_turn(db, reader).map(sent => sent.answer.text))

  answers(db, reader).map(sent => sent.answer.text)
}

// The words in each answer, in that same order.
pub fn spoken(db: State, reader: Reader) -> List<List<Plain>> {
  claim identical(result, in_turn(db, reader).map(sent => plain_words(sent.answer.text)))

  answers(db, reader).map(sent => plain_words(sent.answer.text))
}

// The phrases that are exempt for this trainee.
pub fn exempt(db: State, reader: Reader) -> Set<Phrase> {
  exemption.phrases_for(spoken(db, reader), db.term_words())
}

// The phrases in each answer, in that same order.
pub fn said(db: State, reader: Reader) -> List<Set<Phrase>> {
  claim identical(result, in_turn(db, reader).map(sent => phrases_in(sent.answer.text)))
  claim every phrase: Phrase {
    result.count(answer => answer.has(phrase)) == fair_list.times_said(db, reader, phrase)
  }

  claim every one: Phrase {
    every other: Phrase {
      if habits.last_with(result, one) >= habits.last_with(result, other) {
        fair_list.is_as_recent(db, reader, one, other)
      }
    }
  }

  history = answers(db, reader)
  found = history.map(sent => phrases_in(sent.answer.text))
  proof counts_agree(db, reader, history, found)
  proof orders_agree(db, reader, history, found)
  found
}

pub fn requests(db: State, reader: Reader) -> List<TermRequest> {
  walks.rows_under(db.requests, reader.owner).map(((_, stored)) => unlocked(stored, reader))
}

// The comments on one answer, each with its id, oldest first.
pub fn comments(db: State, reader: Reader, exercise: Int) -> List<(Text, Comment)> {
  claim identical(
    result,
    walks.entries_under(db.comments, (reader.owner, exercise))
      .map(((key, stored)) => (key.2, unlocked(stored, reader))),
  )

  walks.rows_under(db.comments, (reader.owner, exercise))
    .map(((key, stored)) => (key.2, unlocked(stored, reader)))
}

// The list that the trainee would get if they opened an answer now.
pub fn fresh_list(db: State, reader: Reader) -> List<Bar> {
  claim fair_list.is_fair(result, db, reader)

  habits.worst(said(db, reader), exempt(db, reader))
    .map(habit => Bar { run: habit.phrase, count: habit.count })
}

// The list that the trainee's next answer will be checked against, even if it's already open.
pub fn next_barred(db: State, reader: Reader) -> List<Bar> {
  opening(db, reader)?.barred else fresh_list(db, reader)
}
