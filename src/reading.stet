// Sent answers, as their trainee and the coaches read them.
import server/backend { User }
import server/private_rows { Reader }
import ../share/phrases { Phrase, Plain, phrases_in, plain_words }
import ./access
import ./account
import ./exemption
import ./exercises { Exercise }
import ./records { Sent }
import ./repeats
import ./rows
import ./state { State }
import ./wordings { WordedBar }

pub data Comment { key id: Text, author: Text, text: Text, written_at: Moment, may_remove: Bool }

// `repeats` are those of its `phrase_count` phrases that the trainee had used before.
pub data Reading {
  trainee_id: Text,
  trainee_name: Text,
  exercise: Exercise,
  text: Text,
  sent_at: Moment,
  barred: List<WordedBar>,
  repeats: List<Phrase>,
  phrase_count: Int,
  comments: List<Comment>,
} where repeats.size <= phrase_count

// A coach gets everyone's answers, oldest first, and a trainee gets just their own.
export query answers_to(user: User, db: State, exercise: Int) -> List<Reading> {
  readers = access.readers_of_answers_to(db, user, exercise)
  only_to(exercise, readers.map(reader => readings(db, user, reader)))
}

fn only_to(exercise: Int, by_trainee: [List<Reading>]) -> List<Reading> {
  by_trainee
    .flat_map(answers => answers.filter(it => it.exercise.number == exercise))
    .sorted_by(reading => reading.sent_at)
}

// Whether each reading has its answer's text, with the right repeats and count of phrases.
spec fn are_scored(found: [Reading], history: [Sent], terms: [List<Plain>]) -> Bool {
  opaque

  said = history.map(sent => phrases_in(sent.answer.text))
  exempt = exemption.phrases_for(history.map(sent => plain_words(sent.answer.text)), terms)
  found.size == history.size and every i, reading in found {
    reading.text == history[i].answer.text
      and reading.phrase_count == said[i].size
      and repeats.are_repeats(reading.repeats, said[i], said[..i], exempt)
  }
}

// One trainee's answers, in the order that they were sent.
pub fn readings(db: State, user: User, reader: Reader) -> List<Reading> {
  claim if succeeds {
    are_scored(result, records.in_turn(db, reader), db.term_words())
  }

  history = records.answers(db, reader)
  readings_of(
    trainee_id: reader.owner,
    trainee_name: account.name_of(db, reader.owner),
    history: history,
    answered: history.map(sent => exercises.find(db, sent.exercise)),
    threads: history.map(sent => comments_on(db, user, reader, sent.exercise)),
    terms: db.term_words(),
  )
}

// `answered` and `threads` have each answer's exercise and its comments. This isn't given the
// State, so privacy.stet needn't look inside it.
fn readings_of(
  trainee_id: Str,
  trainee_name: Str,
  history: [Sent],
  answered: [Exercise],
  threads: [List<Comment>],
  terms: [List<Plain>],
) -> List<Reading> {
  claim are_scored(result, history, terms)

  spoken = history.map(sent => plain_words(sent.answer.text))
  said = spoken.map(words => Set.of(phrases.among(words)))
  repeated = repeats.in_each(said, exemption.phrases_for(spoken, terms))
  typed = wordings.first_in(
    history.map(sent => sent.answer.text),
    history.flat_map(sent => rows.runs_on(sent.answer.barred)),
  )
  List.filled_by(history.size, i => {
    answer = history[i].answer
    Reading {
      trainee_id,
      trainee_name,
      exercise: answered[i],
      text: answer.text,
      sent_at: answer.sent_at,
      barred: wordings.with_wordings(answer.barred, typed),
      repeats: repeated[i],
      phrase_count: said[i].size,
      comments: threads[i],
    }
  })
}

pub fn comments_on(db: State, user: User, reader: Reader, exercise: Int) -> List<Comment> {
  records.comments(db, reader, exercise).map(((id, saved)) => Comment {
    id,
    author: account.name_of(db, saved.author_id),
    text: saved.text,
    written_at: saved.written_at,
    may_remove: access.is_coach(user) and access.is_author(user.id, saved),
  })
}
