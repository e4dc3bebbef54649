// Sent answers, as their trainee and the coaches read them.
import server/backend { User }
import server/private_rows { Reader }
import ../share/phrases { Phrase, phrases_in }
import ./access
import ./account
import ./exercises { Exercise }
import ./habits
import ./records
import ./rows { Bar }
import ./state { State }

pub data Comment { key id: Text, author: Text, text: Text, written_at: Moment, may_remove: Bool }

// `repeats` are those of its `phrase_count` phrases that the trainee had used before.
pub data Reading {
  trainee_id: Text,
  trainee_name: Text,
  exercise: Exercise,
  text: Text,
  sent_at: Moment,
  barred: List<Bar>,
  repeats: List<Phrase>,
  phrase_count: Int,
  comments: List<Comment>,
}

// A coach gets everyone's answers, oldest first, and a trainee gets just their own.
export query answers_to(user: User, db: State, exercise: Int) -> List<Reading> {
  access.readers_of_answers_to(db, user, exercise)
    .flat_map(reader => readings(db, user, reader).filter(it => it.exercise.number == exercise))
    .sorted_by(reading => reading.sent_at)
}

// One trainee's answers, in the order that they were sent.
pub fn readings(db: State, user: User, reader: Reader) -> List<Reading> {
  history = records.answers(db, reader)
  said = history.map(sent => phrases_in(sent.answer.text))
  repeats = habits.repeats(said, db.exempt_phrases())
  List.filled_by(history.size, i => {
    records.Sent { exercise, answer } = history[i]
    Reading {
      trainee_id: reader.owner,
      trainee_name: account.name_of(db, reader.owner),
      exercise: exercises.find(db, exercise),
      text: answer.text,
      sent_at: answer.sent_at,
      barred: answer.barred,
      repeats: repeats[i],
      phrase_count: said[i].size,
      comments: comments_on(db, user, reader, exercise),
    }
  })
}

fn comments_on(db: State, user: User, reader: Reader, exercise: Int) -> List<Comment> {
  records.comments(db, reader, exercise).map(((id, saved)) => Comment {
    id,
    author: account.name_of(db, saved.author_id),
    text: saved.text,
    written_at: saved.written_at,
    may_remove: access.is_coach(user) and access.is_author(user.id, saved),
  })
}
