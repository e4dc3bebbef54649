// What a coach says about an answer. reading.stet shows the comments with their answer.
import calls
import server/backend { Staff, Tx, User }
import server/private_rows { Private }
import ./access
import ./records
import ./rows { Comment, Remark }
import ./state { State }

export mutation add(
  _: Staff,
  edit db: State,
  edit tx: Tx,
  trainee_id: Text,
  exercise: Int,
  text: Remark,
) {
  if not db.answers.has((trainee_id, exercise)) { fail calls.not_found("There's no such answer.") }
  comment = Comment { author_id: tx.user_id, text, written_at: tx.now }
  db.comments.insert((trainee_id, exercise, tx.new_id()), Private(trainee_id, comment))
}

// A comment can't be edited, so its id is enough to say what the coach saw.
export mutation remove(
  staff: Staff,
  edit db: State,
  edit tx: Tx,
  trainee_id: Text,
  exercise: Int,
  id: Text,
) {
  stored = db.comments.get((trainee_id, exercise, id)) else return
  comment = records.unlocked(stored, access.reader_for(User.of_staff(staff), trainee_id))
  if not access.is_author(tx.user_id, comment) {
    fail calls.forbidden("Only the coach who wrote a comment can remove it.")
  }

  db.comments.remove((trainee_id, exercise, id))
}
