// Who may see and do what. An export that's only for coaches takes `Staff`, and the rest ask here.
import calls
import server/backend { User }
import server/private_rows { Reader }
import ./records
import ./roles { Role }
import ./rows { Comment, TermRequest }
import ./state { State }

pub fn is_coach(user: User) -> Bool { user.role >= Role.coach.rank() }

// The only way for a query or a mutation to look at a trainee's work.
pub fn reader_for(user: User, trainee_id: Str) -> Reader {
  claim succeeds == (user.id == trainee_id or user.role >= 1)
  claim if succeeds { result.owner == trainee_id }

  if user.id != trainee_id and not is_coach(user) { fail calls.not_found() }
  private_rows.read_as(trainee_id)
}

pub fn own_reader(user: User) -> Reader { reader_for(user, user.id) }

// A Reader for each trainee whose answer to this exercise the user may see.
pub fn readers_of_answers_to(db: State, user: User, exercise: Int) -> List<Reader> {
  if not is_coach(user) { return [own_reader(user)] }
  keys = db.answers.all_with_key(it => it.exercise, exercise).keys()
  keys.map(((trainee_id, _)) => reader_for(user, trainee_id))
}

// The same, for their answers to any exercise.
pub fn readers_of_answers(db: State, user: User) -> List<Reader> {
  if not is_coach(user) { return [own_reader(user)] }
  trainee_ids = Set.of(db.answers.all().keys().map(((trainee_id, _)) => trainee_id)).keys()
  trainee_ids.map(trainee_id => reader_for(user, trainee_id))
}

// Every request that the user may see, with its key.
pub fn visible_requests(db: State, user: User) -> List<((Text, Text), TermRequest)> {
  claim if succeeds {
    every (key, request) in result {
      db.requests.row(key) is some(stored) and stored.read(private_rows.read_as(key.0)) == request
    }
  }

  visible = if is_coach(user) { db.requests.all() } else { db.requests.all().under(user.id) }
  visible.to_list().map(((key, stored)) => (key, records.unlocked(stored, reader_for(user, key.0))))
}

pub fn check_may_answer(user: User) {
  if is_coach(user) {
    fail calls.forbidden("The exercises are for trainees to answer.")
  }
}

pub fn is_author(user_id: Str, comment: Comment) -> Bool { comment.author_id == user_id }
