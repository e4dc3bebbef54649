// What's waiting for someone when they sign in.
import server/backend { User }
import server/private_rows { Reader }
import ./access
import ./account
import ./exercises { Exercise }
import ./records
import ./state { AnswerKey, State }
import ./walks

pub type Home = trainee(TraineeHome) | coach(CoachHome)

export query overview(user: User, db: State) -> Home {
  if access.is_coach(user) { :coach(coach_home(db)) } else { :trainee(trainee_home(db, user)) }
}

// ## For a trainee

pub type Stage = to_do | open | sent(comments: Int)
pub data Assignment { exercise: Exercise, stage: Stage }
pub data Feedback { key id: Text, exercise: Int, author: Text, text: Text, written_at: Moment }
pub data TraineeHome { assignments: List<Assignment>, latest_feedback: List<Feedback> }

const feedback_shown = 3

// The answer that's open, or else the first exercise that has none.
export query up_next(user: User, db: State) -> Assignment? {
  all = assignments(db, access.own_reader(user))
  if all.first_where(it => it.stage is :open) is some(open) { return open }
  all.first_where(it => it.stage is :to_do)
}

fn trainee_home(db: State, user: User) -> TraineeHome {
  reader = access.own_reader(user)
  TraineeHome { assignments: assignments(db, reader), latest_feedback: latest_feedback(db, reader) }
}

pub fn assignments(db: State, reader: Reader) -> List<Assignment> {
  opened = records.opening(db, reader)?.exercise
  exercises.all(db).map(exercise => {
    key: AnswerKey = (reader.owner, exercise.number)
    stage: Stage = if db.answers.has(key) {
      :sent(records.comments(db, reader, exercise.number).size)
    } else if opened == exercise.number {
      :open
    } else {
      :to_do
    }

    Assignment { exercise, stage }
  })
}

pub fn latest_feedback(db: State, reader: Reader) -> List<Feedback> {
  answered = walks.rows_under(db.answers, reader.owner).map(((key, _)) => key.1)
  newest(answered.map(exercise => feedback_on(db, reader, exercise)))
}

fn feedback_on(db: State, reader: Reader, exercise: Int) -> List<Feedback> {
  records.comments(db, reader, exercise).map(((id, comment)) => Feedback {
    id,
    exercise,
    author: account.name_of(db, comment.author_id),
    text: comment.text,
    written_at: comment.written_at,
  })
}

fn newest(by_answer: [List<Feedback>]) -> List<Feedback> {
  var found = by_answer.flat_map(feedback => feedback)
  found.sort_by(feedback => feedback.written_at)
  found.reverse()
  found.truncate(feedback_shown)
  found
}

// ## For a coach

// `uncommented` names the trainees whose answers have no comment yet.
pub data Turnout { exercise: Exercise, answers: Int, uncommented: List<Text> }

// The newest exercise comes first.
pub data CoachHome { turnouts: List<Turnout> }

fn coach_home(db: State) -> CoachHome {
  CoachHome { turnouts: exercises.all(db).reversed().map(exercise => turnout(db, exercise)) }
}

fn turnout(db: State, exercise: Exercise) -> Turnout {
  keys = db.answers.all_with_key(it => it.exercise, exercise.number).keys()
  uncommented = keys
    .filter(key => db.comments.count_under(key) == 0)
    .map(((trainee_id, _)) => account.name_of(db, trainee_id))
  Turnout { exercise, answers: keys.size, uncommented: uncommented.sorted() }
}
