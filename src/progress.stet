// How a trainee's habits have changed over the course.
import fields
import server/backend { User }
import server/private_rows { Reader }
import ../share/barring
import ../share/runs { Run }
import ../share/trend { Score }
import ./access
import ./account { Profile }
import ./habits
import ./reading { Reading }
import ./records
import ./rows { Bar, TermRequest }
import ./state { State }
import ./wordings

// What became of a habit in one answer. It's `barred` if any three of its words in a row were.
pub type Use = said | barred | unsaid

// Where a habit stands for the next answer. One that's exempted while an answer is open is still
// barred from that answer, and so is `exempt_soon`.
pub type Standing = barred | allowed | exempt_soon | exempt

// Whether the trainee has asked for just these words to be exempted.
pub type Request = unasked | waiting | declined

// `uses` has an item for each of the trainee's answers.
pub data Habit {
  run: Run,
  wording: Text,
  count: Int,
  standing: Standing,
  request: Request,
  uses: List<Use>,
}

pub Habit is fields.Fields

// The answers and their scores are in the order that they were sent, and the worst habit is first.
pub data Report {
  trainee: Profile,
  answers: List<Reading>,
  scores: List<Score>,
  habits: List<Habit>,
}

export query mine(user: User, db: State) -> Report { report(db, user, access.own_reader(user)) }

export query of_trainee(user: User, db: State, trainee_id: Text) -> Report {
  report(db, user, access.reader_for(user, trainee_id))
}

fn report(db: State, user: User, reader: Reader) -> Report {
  trainee = account.profile_of(db, reader.owner)
  answers = reading.readings(db, user, reader)
  found = rows_for(
    records.ranked(db, reader),
    answers,
    records.next_barred(db, reader),
    records.requests(db, reader),
  )
  Report { trainee, answers, scores: answers.map(score), habits: found }
}

pub fn score(answer: Reading) -> Score {
  Score {
    exercise: answer.exercise.number,
    repeats: answer.repeats.size,
    phrases: answer.phrase_count,
  }
}

fn rows_for(
  ranked: [habits.Habit],
  answers: [Reading],
  barred: [Bar],
  requests: [TermRequest],
) -> List<Habit> {
  typed = wordings.first_in(answers.map(answer => answer.text), ranked.map(habit => habit.run))
  barred_next = Set.of(barring.phrases_of(rows.runs_on(barred)))
  avoided = answers.map(answer => Set.of(barring.phrases_of(answer.barred.map(bar => bar.run))))
  ranked.map(habit => {
    own_phrases = runs.phrases_in(habit.run)
    Habit {
      run: habit.run,
      wording: typed[habit.run],
      count: habit.count(),
      standing: standing(
        is_barred: own_phrases.any(phrase => barred_next.has(phrase)),
        is_exempt: habit.is_exempt,
      ),
      request: match requests.first_where(asked => asked.run == habit.run) {
        some(asked) => if asked.is_declined { :declined } else { :waiting }
        none => :unasked
      },
      uses: List.filled_by(
        answers.size,
        i => use(
          is_said: habit.said_in.has(i),
          was_barred: own_phrases.any(phrase => avoided[i].has(phrase)),
        ),
      ),
    }
  })
}

table standing(is_barred: Bool, is_exempt: Bool) -> Standing {
  true  | false => :barred
  false | false => :allowed
  true  | true  => :exempt_soon
  false | true  => :exempt
}

table use(is_said: Bool, was_barred: Bool) -> Use {
  true | _    => :said
  _    | true => :barred
  _    | _    => :unsaid
}
