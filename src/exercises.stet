// The moments that a coach posts for the trainees to describe.
import calls
import server/backend { Staff, Tx, User }
import ../share/brief { Brief }
import ./rows
import ./state { State }

pub data Exercise { key number: Int, brief: Brief }

pub fn find(db: State, number: Int) -> Exercise {
  saved = db.exercises.get(number)
    else fail calls.not_found("There's no such exercise. Your coach may have deleted it.")
  Exercise { number, brief: saved.brief }
}

export query list(_: User, db: State) -> List<Exercise> {
  db.exercises.all().map(row => Exercise { number: row.key(), brief: row.value().brief })
}

// Returns the new exercise's number.
export mutation post(_: Staff, edit db: State, edit tx: Tx, brief: Brief) -> Int {
  db.last_exercise_number += 1
  db.exercises.insert(db.last_exercise_number, rows.Exercise { brief, posted_at: tx.now })
  db.last_exercise_number
}
