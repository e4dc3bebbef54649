// The moments that a coach posts for the trainees to describe.
import calls { Edit, Seen }
import server/backend { Staff, User }
import ../share/brief { Brief }
import ./rows
import ./state { State }

pub data Exercise { key number: Int, brief: Brief }

pub fn find(db: State, number: Int) -> Exercise {
  saved = db.exercises.get(number)
    else fail calls.not_found("There's no such exercise. Your coach may have deleted it.")
  Exercise { number, brief: saved.brief }
}

pub fn all(db: State) -> List<Exercise> {
  db.exercises.all().map(row => Exercise { number: row.key(), brief: row.value().brief })
}

export query one(_: User, db: State, number: Int) -> Exercise { find(db, number) }

export query next_number(_: Staff, db: State) -> Int { db.last_exercise_number + 1 }

// Returns the new exercise's number.
export mutation post(_: Staff, edit db: State, brief: Brief) -> Int {
  db.last_exercise_number += 1
  db.exercises.insert(db.last_exercise_number, rows.Exercise { brief })
  db.last_exercise_number
}

export query brief_to_edit(_: Staff, db: State, number: Int) -> Brief { find(db, number).brief }

export mutation update(_: Staff, edit db: State, number: Int, change: Edit<Brief>) -> Brief {
  brief = change.over(find(db, number).brief)
  _ = db.exercises.update(number, saved => { saved.brief = copy brief })
  brief
}

export mutation delete(_: Staff, edit db: State, seen: Seen<Exercise>) {
  number = seen.value.number
  if not db.exercises.has(number) { return }
  seen.check_unchanged(find(db, number))
  if db.is_in_use(number) {
    fail calls.invalid(
      "A trainee has already started on this exercise, so it can't be deleted. You can still edit it."
    )
  }

  db.exercises.remove(number)
}
