// The tests behind `State.rules`. Each says whether one change, from `before` to `after`, keeps one
// rule. A parameter called `own` reads the rows of whoever is making the change.
import server/members { Members }
import server/private_rows { Private, Reader }
import ./fair_list
import ./records
import ./roles
import ./rows { Bar, Comment }
import ./state { State }

pub fn only_own_name(before: State, after: State, user_id: Str) -> Bool {
  after.names.all_changes(before.names, (id, _, _) => id == user_id)
}

pub fn only_own_language(before: State, after: State, user_id: Str) -> Bool {
  after.languages.all_changes(before.languages, (id, _, _) => id == user_id)
}

pub fn givers_are_saved(after: State, accounts: Members, user_id: Str) -> Bool {
  accounts.new_roles().all(given => {
    not roles.is_invited_as_staff(accounts.get(given.id))
      or after.role_givers.get(given.id) == user_id
  })
}

pub fn givers_still_serve(after: State, accounts: Members) -> Bool {
  after.role_givers.all().to_list().all(((id, giver_id)) => {
    not roles.is_invited_as_staff(accounts.get(id))
      or roles.is_serving_admin(accounts.get(giver_id))
  })
}

pub fn same_exercises(before: State, after: State) -> Bool {
  after.last_exercise_number == before.last_exercise_number
    and after.exercises.all_changes(before.exercises, (_, _, _) => false)
}

// The last number never falls, and a new exercise's is above every one that was given out before.
pub fn numbers_are_fresh(before: State, after: State) -> Bool {
  (was_last, is_last) = (before.last_exercise_number, after.last_exercise_number)
  was_last <= is_last
    and after.exercises.all_changes(
      before.exercises,
      (number, old_row, _) => old_row is not none or was_last < number <= is_last,
    )
}

pub fn used_exercises_stay(before: State, after: State) -> Bool {
  after.exercises.all_changes(
    before.exercises,
    (number, _, _) => after.exercises.has(number) or not after.is_in_use(number),
  )
}

pub fn same_terms(before: State, after: State) -> Bool {
  after.terms.all_changes(before.terms, (_, _, _) => false)
}

pub fn only_own_opening(before: State, after: State, user_id: Str) -> Bool {
  after.openings.all_changes(before.openings, (trainee_id, _, _) => trainee_id == user_id)
}

pub fn opens_unanswered_exercise(before: State, after: State, own: Reader) -> Bool {
  after.openings.all_changes(before.openings, (trainee_id, _, new_row) => {
    stored = new_row else return true
    opening = stored.read(own) else return false
    after.exercises.has(opening.exercise) and not after.answers.has((trainee_id, opening.exercise))
  })
}

pub fn no_opening_edited(before: State, after: State) -> Bool {
  after.openings.all_changes(
    before.openings,
    (_, old_row, new_row) => old_row is none or new_row is none,
  )
}

pub fn opens_with_worst_barred(before: State, after: State, own: Reader) -> Bool {
  after.openings.all_changes(before.openings, (_, _, new_row) => {
    stored = new_row else return true
    stored.read(own) is some(opening) and is_current_list(opening.barred, before, own)
  })
}

// `open` calls `fresh_list` too, so a slip there would pass this test. It wouldn't pass the claim.
fn is_current_list(barred: [Bar], db: State, own: Reader) -> Bool {
  claim if result { fair_list.is_fair(barred, db, own) }

  barred == records.fresh_list(db, own)
}

pub fn answers_are_final(before: State, after: State) -> Bool {
  after.answers.all_old_rows(before.answers, _ => false)
}

pub fn answers_obey_their_lists(before: State, after: State, own: Reader) -> Bool {
  after.answers.all_changes(before.answers, ((trainee_id, exercise), _, new_row) => {
    stored = new_row else return true
    answer = stored.read(own) else return false
    opening = records.opening(before, own) else return false
    trainee_id == own.owner
      and exercise == opening.exercise
      and answer.barred == opening.barred
      and rows.breaches(answer.text, opening.barred).is_empty()
      and not after.openings.has(trainee_id)
  })
}

pub fn answers_take_next_turn(before: State, after: State, own: Reader) -> Bool {
  after.answers.all_changes(before.answers, ((trainee_id, _), _, new_row) => {
    stored = new_row else return true
    stored.read(own) is some(answer) and answer.turn - 1 == before.answers.count_under(trainee_id)
  })
}

// Someone who is made a coach may still put back the answer that they had open.
pub fn nothing_opened_or_sent(before: State, after: State) -> Bool {
  after.openings.all_changes(before.openings, (_, _, new_row) => new_row is none)
    and after.answers.all_changes(before.answers, (_, _, new_row) => new_row is none)
}

pub fn is_none_or_by(row: Private<Comment>?, reader: Reader, author_id: Str) -> Bool {
  stored = row else return true
  stored.read(reader) is some(comment) and comment.author_id == author_id
}

pub fn only_adds_own_requests(before: State, after: State, user_id: Str) -> Bool {
  after.requests.all_changes(
    before.requests,
    ((trainee_id, _), old_row, _) => trainee_id == user_id and old_row is none,
  )
}

// ## For `State.invariants`

// A Reader goes by a row's owner, and a walk by its key, so privacy needs the two to agree.
pub fn rows_are_under_their_owners(before: State, after: State) -> Bool {
  after.openings.all_changes(before.openings, (id, _, row) => is_none_or_for(row, id))
    and after.answers.all_changes(before.answers, (key, _, row) => is_none_or_for(row, key.0))
    and after.comments.all_changes(before.comments, (key, _, row) => is_none_or_for(row, key.0))
    and after.requests.all_changes(before.requests, (key, _, row) => is_none_or_for(row, key.0))
}

fn is_none_or_for<T>(row: Private<T>?, trainee_id: Str) -> Bool {
  stored = row else return true
  stored.owner == trainee_id
}
