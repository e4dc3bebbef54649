// The rules for changing each table, in the order that State lists them. `State.rules` calls each
// `for_` function, and the functions under one say whether a change, from `before` to `after`,
// keeps each of its rules. A parameter called `own` reads the rows of whoever is making the change.
import server/members { Members }
import server/private_rows { Private, Reader }
import server/saved_state { Tx }
import ../share/barring
import ./fair_list
import ./records
import ./roles { Role }
import ./rows { Bar, Comment }
import ./state { State }

fn is_by_coach(tx: Tx) -> Bool { tx.role >= Role.coach.rank() }

// ## Names

pub fn for_names(before: State, after: State, edit tx: Tx) {
  kept_names = tx.keeps_rule(
    "only a coach can set someone else's name",
    is_by_coach(tx) or only_own_name(before, after, tx.user_id),
  )
  proved require kept_names
}

fn only_own_name(before: State, after: State, user_id: Str) -> Bool {
  after.names.all_changes(before.names, (id, _, _) => id == user_id)
}

// ## Languages

pub fn for_languages(before: State, after: State, edit tx: Tx) {
  kept_languages = tx.keeps_rule(
    "nobody can set someone else's language",
    only_own_language(before, after, tx.user_id),
  )
  proved require kept_languages
}

fn only_own_language(before: State, after: State, user_id: Str) -> Bool {
  after.languages.all_changes(before.languages, (id, _, _) => id == user_id)
}

// ## Who gave each role

// These two are checked on every save, and aren't proved. They're about the accounts, which the
// server library keeps, and the prover finds no proof from what that promises. The second is also
// about every row, and a proof would have to start from rows that already break it.
pub fn for_role_givers(after: State, edit tx: Tx) {
  tx.guard_rule(
    "whoever makes an invitation a coach's or an admin's is saved as its giver",
    givers_are_saved(after, tx.members, tx.user_id),
  )

  tx.guard_rule(
    "an invitation for a coach or an admin doesn't outlast the admin who gave that role",
    givers_still_serve(after, tx.members),
  )
}

fn givers_are_saved(after: State, accounts: Members, user_id: Str) -> Bool {
  accounts.new_roles().all(given => {
    not roles.is_invited_as_staff(accounts.get(given.id))
      or after.role_givers.get(given.id) == user_id
  })
}

fn givers_still_serve(after: State, accounts: Members) -> Bool {
  after.role_givers.all().to_list().all(((id, giver_id)) => {
    not roles.is_invited_as_staff(accounts.get(id))
      or roles.is_serving_admin(accounts.get(giver_id))
  })
}

// ## Exercises, and the last number that one was given

pub fn for_exercises(before: State, after: State, edit tx: Tx) {
  kept_exercises = tx.keeps_rule(
    "only a coach can change the exercises",
    is_by_coach(tx) or same_exercises(before, after),
  )
  proved require kept_exercises

  kept_numbers =
    tx.keeps_rule("an exercise's number is never used again", numbers_are_fresh(before, after))
  proved require kept_numbers

  kept_used_ones = tx.keeps_rule(
    "an exercise that's opened or answered is never deleted",
    used_exercises_stay(before, after),
  )
  proved require kept_used_ones
}

fn same_exercises(before: State, after: State) -> Bool {
  after.last_exercise_number == before.last_exercise_number
    and after.exercises.all_changes(before.exercises, (_, _, _) => false)
}

// The last number never falls, and a new exercise's is above every one that was given out before.
fn numbers_are_fresh(before: State, after: State) -> Bool {
  (was_last, is_last) = (before.last_exercise_number, after.last_exercise_number)
  was_last <= is_last
    and after.exercises.all_changes(
      before.exercises,
      (number, old_row, _) => old_row is not none or was_last < number <= is_last,
    )
}

fn used_exercises_stay(before: State, after: State) -> Bool {
  after.exercises.all_changes(
    before.exercises,
    (number, _, _) => after.exercises.has(number) or not after.is_in_use(number),
  )
}

// ## Terms

pub fn for_terms(before: State, after: State, edit tx: Tx) {
  kept_terms = tx.keeps_rule(
    "only a coach can change what's exempt",
    is_by_coach(tx) or same_terms(before, after),
  )
  proved require kept_terms
}

fn same_terms(before: State, after: State) -> Bool {
  after.terms.all_changes(before.terms, (_, _, _) => false)
}

// ## Openings

pub fn for_openings(before: State, after: State, own: Reader, edit tx: Tx) {
  kept_own_opening = tx.keeps_rule(
    "only a trainee can open or put back their answer",
    only_own_opening(before, after, tx.user_id),
  )
  proved require kept_own_opening

  kept_real_exercises = tx.keeps_rule(
    "an answer opens only for an exercise that exists, and that its trainee hasn't answered",
    opens_unanswered_exercise(before, after, own),
  )
  proved require kept_real_exercises

  kept_worst = tx.keeps_rule(
    "an answer opens with its trainee's worst habits barred",
    opens_with_worst_barred(before, after, own),
  )
  proved require kept_worst

  kept_lists =
    tx.keeps_rule("an open answer's list never changes", no_opening_edited(before, after))
  proved require kept_lists

  kept_coaches_out = tx.keeps_rule(
    "a coach doesn't open or send an answer",
    not is_by_coach(tx) or nothing_opened_or_sent(before, after),
  )
  proved require kept_coaches_out
}

fn only_own_opening(before: State, after: State, user_id: Str) -> Bool {
  after.openings.all_changes(before.openings, (trainee_id, _, _) => trainee_id == user_id)
}

fn opens_unanswered_exercise(before: State, after: State, own: Reader) -> Bool {
  after.openings.all_changes(before.openings, (trainee_id, _, new_row) => {
    stored = new_row else return true
    opening = stored.read(own) else return false
    after.exercises.has(opening.exercise) and not after.answers.has((trainee_id, opening.exercise))
  })
}

fn opens_with_worst_barred(before: State, after: State, own: Reader) -> Bool {
  after.openings.all_changes(before.openings, (_, _, new_row) => {
    stored = new_row else return true
    stored.read(own) is some(opening) and is_current_list(opening.barred, before, own)
  })
}

// `open` calls `fresh_list` too, so a slip there would pass this test. It wouldn't pass the claim.
fn is_current_list(barred: [Bar], db: State, own: Reader) -> Bool {
  claim if result { fair_list.is_fair(barred, db, own) }

  barred == records.fresh_list(db, own)
}

fn no_opening_edited(before: State, after: State) -> Bool {
  after.openings.all_changes(
    before.openings,
    (_, old_row, new_row) => old_row is none or new_row is none,
  )
}

// Someone who is made a coach may still put back the answer that they had open.
fn nothing_opened_or_sent(before: State, after: State) -> Bool {
  after.openings.all_changes(before.openings, (_, _, new_row) => new_row is none)
    and after.answers.all_changes(before.answers, (_, _, new_row) => new_row is none)
}

// ## Answers
// The last rule on openings also keeps a coach from sending one.

pub fn for_answers(before: State, after: State, own: Reader, edit tx: Tx) {
  kept_answers =
    tx.keeps_rule("an answer is never changed or removed", answers_are_final(before, after))
  proved require kept_answers

  kept_bars = tx.keeps_rule(
    "a trainee sends only the answer that they opened, with none of its barred phrases",
    answers_obey_their_lists(before, after, own),
  )
  proved require kept_bars

  kept_turns = tx.keeps_rule(
    "an answer takes its trainee's next turn",
    answers_take_next_turn(before, after, own),
  )
  proved require kept_turns
}

fn answers_are_final(before: State, after: State) -> Bool {
  after.answers.all_old_rows(before.answers, _ => false)
}

fn answers_obey_their_lists(before: State, after: State, own: Reader) -> Bool {
  after.answers.all_changes(before.answers, ((trainee_id, exercise), _, new_row) => {
    stored = new_row else return true
    answer = stored.read(own) else return false
    opening = records.opening(before, own) else return false
    trainee_id == own.owner
      and exercise == opening.exercise
      and answer.barred == opening.barred
      and barring.breach(answer.text, rows.runs_on(opening.barred)).habits.is_empty()
      and not after.openings.has(trainee_id)
  })
}

fn answers_take_next_turn(before: State, after: State, own: Reader) -> Bool {
  after.answers.all_changes(before.answers, ((trainee_id, _), _, new_row) => {
    stored = new_row else return true
    stored.read(own) is some(answer) and answer.turn - 1 == before.answers.count_under(trainee_id)
  })
}

// ## Comments

pub fn for_comments(before: State, after: State, edit tx: Tx) {
  kept_comments = tx.keeps_rule(
    "a comment is written and removed only by the coach that it names",
    only_own_comments(before, after, tx),
  )
  proved require kept_comments
}

// This reads a trainee's rows for a coach. main.stet allows that only on the way from
// `State.rules`.
fn only_own_comments(before: State, after: State, tx: Tx) -> Bool {
  after.comments.all_changes(before.comments, ((trainee_id, _, _), old_row, new_row) => {
    reader = private_rows.read_as(trainee_id)
    is_by_coach(tx)
      and is_none_or_by(old_row, reader, tx.user_id)
      and is_none_or_by(new_row, reader, tx.user_id)
  })
}

fn is_none_or_by(row: Private<Comment>?, reader: Reader, author_id: Str) -> Bool {
  stored = row else return true
  stored.read(reader) is some(comment) and comment.author_id == author_id
}

// ## Requests

pub fn for_requests(before: State, after: State, edit tx: Tx) {
  kept_requests = tx.keeps_rule(
    "a trainee can only add a request of their own",
    is_by_coach(tx) or only_adds_own_requests(before, after, tx.user_id),
  )
  proved require kept_requests
}

fn only_adds_own_requests(before: State, after: State, user_id: Str) -> Bool {
  after.requests.all_changes(
    before.requests,
    ((trainee_id, _), old_row, _) => trainee_id == user_id and old_row is none,
  )
}

// ## Every private table, for `State.invariants`

// A Reader goes by a row's owner, and a walk by its key, so privacy needs the two to agree.
pub fn rows_are_under_their_owners(before: State, after: State) -> Bool {
  after.openings.all_changes(before.openings, (id, _, row) => is_none_or_for(row, id))
    and after.answers.all_changes(before.answers, (key, _, row) => is_none_or_for(row, key.0))
    and after.comments.all_changes(before.comments, (key, _, row) => is_none_or_for(row, key.0))
    and after.requests.all_changes(before.requests, (key, _, row) => is_none_or_for(row, key.0))
}

fn is_none_or_for<T>(row: Private<T>?, trainee_id: Str) -> Bool {
  stored = row else return true
  stored.owner == trainee_id
}
