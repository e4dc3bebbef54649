// A trainee opens an answer, which fixes its barred list, and then sends it or puts it back.
import calls { Seen }
import server/backend { Tx, User }
import server/private_rows { Private }
import ../share/barring
import ../share/direction
import ../share/phrases { Phrase }
import ../share/runs { Run }
import ./access
import ./exercises
import ./records
import ./rows { Answer, Commentary, Opening, runs_on }
import ./state { State }
import ./wordings { WordedBar }

// An open answer as the trainee sees it. The page passes it back, so that an answer is never
// checked against a list that wasn't on the screen.
pub data Sheet { exercise: Int, barred: List<WordedBar> }

export query my_sheet(user: User, db: State) -> Sheet? {
  reader = access.own_reader(user)
  opening = try records.opening(db, reader)
  Sheet { exercise: opening.exercise, barred: wordings.of_list(db, reader, opening.barred) }
}

export query my_next_barred(user: User, db: State) -> List<WordedBar> {
  reader = access.own_reader(user)
  wordings.of_list(db, reader, records.next_barred(db, reader))
}

// The phrases that the open answer bars, and that have become exempt for its trainee.
export query my_freed(user: User, db: State) -> List<Phrase> {
  opening = opening_of(db, user) else return []
  exempt = records.exempt(db, access.own_reader(user))
  barring.phrases_of(runs_on(opening.barred)).filter(phrase => exempt.has(phrase))
}

fn opening_of(db: State, user: User) -> Opening? { records.opening(db, access.own_reader(user)) }

// Opening the same answer again, as from a second tab, leaves its list as it was.
export mutation open(user: User, edit db: State, exercise: Int) {
  spec was_open = saved_opening(old db, user)
  claim succeeds
    == (may_answer(old db, user, exercise)
      and (old db).exercises.row(exercise) is not none
      and (was_open is none or was_open?.exercise == exercise))
  claim if succeeds { saved_opening(db, user)?.exercise == exercise }

  access.check_may_answer(user)
  _ = exercises.find(db, exercise)
  check_unanswered(db, user, exercise)
  if opening_of(db, user) is some(opening) {
    if opening.exercise == exercise { return }
    fail calls.invalid(
      "You have exercise {opening.exercise} open. Send that answer or put it back first."
    )
  }

  barred = records.fresh_list(db, access.own_reader(user))
  db.openings.insert(user.id, Private(user.id, Opening { exercise, barred }))
}

export mutation put_back(user: User, edit db: State, exercise: Int) {
  if opening_of(db, user)?.exercise == exercise { db.openings.remove(user.id) }
}

export mutation send(user: User, edit db: State, edit tx: Tx, seen: Seen<Sheet>, text: Commentary) {
  // The rules would all hold if every answer were refused, so this claims exactly when one passes.
  // No wording has any say in that.
  spec shown = seen.value
  claim succeeds
    == (may_answer(old db, user, shown.exercise)
      and saved_opening(old db, user) is some(opening)
      and opening.exercise == shown.exercise
      and opening.barred == wordings.without_wordings(shown.barred)
      and barring.avoids(text, runs_on(opening.barred)))
  claim if succeeds { saved_answer(db, user, shown.exercise)?.text == text }

  access.check_may_answer(user)
  exercise = seen.value.exercise
  check_unanswered(db, user, exercise)
  opening = opening_of(db, user) else fail not_open()
  if opening.exercise != exercise { fail not_open() }
  Seen.of(wordings.without_wordings(seen.value.barred)).check_unchanged(
    opening.barred,
    "This answer was opened again with a new barred list. Read that, and then send it.",
  )
  check_avoids(text, runs_on(opening.barred), earlier: records.texts(db, access.own_reader(user)))

  turn = db.answers.count_under(user.id) + 1
  answer = Answer { text, barred: opening.barred, turn, sent_at: tx.now }
  db.answers.insert((user.id, exercise), Private(user.id, answer))
  db.openings.remove(user.id)
}

fn not_open() -> calls.CallError {
  calls.invalid("This answer isn't open, so it wasn't sent. Open it to get your barred list.")
}

fn check_unanswered(db: State, user: User, exercise: Int) {
  if db.answers.has((user.id, exercise)) {
    fail calls.invalid("You've already answered this exercise.")
  }
}

fn check_avoids(text: Str, listed: [Run], earlier: [Text]) {
  claim succeeds == barring.breach(text, listed).habits.is_empty()

  used = barring.breach(text, listed).habits
  if used.is_empty() { return }
  typed = wordings.first_in(earlier, used)
  quoted = used.map(run => direction.quoted(typed[run])).join(", ")
  fail calls.invalid("Barred from this answer: {quoted}. Find another phrase.", field: "text")
}

// ## What the claims are judged by

spec fn may_answer(db: State, user: User, exercise: Int) -> Bool {
  user.role < 1 and db.answers.row((user.id, exercise)) is none
}

spec fn saved_opening(db: State, user: User) -> Opening? {
  stored = db.openings.row(user.id) else return none
  stored.read(private_rows.read_as(user.id))
}

spec fn saved_answer(db: State, user: User, exercise: Int) -> Answer? {
  stored = db.answers.row((user.id, exercise)) else return none
  stored.read(private_rows.read_as(user.id))
}
