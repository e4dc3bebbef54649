// A trainee opens an answer, which fixes its barred list, and then sends it or puts it back.
import calls { Seen }
import server/backend { Tx, User }
import server/private_rows { Private }
import ../share/phrases
import ./access
import ./exercises
import ./records
import ./rows { Answer, Bar, Commentary, Opening }
import ./state { State }

// An open answer as the trainee sees it. The page passes it back, so that an answer is never
// checked against a list that wasn't on the screen.
pub data Sheet { exercise: Int, barred: List<Bar> }

export query my_sheet(user: User, db: State) -> Sheet? { sheet_of(db, user) }

export query my_next_barred(user: User, db: State) -> List<Bar> {
  records.next_barred(db, access.own_reader(user))
}

fn sheet_of(db: State, user: User) -> Sheet? {
  opening = try records.opening(db, access.own_reader(user))
  Sheet { exercise: opening.exercise, barred: opening.barred }
}

// Opening the same answer again, as from a second tab, leaves its list as it was.
export mutation open(user: User, edit db: State, exercise: Int) {
  spec was_open = saved_opening(old db, user)
  claim succeeds
    == (may_answer(old db, user, exercise)
      and (old db).exercises.row(exercise) is not none
      and (was_open is none or was_open?.exercise == exercise))
  claim if succeeds { saved_opening(db, user)?.exercise == exercise }

  access.check_may_answer(user)
  _ = exercises.find(db, exercise)
  check_unanswered(db, user, exercise)
  if sheet_of(db, user) is some(sheet) {
    if sheet.exercise == exercise { return }
    fail calls.invalid(
      "You have exercise {sheet.exercise} open. Send that answer or put it back first."
    )
  }

  barred = records.fresh_list(db, access.own_reader(user))
  db.openings.insert(user.id, Private(user.id, Opening { exercise, barred }))
}

export mutation put_back(user: User, edit db: State, exercise: Int) {
  if sheet_of(db, user)?.exercise == exercise { db.openings.remove(user.id) }
}

export mutation send(user: User, edit db: State, edit tx: Tx, seen: Seen<Sheet>, text: Commentary) {
  // The rules would all hold if every answer were refused, so this claims exactly when one passes.
  spec shown = seen.value
  claim succeeds
    == (may_answer(old db, user, shown.exercise)
      and saved_opening(old db, user) is some(opening)
      and opening.exercise == shown.exercise
      and opening.barred == shown.barred
      and every bar in shown.barred { not phrases.phrases_in(text).has(bar.phrase) })
  claim if succeeds { saved_answer(db, user, shown.exercise)?.text == text }

  access.check_may_answer(user)
  exercise = seen.value.exercise
  check_unanswered(db, user, exercise)
  sheet = sheet_of(db, user) else fail not_open()
  if sheet.exercise != exercise { fail not_open() }
  seen.check_unchanged(
    sheet,
    "This answer was opened again with a new barred list. Read that, and then send it.",
  )
  check_avoids(text, sheet.barred)

  turn = db.answers.count_under(user.id) + 1
  answer = Answer { text, barred: sheet.barred, turn, sent_at: tx.now }
  db.answers.insert((user.id, exercise), Private(user.id, answer))
  db.openings.remove(user.id)
}

fn not_open() -> calls.CallError {
  calls.invalid("This answer isn't open, so it wasn't sent. Open it to get your barred list.")
}

fn check_unanswered(db: State, user: User, exercise: Int) {
  if db.answers.has((user.id, exercise)) {
    fail calls.invalid("You've already answered this exercise.")
  }
}

fn check_avoids(text: Str, barred: [Bar]) {
  claim succeeds == rows.breaches(text, barred).is_empty()

  used = rows.breaches(text, barred)
  if used.is_empty() { return }
  fail calls.invalid(
    "Barred from this answer: {phrases.quoted(used)}. Find another phrase.",
    field: "text",
  )
}

// ## What the claims are judged by

spec fn may_answer(db: State, user: User, exercise: Int) -> Bool {
  user.role < 1 and db.answers.row((user.id, exercise)) is none
}

spec fn saved_opening(db: State, user: User) -> Opening? {
  stored = db.openings.row(user.id) else return none
  stored.read(private_rows.read_as(user.id))
}

spec fn saved_answer(db: State, user: User, exercise: Int) -> Answer? {
  stored = db.answers.row((user.id, exercise)) else return none
  stored.read(private_rows.read_as(user.id))
}
