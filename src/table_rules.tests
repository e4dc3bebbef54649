// These tests break each rule on purpose. The mutations never do, so nothing else would notice if
// one were weakened or removed.
import server/members
import server/scenarios
import ../share/brief { Brief }
import ./rows { Answer, Exercise, Opening, Term, TermRequest }
import ./state { AnswerKey, database, store_options }

const trainee = Role.trainee.rank()
const coach = Role.coach.rank()

fn sample_exercise() -> Exercise {
  brief = Brief { title: "Cover drive", outcome: :four, situation: "", description: "Four runs." }
  Exercise { brief }
}

fn post_exercise(edit db: State) {
  db.last_exercise_number += 1
  db.exercises.put(db.last_exercise_number, sample_exercise())
}

const ashas_list: List<Bar> = [Bar { run: "what a shot", count: 2 }]

fn put_opening(edit db: State, trainee_id: Str, exercise: Int, barred: [Bar]) {
  db.openings.put(trainee_id, Private(trainee_id, Opening { exercise, barred }))
}

// Saves an answer with none of the mutation's checks.
fn put_answer(edit db: State, key: AnswerKey, text: Str, barred: [Bar] = [], turn: Int? = none) {
  answer = Answer { text, barred, turn: turn else key.1, sent_at: Moment.epoch() }
  db.answers.put(key, Private(key.0, answer))
  db.openings.remove(key.0)
}

fn put_comment(edit db: State, id: Str, author_id: Str) {
  comment = Comment { author_id, text: "Good.", written_at: Moment.epoch() }
  db.comments.put(("asha", 1, id), Private("asha", comment))
}

// Asha and Ben have both said "What a shot!" twice. Asha has a comment from Kim, a request, and
// exercise 3 open. Exercise 5 has been deleted.
fn sample_state() -> State {
  var sample = State {}
  for _ in 1..=5 { post_exercise(edit sample) }
  sample.exercises.remove(5)
  for number in 1..=2 {
    put_answer(edit sample, ("asha", number), "What a shot!")
    put_answer(edit sample, ("ben", number), "What a shot!")
  }

  put_comment(edit sample, "first", "kim")
  put_request(edit sample, "asha", "first")
  put_opening(edit sample, "asha", 3, ashas_list)
  sample
}

// Returns whether the rules let this user make this edit to the sample.
fn is_allowed(user_id: Str, role: Int, make_edit: fn(edit State)) -> Bool {
  before = sample_state()
  var after = copy before, tx = saved_state.fake_tx(user_id, Moment.epoch(), role)
  make_edit(edit after)
  saved_state.run_rules(before, after, edit tx)
  tx.broken_rule is none
}

test "only a coach can set someone else's name" {
  expect is_allowed("asha", trainee, db => db.names.put("asha", "Asha"))
  expect not is_allowed("ben", trainee, db => db.names.put("asha", "Asha"))
  expect is_allowed("kim", coach, db => db.names.put("asha", "Asha"))
}

test "nobody can set someone else's language" {
  expect is_allowed("asha", trainee, db => db.languages.put("asha", "Hindi"))
  expect not is_allowed("kim", coach, db => db.languages.put("asha", "Hindi"))
}

// Returns whether the rules let a change invite Cleo with this role. Dev has accepted his own, and
// `saves_giver` says whether he's saved as the one who gave her hers.
fn may_invite(role: Role, devs_role: Role, is_dev_disabled: Bool, saves_giver: Bool) -> Bool {
  var tx = saved_state.fake_tx("", Moment.epoch(), coach), after = State {}
  by_app = members.allowed_by_app()
  password = with saved_state.Store = database.open(store_options) {
    members.hash_password("a-password", database)
  }

  dev = members.add_account(edit tx, "dev@example.com", password, database)
  cleo = members.add_account(edit tx, "cleo@example.com", members.no_password(), database)
  members.set_role(edit tx, dev.id, devs_role.rank(), by_app, database)
  members.set_role(edit tx, cleo.id, role.rank(), by_app, database)
  if is_dev_disabled { members.disable(edit tx, dev.id, by_app, database) }
  if saves_giver { after.role_givers.put(cleo.id, dev.id) }
  var devs_tx = saved_state.fake_tx(dev.id, Moment.epoch(), Role.admin.rank())
  devs_tx.members = copy tx.members
  saved_state.run_rules(State {}, after, edit devs_tx)
  devs_tx.broken_rule is none
}

test "whoever makes an invitation a coach's or an admin's is saved as its giver" with scenarios {
  (role, saves_giver) = (each(Role.all), each(true, false))
  expect may_invite(role, :admin, false, saves_giver) == (saves_giver or role is :trainee)
}

test "an invitation for a coach or an admin doesn't outlast the admin who gave that role"
    with scenarios {
  (devs_role, is_dev_disabled) = (each(Role.all), each(true, false))
  expect may_invite(each(Role.coach, Role.admin), devs_role, is_dev_disabled, true)
    == (devs_role is :admin and not is_dev_disabled)
}

test "only a coach can change the exercises" {
  expect is_allowed("kim", coach, db => post_exercise(edit db))
  expect not is_allowed("asha", trainee, db => post_exercise(edit db))
  expect not is_allowed("asha", trainee, db => db.exercises.remove(4))
  expect not is_allowed("asha", trainee, db => { db.last_exercise_number += 1 })
}

test "an exercise's number is never used again" {
  expect not is_allowed("kim", coach, db => db.exercises.put(5, sample_exercise()))
  expect not is_allowed("kim", coach, db => db.exercises.put(6, sample_exercise()))
  expect not is_allowed("kim", coach, db => { db.last_exercise_number -= 1 })
}

test "an exercise that's opened or answered is never deleted" {
  expect is_allowed("kim", coach, db => db.exercises.remove(4))
  expect not is_allowed("kim", coach, db => db.exercises.remove(each(1, 3)))
}

test "only a coach can change what's exempt" {
  expect is_allowed("kim", coach, db => db.terms.put("what a shot", Term { meaning: "" }))
  expect not is_allowed("asha", trainee, db => db.terms.put("what a shot", Term { meaning: "" }))
}

test "only a trainee can open or put back their answer" {
  expect is_allowed("asha", trainee, db => db.openings.remove("asha"))
  expect not is_allowed("ben", each(trainee, coach), db => db.openings.remove("asha"))
  expect not is_allowed("asha", trainee, db => put_opening(edit db, "ben", 3, ashas_list))
}

test "an answer opens only for an exercise that exists, and that its trainee hasn't answered" {
  expect is_allowed("ben", trainee, db => put_opening(edit db, "ben", 4, ashas_list))
  expect not is_allowed("ben", trainee, db => put_opening(edit db, "ben", each(2, 5), ashas_list))
}

test "an answer opens with its trainee's worst habits barred" {
  expect is_allowed("ben", trainee, db => put_opening(edit db, "ben", 3, ashas_list))
  expect not is_allowed("ben", trainee, db => put_opening(edit db, "ben", 3, []))
  expect not is_allowed("cy", trainee, db => put_opening(edit db, "cy", 3, ashas_list))
}

test "an open answer's list never changes" {
  expect not is_allowed("asha", trainee, db => put_opening(edit db, "asha", 3, []))
  expect not is_allowed("asha", trainee, db => put_opening(edit db, "asha", 4, ashas_list))
}

test "a coach doesn't open or send an answer, but can put back one from their time as a trainee" {
  rank = each(coach, Role.admin.rank())
  expect not is_allowed("kim", rank, db => put_opening(edit db, "kim", 1, []))
  expect not is_allowed("asha", rank, db => put_answer(edit db, ("asha", 3), "Four.", ashas_list))
  expect is_allowed("asha", rank, db => db.openings.remove("asha"))
}

test "an answer is never changed or removed" {
  expect not is_allowed("asha", each(trainee, coach), db => db.answers.remove(("asha", 1)))
  expect not is_allowed("ben", trainee, db => put_answer(edit db, ("ben", 1), "Lovely."))
}

test "a trainee sends only the answer that they opened, with none of its barred phrases" {
  expect is_allowed("asha", trainee, db => put_answer(edit db, ("asha", 3), "Four.", ashas_list))
  expect not is_allowed(
    "asha",
    trainee,
    db => put_answer(edit db, ("asha", 3), "WHAT a shot.", ashas_list),
  )
  expect not is_allowed("asha", trainee, db => put_answer(edit db, ("asha", 3), "Four.", []))
  expect not is_allowed(
    "asha",
    trainee,
    db => put_answer(edit db, ("asha", 4), "Four.", ashas_list),
  )
  expect not is_allowed("asha", trainee, db => put_answer(edit db, ("ben", 3), "Four.", ashas_list))
  expect not is_allowed("ben", trainee, db => put_answer(edit db, ("ben", 3), "Four.", ashas_list))
}

test "an answer takes its trainee's next turn" {
  turn = each(0..=4)
  expect (turn == 3) == is_allowed(
    "asha",
    trainee,
    db => put_answer(edit db, ("asha", 3), "Four.", ashas_list, turn),
  )
}

test "a comment is written and removed only by the coach that it names" {
  expect is_allowed("lee", coach, db => put_comment(edit db, "second", "lee"))
  expect is_allowed("kim", coach, db => db.comments.remove(("asha", 1, "first")))
  expect not is_allowed("asha", trainee, db => put_comment(edit db, "second", "asha"))
  expect not is_allowed("lee", coach, db => put_comment(edit db, "second", "kim"))
  expect not is_allowed("lee", coach, db => put_comment(edit db, "first", "lee"))
  expect not is_allowed("lee", coach, db => db.comments.remove(("asha", 1, "first")))
}

fn put_request(edit db: State, trainee_id: Str, id: Str) {
  db.requests.put((trainee_id, id), Private(trainee_id, TermRequest {
    run: "what a shot",
    meaning: "",
  }))
}

test "a trainee can only add a request of their own" {
  expect is_allowed("ben", trainee, db => put_request(edit db, "ben", "second"))
  expect is_allowed("kim", coach, db => db.requests.remove(("asha", "first")))
  expect not is_allowed("ben", trainee, db => put_request(edit db, "asha", "second"))
  expect not is_allowed("asha", trainee, db => db.requests.remove(("asha", "first")))
}

type PrivateTable = openings | answers | comments | requests

// Saves a row in Ben's name, under a key that begins with `trainee_id`.
fn put_bens_row(edit db: State, within: PrivateTable, trainee_id: Str) {
  now = Moment.epoch()
  match within {
    :openings => db.openings.put(trainee_id, Private("ben", Opening { exercise: 1, barred: [] }))
    :answers => {
      answer = Answer { text: "Four.", barred: [], turn: 1, sent_at: now }
      db.answers.put((trainee_id, 1), Private("ben", answer))
    }
    :comments => {
      comment = Comment { author_id: "kim", text: "Good.", written_at: now }
      db.comments.put((trainee_id, 1, "first"), Private("ben", comment))
    }
    :requests => {
      request = TermRequest { run: "what a shot", meaning: "" }
      db.requests.put((trainee_id, "first"), Private("ben", request))
    }
  }
}

test "a private row belongs to the trainee whose id its key begins with" {
  (before, trainee_id) = (State {}, each("asha", "ben"))
  var after = copy before
  put_bens_row(edit after, each(PrivateTable.all), trainee_id)
  expect rows_are_under_their_owners(before, after) == (trainee_id == "ben")
}

test "a coach can't file a request under another trainee" {
  expect is_allowed("kim", coach, db => put_bens_row(edit db, :requests, "ben"))
  expect not is_allowed("kim", coach, db => put_bens_row(edit db, :requests, "asha"))
}
