// Proves that no reply to a trainee depends on a classmate's work, even through a count, an order
// or a refusal. Nothing calls this code. Add a function here for each new export that a trainee may
// use.
import calls { Edit, Seen }
import server/backend { Tx, User }
import server/private_rows { Reader }
import ./access
import ./account
import ./answering
import ./exercises
import ./home
import ./progress
import ./reading
import ./records
import ./requests
import ./rows { Commentary, Meaning }
import ./state { State }
import ./terms
import ./usage
import ./walks { agree_under, entries_under }

// The user is a trainee, and these differ only in other people's open answers, sent answers,
// comments and requests. Those may differ in any way.
pub spec fn look_alike(one: State, other: State, user: User) -> Bool {
  user.role < 1
    and identical(one.names, other.names)
    and identical(one.languages, other.languages)
    and identical(one.exercises, other.exercises)
    and one.last_exercise_number == other.last_exercise_number
    and identical(one.terms, other.terms)
    and identical(one.openings.row(user.id), other.openings.row(user.id))
    and agree_under(one.answers, other.answers, user.id)
    and agree_under(one.comments, other.comments, user.id)
    and agree_under(one.requests, other.requests, user.id)
}

type Outcome<T, E> = replied(T) | refused(E)

fn outcome<T, E>(call: fn() -> T fails E) -> Outcome<T, E> {
  :replied(call() catch refusal { return :refused(refusal) })
}

// Whether two calls give the same reply, or the same refusal.
fn same<T, E>(call: fn() -> T fails E, other_call: fn() -> T fails E) -> ProofOnly<Bool> {
  (first, second) = (outcome(call), outcome(other_call))
  proof_only(identical(first, second))
}

proof fn own_rows_agree(one: State, other: State, user: User) {
  require look_alike(one, other, user)
  claim identical(entries_under(one.answers, user.id), entries_under(other.answers, user.id))
  claim identical(entries_under(one.requests, user.id), entries_under(other.requests, user.id))
  claim every exercise: Int {
    identical(
      entries_under(one.comments, (user.id, exercise)),
      entries_under(other.comments, (user.id, exercise)),
    )
  } by {
    walks.walks_agree(one.comments, other.comments, (user.id, exercise))
  }

  walks.walks_agree(one.answers, other.answers, user.id)
  walks.walks_agree(one.requests, other.requests, user.id)
}

// This and the next aren't lemmas, since a proof only knows about a call that has returned.
fn answer_counts_agree(one: State, other: State, user: User) {
  proved require look_alike(one, other, user)
  claim one.answers.count_in(:under(user.id)) == other.answers.count_in(:under(user.id))

  (ones, others) = (one.answers.keys_in(:under(user.id)), other.answers.keys_in(:under(user.id)))
  prove every key in ones { others.has(key) }
  prove every key in others { ones.has(key) }
  proof same_members_sorted(ones, others, (a, b) => a < b)
}

fn readings_agree(one: State, other: State, user: User, reader: Reader) -> ProofOnly<Bool> {
  proved require look_alike(one, other, user) and reader.owner == user.id
  claim result

  proof own_rows_agree(one, other, user)
  history = (records.answers(one, reader), records.answers(other, reader))
  prove identical(history.0, history.1)
  threads = (
    history.0.map(sent => reading.comments_on(one, user, reader, sent.exercise)),
    history.0.map(sent => reading.comments_on(other, user, reader, sent.exercise)),
  )
  prove identical(threads.0, threads.1)
  answered = (
    outcome(() => history.0.map(sent => exercises.find(one, sent.exercise))),
    outcome(() => history.0.map(sent => exercises.find(other, sent.exercise))),
  )
  prove identical(answered.0, answered.1)
  term_words = (one.term_words(), other.term_words())
  prove identical(term_words.0, term_words.1)
  same(() => reading.readings(one, user, reader), () => reading.readings(other, user, reader))
}

// ## Queries
// The prover compares two calls a layer at a time, so some of these first call a query's helpers.

pub fn my_sheet(one: State, other: State, user: User) -> ProofOnly<Bool> fails nothing {
  proved require look_alike(one, other, user)
  claim result

  proof own_rows_agree(one, other, user)
  same(() => answering.my_sheet(user, one), () => answering.my_sheet(user, other))
}

pub fn my_next_barred(one: State, other: State, user: User) -> ProofOnly<Bool> fails nothing {
  proved require look_alike(one, other, user)
  claim result

  proof own_rows_agree(one, other, user)
  same(() => answering.my_next_barred(user, one), () => answering.my_next_barred(user, other))
}

pub fn my_freed(one: State, other: State, user: User) -> ProofOnly<Bool> fails nothing {
  proved require look_alike(one, other, user)
  claim result

  proof own_rows_agree(one, other, user)
  same(() => answering.my_freed(user, one), () => answering.my_freed(user, other))
}

pub fn up_next(one: State, other: State, user: User) -> ProofOnly<Bool> fails nothing {
  proved require look_alike(one, other, user)
  claim result

  proof own_rows_agree(one, other, user)
  reader = access.own_reader(user) catch _ { return proof_only(false) }
  assigned = (home.assignments(one, reader), home.assignments(other, reader))
  prove identical(assigned.0, assigned.1)
  same(() => home.up_next(user, one), () => home.up_next(user, other))
}

pub fn overview(one: State, other: State, user: User) -> ProofOnly<Bool> fails nothing {
  proved require look_alike(one, other, user)
  claim result

  proof own_rows_agree(one, other, user)
  reader = access.own_reader(user) catch _ { return proof_only(false) }
  assigned = (home.assignments(one, reader), home.assignments(other, reader))
  prove identical(assigned.0, assigned.1)
  feedback = (home.latest_feedback(one, reader), home.latest_feedback(other, reader))
  prove identical(feedback.0, feedback.1)
  same(() => home.overview(user, one), () => home.overview(user, other))
}

pub fn answers_to(one: State, other: State, user: User, exercise: Int) -> ProofOnly<Bool>
    fails nothing {
  proved require look_alike(one, other, user)
  claim result

  proof own_rows_agree(one, other, user)
  reader = access.own_reader(user) catch _ { return proof_only(false) }
  _ = readings_agree(one, other, user, reader)
  same(
    () => reading.answers_to(user, one, exercise),
    () => reading.answers_to(user, other, exercise),
  )
}

pub fn my_progress(one: State, other: State, user: User) -> ProofOnly<Bool> fails nothing {
  proved require look_alike(one, other, user)
  claim result

  proof own_rows_agree(one, other, user)
  reader = access.own_reader(user) catch _ { return proof_only(false) }
  _ = readings_agree(one, other, user, reader)
  barred = (records.next_barred(one, reader), records.next_barred(other, reader))
  prove identical(barred.0, barred.1)
  asked = (records.requests(one, reader), records.requests(other, reader))
  prove identical(asked.0, asked.1)
  ranked = (records.ranked(one, reader), records.ranked(other, reader))
  prove identical(ranked.0, ranked.1)
  same(() => progress.mine(user, one), () => progress.mine(user, other))
}

pub fn anyones_progress(one: State, other: State, user: User, trainee_id: Text) -> ProofOnly<Bool>
    fails nothing {
  proved require look_alike(one, other, user)
  claim result

  _ = my_progress(one, other, user)
  same(
    () => progress.of_trainee(user, one, trainee_id),
    () => progress.of_trainee(user, other, trainee_id),
  )
}

pub fn terms_in_use(one: State, other: State, user: User) -> ProofOnly<Bool> fails nothing {
  proved require look_alike(one, other, user)
  claim result

  proof own_rows_agree(one, other, user)
  same(() => usage.of_terms(user, one), () => usage.of_terms(user, other))
}

pub fn shared_rows(one: State, other: State, user: User, number: Int) -> ProofOnly<Bool>
    fails nothing {
  proved require look_alike(one, other, user)
  claim result

  profile = same(() => account.my_profile(user, one), () => account.my_profile(user, other))
  exercise = same(() => exercises.one(user, one, number), () => exercises.one(user, other, number))
  name = same(() => account.my_name(user, one), () => account.my_name(user, other))
  exempt = same(() => terms.list(user, one), () => terms.list(user, other))
  proof_only(profile and exercise and name and exempt)
}

// ## Mutations
// The two States still look alike afterward, so no series of calls can tell them apart either.

pub fn open(edit one: State, edit other: State, user: User, exercise: Int) -> ProofOnly<Bool>
    fails nothing {
  proved require look_alike(one, other, user)
  claim result

  proof own_rows_agree(one, other, user)
  reader = access.own_reader(user) catch _ { return proof_only(false) }
  openings = (records.opening(one, reader), records.opening(other, reader))
  prove identical(openings.0, openings.1)
  first = outcome(() => answering.open(user, edit one, exercise))
  second = outcome(() => answering.open(user, edit other, exercise))
  prove identical(first, second)
  prove identical(one.openings.row(user.id), other.openings.row(user.id))
  proof_only(identical(first, second) and look_alike(one, other, user))
}

pub fn put_back(edit one: State, edit other: State, user: User, exercise: Int) -> ProofOnly<Bool>
    fails nothing {
  proved require look_alike(one, other, user)
  claim result

  first = outcome(() => answering.put_back(user, edit one, exercise))
  second = outcome(() => answering.put_back(user, edit other, exercise))
  proof_only(identical(first, second) and look_alike(one, other, user))
}

pub fn send(
  edit one: State,
  edit other: State,
  user: User,
  edit tx: Tx,
  edit other_tx: Tx,
  seen: Seen<answering.Sheet>,
  text: Commentary,
) -> ProofOnly<Bool> fails nothing {
  proved require look_alike(one, other, user) and identical(tx, other_tx)
  claim result

  proof own_rows_agree(one, other, user)
  answer_counts_agree(one, other, user)
  reader = access.own_reader(user) catch _ { return proof_only(false) }
  earlier = (records.texts(one, reader), records.texts(other, reader))
  prove identical(earlier.0, earlier.1)
  openings = (records.opening(one, reader), records.opening(other, reader))
  prove identical(openings.0, openings.1)
  first = outcome(() => answering.send(user, edit one, edit tx, seen, text))
  second = outcome(() => answering.send(user, edit other, edit other_tx, seen, text))
  prove identical(first, second)
  prove agree_under(one.answers, other.answers, user.id)
  prove identical(one.openings.row(user.id), other.openings.row(user.id))
  proof_only(identical(first, second) and look_alike(one, other, user))
}

pub fn ask(
  edit one: State,
  edit other: State,
  user: User,
  edit tx: Tx,
  edit other_tx: Tx,
  run: Text,
  meaning: Meaning,
) -> ProofOnly<Bool> fails nothing {
  proved require look_alike(one, other, user) and identical(tx, other_tx)
  claim result

  proof own_rows_agree(one, other, user)
  first = outcome(() => requests.ask(user, edit one, edit tx, run, meaning))
  second = outcome(() => requests.ask(user, edit other, edit other_tx, run, meaning))
  proof_only(identical(first, second) and look_alike(one, other, user))
}

pub fn change_profile(
  edit one: State,
  edit other: State,
  user: User,
  change: Edit<account.Profile>,
) -> ProofOnly<Bool> fails nothing {
  proved require look_alike(one, other, user)
  claim result

  first = outcome(() => account.change_profile(user, edit one, change))
  second = outcome(() => account.change_profile(user, edit other, change))
  proof_only(identical(first, second) and look_alike(one, other, user))
}

// ## Copies

pub type Work =
  | open(exercise: Int)
  | put_back(exercise: Int)
  | send(seen: Seen<answering.Sheet>, text: Commentary)
  | ask(run: Text, meaning: Meaning)

// The proofs above would miss a mutation that copied someone's work to a table that everyone reads.
pub fn work_leaves_no_trace(
  edit db: State,
  edit tx: Tx,
  worker: User,
  work: Work,
  classmate: User,
) -> ProofOnly<Bool> fails nothing {
  proved require classmate.role < 1 and classmate.id != worker.id
  claim result

  before = copy db
  _ = outcome(() => match work {
    :open(exercise) => answering.open(worker, edit db, exercise)
    :put_back(exercise) => answering.put_back(worker, edit db, exercise)
    :send(seen, text) => answering.send(worker, edit db, edit tx, seen, text)
    :ask(run, meaning) => requests.ask(worker, edit db, edit tx, run, meaning)
  })

  proof_only(look_alike(before, db, classmate))
}
