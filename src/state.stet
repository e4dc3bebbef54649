// What the server saves, and the rules that it follows. Rows are held in memory, and each change is
// synced to a log on disk before the reply is sent.
import server/members
import server/private_rows { Private }
import server/saved_state
import server/store
import ../share/phrases { Phrase }
import ./records
import ./roles { Role }
import ./rows { Answer, Comment, Exercise, Language, Opening, Term, TermRequest, UserName }

// A trainee's id, and an exercise's number.
pub type AnswerKey = (Text, Int)

pub data OpeningIndexes { exercise: store.Index<Int> }

pub OpeningIndexes is store.Indexes<Text, Private<Opening>> {
  fn add_keys(edit self, _trainee_id: Text, opening: Private<Opening>) {
    @exercise.add(opening.read_for_index(@exercise).exercise)
  }
}

pub data AnswerIndexes { exercise: store.Index<Int> }

pub AnswerIndexes is store.Indexes<AnswerKey, Private<Answer>> {
  fn add_keys(edit self, key: AnswerKey, _answer: Private<Answer>) { @exercise.add(key.1) }
}

// A private row belongs to the trainee whose id its key begins with.
pub type State {
  // By user id. Show these to others, and not email addresses.
  pub names: store.Table<Text, UserName> = store.Table(),
  pub languages: store.Table<Text, Language> = store.Table(),  // by user id
  pub exercises: store.Table<Int, Exercise> = store.Table(),   // by number

  // A deleted exercise's number isn't used again, so an old link can't lead to a different one.
  pub last_exercise_number: Int = 0,

  pub terms: store.Table<Phrase, Term> = store.Table(),

  // By trainee, so each has at most one.
  pub openings: store.Table<Text, Private<Opening>, store.InMemory, OpeningIndexes> = store.Table(),
  pub answers: store.Table<AnswerKey, Private<Answer>, store.InMemory, AnswerIndexes> =
    store.Table(),

  // By the answer's key, and then an id.
  pub comments: store.Table<(Text, Int, Text), Private<Comment>> = store.Table(),

  // By trainee, and then an id.
  pub requests: store.Table<(Text, Text), Private<TermRequest>> = store.Table(),
}

pub State is store.Tables

// Whether anyone has opened or answered the exercise.
pub fn State.is_in_use(self, exercise: Int) -> Bool {
  @openings.count_by(it => it.exercise, exercise) > 0
    or @answers.count_by(it => it.exercise, exercise) > 0
}

pub fn State.exempt_phrases(self) -> Set<Phrase> { Set.of(@terms.all().keys()) }

pub const database = saved_state.Database<State>.new()

// Users sign in with an email address that they've shown is theirs. Their session is in a cookie.
pub const store_options: saved_state.Options = saved_state.Options {
  members: members.Options {
    token_transport: :cookie,
    names: :confirmed_emails,
    // So that an admin who leaves can be removed by another.
    top_role: Role.admin.rank(),
  },
}

pub State is saved_state.Stored {
  keeps_members = true
  keeps_jobs = true
  staff_role = Role.coach.rank()  // The lowest rank for an export that takes `Staff`.

  // This runs after every change, whichever mutation, job or sign-up made it. If a rule is broken,
  // nothing is saved. `stet prove` shows that no mutation can break one that's `proved`.
  fn rules(before: State, after: State, edit tx: saved_state.Tx) {
    State {
      names,
      languages,
      exercises,
      last_exercise_number: _,
      terms,
      openings,
      answers,
      comments,
      requests,
    } = after

    is_coach = tx.role >= Role.coach.rank()

    only_own_name = names.all_changes(before.names, (member_id, _, _) => member_id == tx.user_id)
    tx.guard_rule("only a coach can set someone else's name", only_own_name or is_coach)

    only_own_language = languages.all_changes(before.languages, (id, _, _) => id == tx.user_id)
    tx.guard_rule("nobody can set someone else's language", only_own_language)

    coach_sets_exercises = exercises.all_changes(before.exercises, (_, _, _) => is_coach)
    kept_exercises = tx.keeps_rule("only a coach can change the exercises", coach_sets_exercises)
    proved require kept_exercises

    used_ones_stay = exercises.all_changes(
      before.exercises,
      (number, _, _) => exercises.has(number) or not after.is_in_use(number),
    )
    kept_used_ones =
      tx.keeps_rule("an exercise that's opened or answered is never deleted", used_ones_stay)
    proved require kept_used_ones

    coach_sets_terms = terms.all_changes(before.terms, (_, _, _) => is_coach)
    kept_terms = tx.keeps_rule("only a coach can change what's exempt", coach_sets_terms)
    proved require kept_terms

    // This can look inside the rows of whoever is making the change, and at nobody else's.
    own = private_rows.read_as(tx.user_id)

    own_openings =
      openings.all_changes(before.openings, (trainee_id, _, _) => trainee_id == tx.user_id)
    kept_own_openings =
      tx.keeps_rule("only a trainee can open or put back their answer", own_openings)
    proved require kept_own_openings

    list_is_fixed = openings.all_changes(
      before.openings,
      (_, old_row, new_row) => old_row is none or new_row is none,
    )
    kept_list_is_fixed = tx.keeps_rule("an open answer's list never changes", list_is_fixed)
    proved require kept_list_is_fixed

    bars_the_worst = openings.all_changes(before.openings, (_, _, new_row) => {
      stored = new_row else return true
      stored.read(own) is some(opening) and opening.barred == records.fresh_list(before, own)
    })

    // The prover can't tell that two walks of a table agree, so this is only checked as it runs.
    tx.guard_rule("an answer opens with its trainee's worst phrases barred", bars_the_worst)

    is_final = answers.all_old_rows(before.answers, _ => false)
    kept_is_final = tx.keeps_rule("an answer is never changed or removed", is_final)
    proved require kept_is_final

    obeys_its_list = answers.all_changes(before.answers, ((trainee_id, exercise), _, new_row) => {
      stored = new_row else return true
      answer = stored.read(own) else return false
      opening = records.opening(before, own) else return false
      trainee_id == tx.user_id
        and exercise == opening.exercise
        and answer.barred == opening.barred
        and rows.breaches(answer.text, opening.barred).is_empty()
        and not openings.has(trainee_id)
    })

    kept_obeys_its_list = tx.keeps_rule(
      "a trainee sends only the answer that they opened, with none of its barred phrases",
      obeys_its_list,
    )
    proved require kept_obeys_its_list

    own_comments = comments.all_changes(before.comments, ((trainee_id, _, _), old_row, new_row) => {
      reader = private_rows.read_as(trainee_id)
      is_coach
        and is_none_or_by(old_row, reader, tx.user_id)
        and is_none_or_by(new_row, reader, tx.user_id)
    })

    kept_own_comments = tx.keeps_rule(
      "a comment is written and removed only by the coach that it names",
      own_comments,
    )
    proved require kept_own_comments

    coach_decides = is_coach
      or requests.all_changes(
        before.requests,
        ((trainee_id, _), old_row, _) => trainee_id == tx.user_id and old_row is none,
      )
    tx.guard_rule("a trainee can only add a request of their own", coach_decides)
  }
}

fn is_none_or_by(row: Private<Comment>?, reader: private_rows.Reader, author_id: Str) -> Bool {
  stored = row else return true
  stored.read(reader) is some(comment) and comment.author_id == author_id
}
