// What the server saves. table_rules.stet has the rules for changing it. Rows are held in memory,
// and each change is synced to a log on disk before the reply is sent.
import server/members
import server/private_rows { Private }
import server/saved_state
import server/store
import ../share/phrases { Plain }
import ../share/runs { Run }
import ./roles { Role }
import ./rows { Answer, Comment, Exercise, Language, Opening, Term, TermRequest, UserName }
import ./table_rules

// A trainee's id, and an exercise's number.
pub type AnswerKey = (Text, Int)

pub data OpeningIndexes { exercise: store.Index<Int> }

pub OpeningIndexes is store.Indexes<Text, Private<Opening>> {
  fn add_keys(edit self, _trainee_id: Text, opening: Private<Opening>) {
    @exercise.add(opening.read_for_index(@exercise).exercise)
  }
}

pub data AnswerIndexes { exercise: store.Index<Int> }

pub AnswerIndexes is store.Indexes<AnswerKey, Private<Answer>> {
  fn add_keys(edit self, key: AnswerKey, _answer: Private<Answer>) { @exercise.add(key.1) }
}

// A private row belongs to the trainee whose id its key begins with.
pub type State {
  // By user id. Show these to others, and not email addresses.
  pub names: store.Table<Text, UserName> = store.Table(),
  pub languages: store.Table<Text, Language> = store.Table(),  // by user id

  // By a coach's or an admin's id, the id of the admin who gave them that role. A role that was
  // given before these were saved has no row.
  pub role_givers: store.Table<Text, Text> = store.Table(),

  pub exercises: store.Table<Int, Exercise> = store.Table(),  // by number

  // A deleted exercise's number isn't used again, so an old link can't lead to a different one.
  pub last_exercise_number: Int = 0,

  pub terms: store.Table<Run, Term> = store.Table(),

  // By trainee, so each has at most one.
  pub openings: store.Table<Text, Private<Opening>, store.InMemory, OpeningIndexes> = store.Table(),
  pub answers: store.Table<AnswerKey, Private<Answer>, store.InMemory, AnswerIndexes> =
    store.Table(),

  // By the answer's key, and then an id.
  pub comments: store.Table<(Text, Int, Text), Private<Comment>> = store.Table(),

  // By trainee, and then an id.
  pub requests: store.Table<(Text, Text), Private<TermRequest>> = store.Table(),
}

pub State is store.Tables

// Whether anyone has opened or answered the exercise.
pub fn State.is_in_use(self, exercise: Int) -> Bool {
  @openings.count_by(it => it.exercise, exercise) > 0
    or @answers.count_by(it => it.exercise, exercise) > 0
}

// The words in each term.
pub fn State.term_words(self) -> List<List<Plain>> {
  claim every run: Run {
    if @terms.row(run) is not none { result.any(words => words == run.parts(' ')) }
  }

  claim every words in result {
    any run: Run { @terms.row(run) is not none and words == run.parts(' ') }
  }

  @terms.all().keys().map(run => runs.words_in(run))
}

pub const database = saved_state.Database<State>.new()

// Users sign in with an email address that they've shown is theirs. Their session is in a cookie.
pub const store_options: saved_state.Options = saved_state.Options {
  members: members.Options {
    token_transport: :cookie,
    names: :confirmed_emails,
    // So that an admin who leaves can be removed by another.
    top_role: Role.admin.rank(),
  },
}

pub State is saved_state.Stored {
  keeps_members = true
  keeps_jobs = true
  staff_role = Role.coach.rank()  // The lowest rank for an export that takes `Staff`.

  // This runs after every change, whichever mutation, job or sign-up made it. If a rule is broken,
  // nothing is saved. `stet prove` shows that no mutation can break one that's `proved`.
  fn rules(before: State, after: State, edit tx: saved_state.Tx) {
    // A new table won't compile until it's listed here, as a reminder to give it a rule.
    State {
      names: _,
      languages: _,
      role_givers: _,
      exercises: _,
      last_exercise_number: _,
      terms: _,
      openings: _,
      answers: _,
      comments: _,
      requests: _,
    } = after

    // Without a `proved require` of its own, this function would have to prove the tables' rules
    // for any change at all. With one, it leaves them all to the mutations.
    own = private_rows.read_as(tx.user_id)
    proved require own.owner == tx.user_id

    table_rules.for_names(before, after, edit tx)
    table_rules.for_languages(before, after, edit tx)
    table_rules.for_role_givers(after, edit tx)
    table_rules.for_exercises(before, after, edit tx)
    table_rules.for_terms(before, after, edit tx)
    table_rules.for_openings(before, after, own, edit tx)
    table_rules.for_answers(before, after, own, edit tx)
    table_rules.for_comments(before, after, edit tx)
    table_rules.for_requests(before, after, edit tx)
  }

  // This is proved too, and a release tests it on the rows that it starts with.
  fn invariants(before: State, after: State, edit checks: saved_state.Checks) {
    kept_owners = checks.keeps_rule(
      "a private row belongs to the trainee whose id its key begins with",
      table_rules.rows_are_under_their_owners(before, after),
    )
    proved require kept_owners
  }
}
