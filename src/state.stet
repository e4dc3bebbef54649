// What the server saves, and the rules that it follows. Rows are held in memory, and each change is
// synced to a log on disk before the reply is sent.
import server/members
import server/private_rows { Private }
import server/saved_state
import server/store
import ../share/phrases { Plain }
import ../share/runs { Run }
import ./changes
import ./roles { Role }
import ./rows { Answer, Comment, Exercise, Language, Opening, Term, TermRequest, UserName }

// A trainee's id, and an exercise's number.
pub type AnswerKey = (Text, Int)

pub data OpeningIndexes { exercise: store.Index<Int> }

pub OpeningIndexes is store.Indexes<Text, Private<Opening>> {
  fn add_keys(edit self, _trainee_id: Text, opening: Private<Opening>) {
    @exercise.add(opening.read_for_index(@exercise).exercise)
  }
}

pub data AnswerIndexes { exercise: store.Index<Int> }

pub AnswerIndexes is store.Indexes<AnswerKey, Private<Answer>> {
  fn add_keys(edit self, key: AnswerKey, _answer: Private<Answer>) { @exercise.add(key.1) }
}

// A private row belongs to the trainee whose id its key begins with.
pub type State {
  // By user id. Show these to others, and not email addresses.
  pub names: store.Table<Text, UserName> = store.Table(),
  pub languages: store.Table<Text, Language> = store.Table(),  // by user id

  // By a coach's or an admin's id, the id of the admin who gave them that role. A role that was
  // given before these were saved has no row.
  pub role_givers: store.Table<Text, Text> = store.Table(),

  pub exercises: store.Table<Int, Exercise> = store.Table(),  // by number

  // A deleted exercise's number isn't used again, so an old link can't lead to a different one.
  pub last_exercise_number: Int = 0,

  pub terms: store.Table<Run, Term> = store.Table(),

  // By trainee, so each has at most one.
  pub openings: store.Table<Text, Private<Opening>, store.InMemory, OpeningIndexes> = store.Table(),
  pub answers: store.Table<AnswerKey, Private<Answer>, store.InMemory, AnswerIndexes> =
    store.Table(),

  // By the answer's key, and then an id.
  pub comments: store.Table<(Text, Int, Text), Private<Comment>> = store.Table(),

  // By trainee, and then an id.
  pub requests: store.Table<(Text, Text), Private<TermRequest>> = store.Table(),
}

pub State is store.Tables

// Whether anyone has opened or answered the exercise.
pub fn State.is_in_use(self, exercise: Int) -> Bool {
  @openings.count_by(it => it.exercise, exercise) > 0
    or @answers.count_by(it => it.exercise, exercise) > 0
}

// The words in each term.
pub fn State.term_words(self) -> List<List<Plain>> {
  claim every run: Run {
    if @terms.row(run) is not none { result.any(words => words == run.parts(' ')) }
  }

  claim every words in result {
    any run: Run { @terms.row(run) is not none and words == run.parts(' ') }
  }

  @terms.all().keys().map(run => runs.words_in(run))
}

pub const database = saved_state.Database<State>.new()

// Users sign in with an email address that they've shown is theirs. Their session is in a cookie.
pub const store_options: saved_state.Options = saved_state.Options {
  members: members.Options {
    token_transport: :cookie,
    names: :confirmed_emails,
    // So that an admin who leaves can be removed by another.
    top_role: Role.admin.rank(),
  },
}

pub State is saved_state.Stored {
  keeps_members = true
  keeps_jobs = true
  staff_role = Role.coach.rank()  // The lowest rank for an export that takes `Staff`.

  // This runs after every change, whichever mutation, job or sign-up made it. If a rule is broken,
  // nothing is saved. `stet prove` shows that no mutation can break one that's `proved`.
  fn rules(before: State, after: State, edit tx: saved_state.Tx) {
    // A new table won't compile until it's listed here, as a reminder to give it a rule.
    State {
      names: _,
      languages: _,
      role_givers: _,
      exercises: _,
      last_exercise_number: _,
      terms: _,
      openings: _,
      answers: _,
      comments,
      requests: _,
    } = after

    (user_id, is_coach) = (copy tx.user_id, tx.role >= Role.coach.rank())
    own = private_rows.read_as(user_id)

    kept_names = tx.keeps_rule(
      "only a coach can set someone else's name",
      is_coach or changes.only_own_name(before, after, user_id),
    )
    proved require kept_names

    kept_languages = tx.keeps_rule(
      "nobody can set someone else's language",
      changes.only_own_language(before, after, user_id),
    )
    proved require kept_languages

    tx.guard_rule(
      "whoever makes an invitation a coach's or an admin's is saved as its giver",
      changes.givers_are_saved(after, tx.members, user_id),
    )

    tx.guard_rule(
      "an invitation for a coach or an admin doesn't outlast the admin who gave that role",
      changes.givers_still_serve(after, tx.members),
    )

    kept_requests = tx.keeps_rule(
      "a trainee can only add a request of their own",
      is_coach or changes.only_adds_own_requests(before, after, user_id),
    )
    proved require kept_requests

    kept_worst = tx.keeps_rule(
      "an answer opens with its trainee's worst habits barred",
      changes.opens_with_worst_barred(before, after, own),
    )
    proved require kept_worst

    kept_exercises = tx.keeps_rule(
      "only a coach can change the exercises",
      is_coach or changes.same_exercises(before, after),
    )
    proved require kept_exercises

    kept_numbers = tx.keeps_rule(
      "an exercise's number is never used again",
      changes.numbers_are_fresh(before, after),
    )
    proved require kept_numbers

    kept_used_ones = tx.keeps_rule(
      "an exercise that's opened or answered is never deleted",
      changes.used_exercises_stay(before, after),
    )
    proved require kept_used_ones

    kept_terms = tx.keeps_rule(
      "only a coach can change what's exempt",
      is_coach or changes.same_terms(before, after),
    )
    proved require kept_terms

    kept_own_opening = tx.keeps_rule(
      "only a trainee can open or put back their answer",
      changes.only_own_opening(before, after, user_id),
    )
    proved require kept_own_opening

    kept_real_exercises = tx.keeps_rule(
      "an answer opens only for an exercise that exists, and that its trainee hasn't answered",
      changes.opens_unanswered_exercise(before, after, own),
    )
    proved require kept_real_exercises

    kept_lists =
      tx.keeps_rule("an open answer's list never changes", changes.no_opening_edited(before, after))
    proved require kept_lists

    kept_answers = tx.keeps_rule(
      "an answer is never changed or removed",
      changes.answers_are_final(before, after),
    )
    proved require kept_answers

    kept_bars = tx.keeps_rule(
      "a trainee sends only the answer that they opened, with none of its barred phrases",
      changes.answers_obey_their_lists(before, after, own),
    )
    proved require kept_bars

    kept_turns = tx.keeps_rule(
      "an answer takes its trainee's next turn",
      changes.answers_take_next_turn(before, after, own),
    )
    proved require kept_turns

    kept_coaches_out = tx.keeps_rule(
      "a coach doesn't open or send an answer",
      not is_coach or changes.nothing_opened_or_sent(before, after),
    )
    proved require kept_coaches_out

    // This is written here since it reads a trainee's rows for a coach, and a helper may not.
    own_comments = comments.all_changes(before.comments, ((trainee_id, _, _), old_row, new_row) => {
      reader = private_rows.read_as(trainee_id)
      is_coach
        and changes.is_none_or_by(old_row, reader, user_id)
        and changes.is_none_or_by(new_row, reader, user_id)
    })

    kept_comments = tx.keeps_rule(
      "a comment is written and removed only by the coach that it names",
      own_comments,
    )
    proved require kept_comments
  }

  // This is proved too, and a release tests it on the rows that it starts with.
  fn invariants(before: State, after: State, edit checks: saved_state.Checks) {
    kept_owners = checks.keeps_rule(
      "a private row belongs to the trainee whose id its key begins with",
      changes.rows_are_under_their_owners(before, after),
    )
    proved require kept_owners
  }
}
