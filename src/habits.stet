// Ranks a trainee's habits, and picks the ones to bar. A habit is a catchphrase taken once, however
// many phrases have it, with whether it's exempt. `answers` has the words in each of the trainee's
// answers, oldest first.
part proofs/habits

import ../share/limits { max_barred }
import ../share/phrases { Phrase, Plain }
import ../share/runs { Run, is_in }
import ./catchphrases { Catchphrase, is_habit, is_habit_said_in }
import ./exemption { phrase_at }

// `said_in` has the position of each answer that has the whole run.
pub data Habit { run: Run, words: List<Plain>, said_in: List<Size>, is_exempt: Bool }

pub fn Habit.count(self) -> Int { @said_in.size }

fn Habit.latest(self) -> Int { @said_in[@said_in.size - 1] }

pub spec fn has_no_exempt_phrase(run: [Plain], exempt: Set<Phrase>) -> Bool {
  every at in 0..run.size - 2 { not exempt.has(phrase_at(run, at)) }
}

// The position of the last answer that has the run.
pub spec fn last_with(answers: [List<Plain>], run: [Plain]) -> Int {
  answers.find_last_where(answer => is_in(answer, run)) else -1
}

// A higher count is worse, then a more recent use, then more words, and then they go in the order
// of their characters.
pub spec fn is_worse(answers: [List<Plain>], one: [Plain], other: [Plain]) -> Bool {
  (count, others_count) =
    (catchphrases.answers_with(answers, one), catchphrases.answers_with(answers, other))
  if count != others_count { return count > others_count }
  (last, others_last) = (last_with(answers, one), last_with(answers, other))
  if last != others_last { return last > others_last }
  if one.size != other.size { one.size > other.size } else { one.join(" ") < other.join(" ") }
}

// Whether it's one of the trainee's habits, and all that it says of itself is so.
pub spec fn describes_a_habit(habit: Habit, answers: [List<Plain>], exempt: Set<Phrase>) -> Bool {
  is_habit_said_in(habit.words, habit.said_in, answers, exempt)
    and habit.run == habit.words.join(" ")
    and habit.is_exempt != has_no_exempt_phrase(habit.words, exempt)
}

// The trainee's habits, exempt or not, worst first. A tie goes to the more recent, since that's the
// one that's on the tip of their tongue.
pub fn ranked(answers: [List<Plain>], exempt: Set<Phrase>) -> List<Habit> {
  claim result.all_distinct(habit => habit.run)
  claim every habit in result {
    habit.count() == catchphrases.answers_with(answers, habit.words) >= 2
  }

  claim every habit in result { describes_a_habit(habit, answers, exempt) }
  claim every run: List<Plain> {
    if is_habit(run, answers, exempt) { result.any(habit => habit.words == run) }
  }

  claim every j in 0..result.size {
    every i in 0..j { is_worse(answers, result[i].words, result[j].words) }
  }

  found = catchphrases.all(answers, exempt)
  var by_run = Map<Run, Habit>()
  for i, Catchphrase { words, said_in } in found {
    invariant every run, habit in by_run {
      habit.run == run and describes_a_habit(habit, answers, exempt)
    }

    invariant every it in found[..i] {
      any _, habit in by_run { habit.words == it.words }
    }

    run = runs.of(words)
    habit = Habit { run, words, said_in, is_exempt: exempt.has(runs.of(words[..3])) }
    proof first_phrase_decides(words, said_in, answers, exempt)
    prove describes_a_habit(habit, answers, exempt)
    prove if by_run.get(run) is some(same) { same.words == words } by {
      if by_run.get(run) is some(same) {
        runs.reads_back(same.words)
        runs.reads_back(words)
      }
    }

    by_run[run] = habit
  }

  var worst_first = by_run.values()
  prove every habit in worst_first { describes_a_habit(habit, answers, exempt) }
  prove every habit in worst_first { has_its_count_and_latest(habit, answers) } by {
    figures_agree(habit, answers, exempt)
  }

  worst_first.sort_by(habit => (-habit.count(), -habit.latest(), -habit.words.size, habit.run[..]))
  worst_first
}

// The habits to bar from the next answer.
pub fn worst(answers: [List<Plain>], exempt: Set<Phrase>) -> List<Habit> {
  claim result.size <= 5 and result.all_distinct(habit => habit.run)
  claim every habit in result {
    habit.count() == catchphrases.answers_with(answers, habit.words)
  }

  claim every habit in result {
    is_habit(habit.words, answers, exempt)
      and habit.run == habit.words.join(" ")
      and habit.words.size >= 3
  }

  // Nobody is barred from an exempt phrase, or from something that they've only said once.
  claim every habit in result {
    has_no_exempt_phrase(habit.words, exempt)
      and catchphrases.answers_with(answers, habit.words) >= 2
  }

  // A habit is only let off if the list is full of others that are worse.
  claim every run: List<Plain> {
    if is_habit(run, answers, exempt)
        and has_no_exempt_phrase(run, exempt)
        and not result.any(habit => habit.words == run) {
      result.size == 5 and every habit in result { is_worse(answers, habit.words, run) }
    }
  }

  claim every i in 1..result.size { is_worse(answers, result[i - 1].words, result[i].words) }

  var found = ranked(answers, exempt).filter(habit => not habit.is_exempt)
  found.truncate(max_barred)
  found
}
