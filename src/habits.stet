// Counts a trainee's phrases, and picks the ones to bar. Each function takes the phrases in each of
// one trainee's answers, oldest first.
import ../share/limits { habit_count, max_barred }
import ../share/phrases { Phrase }

// `latest` is the position of the last answer that has the phrase.
pub data Habit { phrase: Phrase, count: Int, latest: Int }

// This is the brief's definition of a count, which the claims below are judged by.
spec fn answers_with(answers: [Set<Phrase>], phrase: Phrase) -> Int {
  answers.count(answer => answer.has(phrase))
}

// The position of the last answer that has the phrase.
pub spec fn last_with(answers: [Set<Phrase>], phrase: Phrase) -> Int {
  answers.find_last_where(answer => answer.has(phrase)) else -1
}

// A higher count is worse, then a more recent use, and then they go in the order of their
// characters.
spec fn is_worse(answers: [Set<Phrase>], one: Phrase, other: Phrase) -> Bool {
  (count, others_count) = (answers_with(answers, one), answers_with(answers, other))
  if count != others_count { return count > others_count }
  (last, others_last) = (last_with(answers, one), last_with(answers, other))
  if last != others_last { last > others_last } else { one < other }
}

fn tally(answers: [Set<Phrase>]) -> Map<Phrase, Habit> {
  claim every phrase: Phrase {
    (result.get(phrase)?.count else 0) == answers_with(answers, phrase)
  }

  claim every phrase, habit in result {
    habit.phrase == phrase and habit.latest == last_with(answers, phrase)
  }

  var tallies = Map<Phrase, Habit>()
  for position, answer in answers {
    invariant every it, habit in tallies {
      habit.phrase == it and habit.latest == last_with(answers[..position], it)
    }

    for phrase in answer {
      invariant every it, habit in tallies {
        spec is_done = answer.has(it) and not _rest.has(it)
        habit.phrase == it
          and habit.latest == if is_done { position } else { last_with(answers[..position], it) }
      }

      count = (tallies.get(phrase)?.count else 0) + 1
      tallies[phrase] = Habit { phrase, count, latest: position }
    }
  }

  tallies
}

// The phrases that the trainee keeps using, worst first. A tie goes to the more recent, since
// that's the one that's on the tip of their tongue.
pub fn ranked(answers: [Set<Phrase>]) -> List<Habit> {
  claim result.all_distinct(habit => habit.phrase)
  claim every habit in result { habit.count == answers_with(answers, habit.phrase) >= 2 }
  claim every phrase: Phrase {
    if answers_with(answers, phrase) >= 2 { result.any(habit => habit.phrase == phrase) }
  }

  claim every j in 0..result.size {
    every i in 0..j { is_worse(answers, result[i].phrase, result[j].phrase) }
  }

  var found = tally(answers).values().filter(habit => habit.count >= habit_count)
  found.sort_by(habit => (-habit.count, -habit.latest, habit.phrase[..]))
  found
}

// The phrases to bar from the next answer.
pub fn worst(answers: [Set<Phrase>], exempt: Set<Phrase>) -> List<Habit> {
  claim result.size <= 5 and result.all_distinct(habit => habit.phrase)
  claim every habit in result { habit.count == answers_with(answers, habit.phrase) }

  // Nobody is barred from a cricket term, or from something that they've only said once.
  claim every habit in result {
    not exempt.has(habit.phrase) and answers_with(answers, habit.phrase) >= 2
  }

  // A habit is only let off if the list is full of others that are at least as bad.
  claim every phrase: Phrase {
    spec count = answers_with(answers, phrase)
    if count >= 2 and not exempt.has(phrase) and not result.any(habit => habit.phrase == phrase) {
      result.size == 5 and every habit in result {
        habit.count >= count and is_worse(answers, habit.phrase, phrase)
      }
    }
  }

  claim every i in 1..result.size { is_worse(answers, result[i - 1].phrase, result[i].phrase) }

  var found = ranked(answers).filter(habit => not exempt.has(habit.phrase))
  found.truncate(max_barred)
  found
}

// The size of `repeated` is what a trainee is judged by, so nothing may be in it twice.
pub spec fn are_repeats(
  repeated: [Phrase],
  answer: Set<Phrase>,
  earlier: [Set<Phrase>],
  exempt: Set<Phrase>,
) -> Bool {
  repeated.all_distinct(phrase => phrase)
    and repeated.size <= answer.size
    and every phrase: Phrase {
      repeated.has(phrase)
        == (answer.has(phrase) and answers_with(earlier, phrase) > 0 and not exempt.has(phrase))
    }
}

// For each answer, its phrases that were in an earlier one and aren't exempt.
pub fn repeats(answers: [Set<Phrase>], exempt: Set<Phrase>) -> List<List<Phrase>> {
  claim result.size == answers.size
  claim every i, repeated in result { are_repeats(repeated, answers[i], answers[..i], exempt) }

  var heard = Set<Phrase>(), found = List<List<Phrase>>()
  for position, answer in answers {
    invariant found.size == position
    invariant every phrase: Phrase {
      heard.has(phrase) == (answers_with(answers[..position], phrase) > 0)
    }

    invariant every i, repeated in found { are_repeats(repeated, answers[i], answers[..i], exempt) }

    var repeated = List<Phrase>()
    for phrase in answer {
      invariant repeated.all_distinct(it => it) and repeated.size <= answer.size - _rest.size()
      invariant every it: Phrase {
        spec is_done = answer.has(it) and not _rest.has(it)
        spec is_old = answers_with(answers[..position], it) > 0
        heard.has(it) == (is_old or is_done)
          and repeated.has(it) == (is_done and is_old and not exempt.has(it))
      }

      if heard.has(phrase) and not exempt.has(phrase) { repeated.push(phrase) }
      heard.add(phrase)
    }

    found.push(repeated)
  }

  found
}
