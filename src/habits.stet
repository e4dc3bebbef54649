// Counts a trainee's phrases, and picks the ones to bar. Each function takes the phrases in each of
// one trainee's answers, oldest first.
import ../share/limits { habit_count, max_barred }
import ../share/phrases { Phrase }

// `latest` is the position of the last answer that has the phrase.
pub data Habit { phrase: Phrase, count: Int, latest: Int }

// This is the brief's definition of a count, which the claims below are judged by.
spec fn answers_with(answers: [Set<Phrase>], phrase: Phrase) -> Int {
  answers.count(answer => answer.has(phrase))
}

fn tally(answers: [Set<Phrase>]) -> Map<Phrase, Habit> {
  claim every phrase: Phrase {
    (result.get(phrase)?.count else 0) == answers_with(answers, phrase)
  }

  claim every phrase, habit in result { habit.phrase == phrase }

  var tallies = Map<Phrase, Habit>()
  for position, answer in answers {
    for phrase in answer {
      count = (tallies.get(phrase)?.count else 0) + 1
      tallies[phrase] = Habit { phrase, count, latest: position }
    }
  }

  tallies
}

// The phrases that the trainee keeps using, worst first. A tie goes to the more recent, since
// that's the one that's on the tip of their tongue.
pub fn ranked(answers: [Set<Phrase>]) -> List<Habit> {
  claim result.all_distinct(habit => habit.phrase)

  var found = tally(answers).values().filter(habit => habit.count >= habit_count)
  found.sort_by(habit => (-habit.count, -habit.latest, habit.phrase[..]))
  found
}

// The phrases to bar from the next answer.
pub fn worst(answers: [Set<Phrase>], exempt: Set<Phrase>) -> List<Habit> {
  claim result.size <= 5 and result.all_distinct(habit => habit.phrase)
  claim every habit in result { habit.count == answers_with(answers, habit.phrase) }

  // Nobody is barred from a cricket term, or from something that they've only said once.
  claim every habit in result {
    not exempt.has(habit.phrase) and answers_with(answers, habit.phrase) >= 2
  }

  // A habit is only let off if the list is full of others that are at least as bad.
  claim every phrase: Phrase {
    spec count = answers_with(answers, phrase)
    if count >= 2 and not exempt.has(phrase) and not result.any(habit => habit.phrase == phrase) {
      result.size == 5 and every habit in result { habit.count >= count }
    }
  }

  var found = ranked(answers).filter(habit => not exempt.has(habit.phrase))
  found.truncate(max_barred)
  found
}

// For each answer, its phrases that were in an earlier one and aren't exempt.
pub fn repeats(answers: [Set<Phrase>], exempt: Set<Phrase>) -> List<List<Phrase>> {
  var heard = Set<Phrase>(), found = List<List<Phrase>>()
  for answer in answers {
    var repeated = List<Phrase>()
    for phrase in answer {
      if heard.has(phrase) and not exempt.has(phrase) { repeated.push(phrase) }
      heard.add(phrase)
    }

    found.push(repeated)
  }

  found
}
