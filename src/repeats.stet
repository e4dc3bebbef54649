// Finds the phrases that a trainee had used before. `answers` has the phrases in each of their
// answers, oldest first.
import ../share/phrases { Phrase }

// This is the brief's definition of a phrase's count.
spec fn count_of(phrase: Phrase, answers: [Set<Phrase>]) -> Int {
  answers.count(answer => answer.has(phrase))
}

// The size of `repeated` is what a trainee is judged by, so nothing may be in it twice.
pub spec fn are_repeats(
  repeated: [Phrase],
  answer: Set<Phrase>,
  earlier: [Set<Phrase>],
  exempt: Set<Phrase>,
) -> Bool {
  repeated.all_distinct(phrase => phrase)
    and repeated.size <= answer.size
    and every phrase: Phrase {
      repeated.has(phrase)
        == (answer.has(phrase) and count_of(phrase, earlier) > 0 and not exempt.has(phrase))
    }
}

// For each answer, its phrases that were in an earlier one and aren't exempt.
pub fn in_each(answers: [Set<Phrase>], exempt: Set<Phrase>) -> List<List<Phrase>> {
  claim result.size == answers.size
  claim every i, repeated in result { are_repeats(repeated, answers[i], answers[..i], exempt) }

  var heard = Set<Phrase>(), found = List<List<Phrase>>()
  for position, answer in answers {
    invariant found.size == position
    invariant every phrase: Phrase {
      heard.has(phrase) == (count_of(phrase, answers[..position]) > 0)
    }

    invariant every i, repeated in found { are_repeats(repeated, answers[i], answers[..i], exempt) }

    var repeated = List<Phrase>()
    for phrase in answer {
      invariant repeated.all_distinct(it => it) and repeated.size <= answer.size - _rest.size()
      invariant every it: Phrase {
        spec is_done = answer.has(it) and not _rest.has(it)
        spec is_old = count_of(it, answers[..position]) > 0
        heard.has(it) == (is_old or is_done)
          and repeated.has(it) == (is_done and is_old and not exempt.has(it))
      }

      if heard.has(phrase) and not exempt.has(phrase) { repeated.push(phrase) }
      heard.add(phrase)
    }

    found.push(repeated)
  }

  found
}
