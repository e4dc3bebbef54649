// How much of a trainee's commentary is repeated, and which way that's going.

// One answer, of whose `phrases` the trainee had used `repeats` before.
pub data Score { key exercise: Int, repeats: Int, phrases: Int } where 0 <= repeats <= phrases

// Shares are in percent. `before` is none until there are enough answers to compare.
pub data Trend { lately: Int, before: Int? }

// One answer says little by itself, so they're compared in groups of this many.
pub const spell = 3

// Whether these answers have a share of repeats, which is within half a point of `percent`.
spec fn rounds_to(scores: [Score], percent: Int) -> Bool {
  (repeats, phrases) = (scores.sum(score => score.repeats), scores.sum(score => score.phrases))
  phrases > 0 and (2 * percent - 1) * phrases <= 200 * repeats < (2 * percent + 1) * phrases
}

// Rounds to the nearest percent. A long answer weighs more than a short one.
pub fn percent_repeated(scores: [Score]) -> Int {
  claim rounds_to(scores, result)

  // Nobody is shown a share that can't be, or is blamed when they've repeated nothing.
  claim 0 <= result <= 100
  claim if every score in scores { score.repeats == 0 } { result == 0 }

  phrases = scores.sum(score => score.phrases)
  if phrases == 0 { return 0 }
  (200 * scores.sum(score => score.repeats) + phrases) / (2 * phrases)
}

// `scores` are oldest first. The first is left out, since it had nothing to repeat.
pub fn of(scores: [Score]) -> Trend? {
  claim (result is none) == (scores.size < 2)
  claim if result is some(trend) {
    spec judged = scores[1..]
    spec older = judged[..max(0, judged.size - 3)]
    rounds_to(judged[older.size..], trend.lately) and match trend.before {
      some(before) => not older.is_empty() and rounds_to(older[max(0, older.size - 3)..], before)
      none => older.is_empty()
    }
  }

  if scores.size < 2 { return none }
  split = max(1, scores.size - spell)
  earlier = scores[max(1, split - spell)..split]
  Trend {
    lately: percent_repeated(scores[split..]),
    before: if earlier.is_empty() { none } else { percent_repeated(earlier) },
  }
}
