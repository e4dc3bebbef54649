// How much of a trainee's commentary is repeated, and which way that's going.

// One answer, of whose `phrases` the trainee had used `repeats` before.
pub data Score { key exercise: Int, repeats: Int, phrases: Int } where 0 <= repeats <= phrases

// Shares are in percent, and a group with no phrases has none. While it `is_early`, there aren't
// enough answers for a group before.
pub data Trend { lately: Int?, before: Int?, is_early: Bool }

// One answer says little by itself, so they're compared in groups of this many.
pub const spell = 3

// Whether `share` is within half a point of these answers' repeats, or is none as they have no
// phrases.
spec fn rounds_to(scores: [Score], share: Int?) -> Bool {
  (repeats, phrases) = (scores.sum(score => score.repeats), scores.sum(score => score.phrases))
  percent = share else return phrases == 0
  phrases > 0 and (2 * percent - 1) * phrases <= 200 * repeats < (2 * percent + 1) * phrases
}

// Rounds to the nearest percent. A long answer weighs more than a short one.
pub fn percent_repeated(scores: [Score]) -> Int? {
  claim rounds_to(scores, result)

  // Nobody is scored when nothing was checked, is shown a share that can't be, or is blamed when
  // they've repeated nothing.
  claim (result is none) == every score in scores { score.phrases == 0 }
  claim if result is some(percent) { 0 <= percent <= 100 }
  claim if result is some(percent) and (every score in scores { score.repeats == 0 }) {
    percent == 0
  }

  phrases = scores.sum(score => score.phrases)
  if phrases == 0 { return none }
  (200 * scores.sum(score => score.repeats) + phrases) / (2 * phrases)
}

// `scores` are oldest first. The first is left out, since it had nothing to repeat.
pub fn of(scores: [Score]) -> Trend? {
  claim (result is none) == (scores.size < 2)
  claim if result is some(trend) {
    spec judged = scores[1..]
    spec older = judged[..max(0, judged.size - 3)]
    rounds_to(judged[older.size..], trend.lately)
      and rounds_to(older[max(0, older.size - 3)..], trend.before)
      and trend.is_early == older.is_empty()
  }

  if scores.size < 2 { return none }
  split = max(1, scores.size - spell)
  earlier = scores[max(1, split - spell)..split]
  Trend {
    lately: percent_repeated(scores[split..]),
    before: percent_repeated(earlier),
    is_early: earlier.is_empty(),
  }
}
