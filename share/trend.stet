// How much of a trainee's commentary is repeated, and which way that's going.

// One answer, of whose `phrases` the trainee had used `repeats` before.
pub data Score { key exercise: Int, repeats: Int, phrases: Int }

// Shares are in percent. `before` is none until there are enough answers to compare.
pub data Trend { lately: Int, before: Int? }

// One answer says little by itself, so they're compared in groups of this many.
pub const spell = 3

// Rounds to the nearest percent. A long answer weighs more than a short one.
pub fn percent_repeated(scores: [Score]) -> Int {
  phrases = scores.sum(score => score.phrases)
  if phrases == 0 { return 0 }
  (200 * scores.sum(score => score.repeats) + phrases) / (2 * phrases)
}

// `scores` are oldest first. The first is left out, since it had nothing to repeat.
pub fn of(scores: [Score]) -> Trend? {
  if scores.size < 2 { return none }
  split = max(1, scores.size - spell)
  earlier = scores[max(1, split - spell)..split]
  Trend {
    lately: percent_repeated(scores[split..]),
    before: if earlier.is_empty() { none } else { percent_repeated(earlier) },
  }
}
