// The lemmas behind the claims that `all` finds just a trainee's habits.
part of catchphrases

// ## The index of places

spec fn is_index(places: Map<[Plain], List<Place>>, answers: [List<Plain>]) -> Bool {
  lists_only_real_places(places, answers) and every position, answer in answers {
    every at in 0..answer.size - 2 { is_listed(position, at, places, answers) }
  }
}

spec fn lists_only_real_places(places: Map<[Plain], List<Place>>, answers: [List<Plain>]) -> Bool {
  every phrase, listed in places {
    every place in listed {
      place.answer < answers.size and is_at(answers[place.answer], phrase, place.at)
    }
  }
}

spec fn is_listed(
  position: Int,
  at: Int,
  places: Map<[Plain], List<Place>>,
  answers: [List<Plain>],
) -> Bool {
  0 <= position < answers.size
    and 0 <= at < answers[position].size - 2
    and places.get(answers[position][at..at + 3]) is some(listed)
    and any place in listed { place.answer == position and place.at == at }
}

// ## How far a run is shared

spec fn are_shared_ends(shared: [List<Size>], answer: [Plain], answers: [List<Plain>]) -> Bool {
  shared.size == max(0, answer.size - 2)
    and (every start, row in shared { is_row(row, answer, start, answers) })
    and every j in 0..shared.size {
      every i in 0..=j {
        every other in 0..answers.size { shared[i][other] <= shared[j][other] }
      }
    }
}

spec fn is_row(row: [Size], answer: [Plain], start: Int, answers: [List<Plain>]) -> Bool {
  row.size == answers.size
    and every other, reached in row { is_last_end(reached, answer, start, answers[other]) }
}

// Whether a run from `start` is in `other` just if it ends by `reached`.
spec fn is_last_end(reached: Int, answer: [Plain], start: Int, other: [Plain]) -> Bool {
  opaque

  0 <= start and reached <= answer.size and every end in start + 3..=answer.size {
    (end <= reached) == is_in(other, answer[start..end])
  }
}

spec fn is_reached(end: Int, answer: [Plain], start: Int, other: [Plain]) -> Bool {
  0 <= start and end <= answer.size and (end < start + 3 or is_in(other, answer[start..end]))
}

// Whether every run from `start` that's at this place in `other` ends by `reached`.
spec fn is_within(reached: Int, answer: [Plain], start: Int, other: [Plain], at: Int) -> Bool {
  0 <= start and every end in start + 3..=answer.size {
    if is_at(other, answer[start..end], at) { end <= reached }
  }
}

proof fn part_is_shared(answer: [Plain], other: [Plain], start: Int, from: Int, to: Int, end: Int) {
  require 0 <= start <= from <= to <= end <= answer.size, is_in(other, answer[start..end])
  claim is_in(other, answer[from..to])

  prove is_at(answer[start..end], answer[from..to], from - start)

  runs.is_in_what_has_it(other, answer[start..end], answer[from..to])
}

proof fn row_carries_over(ends: [Size], answer: [Plain], start: Int, answers: [List<Plain>]) {
  require 0 <= start < answer.size - 2, ends.size == answers.size
  require if start > 0 {
    is_row(ends, answer, start - 1, answers)
  } else {
    every end in ends { end == 0 }
  }

  claim every other, end in ends { is_reached(end, answer, start, answers[other]) } by {
    if end >= start + 3 {
      part_is_shared(answer, answers[other], start - 1, start, end, end)
    }
  }
}

// A match either carries on from a word earlier, or ends where the words first differ.
proof fn match_ends(before: Int, answer: [Plain], start: Int, other: [Plain], at: Int) {
  require 0 <= start < answer.size - 2, 0 <= at <= other.size
  require if start > 0 { is_last_end(before, answer, start - 1, other) }
  claim if start > 0 and at > 0 and answer[start - 1] == other[at - 1] {
    is_within(before, answer, start, other, at)
  } by {
    prove every end in start + 3..=answer.size {
      if is_at(other, answer[start..end], at) { end <= before }
    } by {
      prove is_at(other, answer[start - 1..end], at - 1)
      prove is_in(other, answer[start - 1..end])
    }
  }

  spec end = start + answer[start..].common_prefix(other[at..]).size
  claim is_reached(end, answer, start, other) by { prove is_at(other, answer[start..end], at) }
  claim is_within(end, answer, start, other, at)
}

proof fn row_is_complete(
  ends: [Size],
  answer: [Plain],
  start: Int,
  places: Map<[Plain], List<Place>>,
  answers: [List<Plain>],
) {
  require 0 <= start < answer.size - 2, ends.size == answers.size, is_index(places, answers)
  require places.has(answer[start..start + 3])
  require every other, end in ends { is_reached(end, answer, start, answers[other]) }
  require every it in places[answer[start..start + 3]] {
    is_within(ends[it.answer], answer, start, answers[it.answer], it.at)
  }

  claim is_row(ends, answer, start, answers)

  prove every other, reached in ends {
    every end in start + 3..=answer.size {
      if end <= reached { is_in(answers[other], answer[start..end]) }
    }
  } by {
    part_is_shared(answer, answers[other], start, start, end, reached)
  }

  prove every other, reached in ends {
    every end in start + 3..=answer.size {
      every at in 0..=answers[other].size {
        if is_at(answers[other], answer[start..end], at) { end <= reached }
      }
    }
  } by {
    prove answers[other][at..at + 3] == answer[start..start + 3]
    prove is_listed(other, at, places, answers)
    prove is_within(reached, answer, start, answers[other], at)
  }
}

spec fn is_reaching(found: [Size], ends: [Size], end: Int) -> Bool {
  found.size == ends.count(reached => reached >= end)
    and (every j in 0..found.size {
      found[j] < ends.size and every i in 0..j { found[i] < found[j] }
    })
    and every position, reached in ends { found.has(position) == (reached >= end) }
}

proof fn reaching_is_where_said(
  said_in: [Size],
  ends: [Size],
  answer: [Plain],
  at: Int,
  answers: [List<Plain>],
) {
  require 0 <= at < answer.size - 2,
    is_row(ends, answer, at, answers),
    is_reaching(said_in, ends, at + 3)
  claim is_where_said(said_in, answer[at..at + 3], answers)

  prove every other, reached in ends {
    (reached >= at + 3) == is_in(answers[other], answer[at..at + 3])
  }
}

// ## How far a run is unmixed

spec fn are_unmixed_ends(ends: [Size], answer: [Plain], exempt: Set<Phrase>) -> Bool {
  ends.size == max(0, answer.size - 2)
    and (every j in 0..ends.size {
      j + 3 <= ends[j] <= answer.size and every i in 0..=j { ends[i] <= ends[j] }
    })
    and every start, last in ends {
      every end in start + 3..=answer.size {
        (end <= last) == is_unmixed(answer[start..end], exempt)
      }
    }
}

proof fn changes_end_runs(ends: [Size], is_exempt: [Bool], answer: [Plain], exempt: Set<Phrase>) {
  require ends.size == is_exempt.size == max(0, answer.size - 2)
  require every at, it in is_exempt { it == exempt.has(phrase_at(answer, at)) }
  require every i in 0..ends.size {
    i + 3 <= ends[i] <= answer.size
      and (every at in i..ends[i] - 2 { is_exempt[at] == is_exempt[i] })
      and (ends[i] == answer.size or is_exempt[ends[i] - 2] != is_exempt[i])
  }

  claim are_unmixed_ends(ends, answer, exempt)

  prove every start, last in ends {
    every end in start + 3..=answer.size { (end <= last) == is_unmixed(answer[start..end], exempt) }
  } by {
    prove every at in 0..end - start - 2 {
      exempt.has(phrase_at(answer[start..end], at)) == is_exempt[start + at]
    }

    prove exempt.has(phrase_at(answer[start..end], 0)) == is_exempt[start]
    if end > last {
      prove exempt.has(phrase_at(answer[start..end], last - 2 - start)) == is_exempt[last - 2]
    }
  }
}

// ## The longest run

spec fn are_rising(said_in: [Size], shared: [List<Size>], unmixed: [Size]) -> Bool {
  shared.size == unmixed.size
    and (every row in shared {
      every other in said_in { other < row.size }
    })
    and every j in 0..shared.size {
      every i in 0..=j {
        unmixed[i] <= unmixed[j] and every other in said_in { shared[i][other] <= shared[j][other] }
      }
    }
}

spec fn is_allowed(
  start: Int,
  end: Int,
  said_in: [Size],
  shared: [List<Size>],
  unmixed: [Size],
) -> Bool {
  0 <= start < min(unmixed.size, shared.size)
    and end <= unmixed[start]
    and every other in said_in { other < shared[start].size and end <= shared[start][other] }
}

spec fn is_candidate(
  span: Span,
  position: Int,
  places: [Place],
  said_in: [Size],
  shared: [List<Size>],
  unmixed: [Size],
) -> Bool {
  is_allowed(span.start, span.end, said_in, shared, unmixed) and any place in places {
    place.answer == position and span.start <= place.at and place.at + 3 <= span.end
  }
}

spec fn is_as_good(best: Span, start: Int, end: Int) -> Bool {
  end - start < best.end - best.start
    or (end - start == best.end - best.start and best.start <= start)
}

// Whether `best` is as good as every allowed run around the phrase at `at`, that starts at `from`
// or later.
spec fn beats_all(
  best: Span,
  from: Int,
  at: Int,
  said_in: [Size],
  shared: [List<Size>],
  unmixed: [Size],
) -> Bool {
  every start in from..=at {
    every end: Size {
      if end >= at + 3 and is_allowed(start, end, said_in, shared, unmixed) {
        is_as_good(best, start, end)
      }
    }
  }
}

spec fn is_first_in(position: Int, phrase: [Plain], answers: [List<Plain>]) -> Bool {
  0 <= position < answers.size
    and is_in(answers[position], phrase)
    and every earlier in 0..position { not is_in(answers[earlier], phrase) }
}

proof fn first_position_is_first(said_in: [Size], phrase: [Plain], answers: [List<Plain>]) {
  require is_where_said(said_in, phrase, answers)
  claim every position in 0..answers.size {
    is_first_in(position, phrase, answers) == (said_in.size > 0 and said_in[0] == position)
  }

  if said_in.size > 0 {
    prove said_in.has(said_in[0]) and is_in(answers[said_in[0]], phrase)
    prove every position in said_in { said_in[0] <= position }
  }
}

spec fn is_the_catchphrase(
  run: [Plain],
  phrase: [Plain],
  answers: [List<Plain>],
  exempt: Set<Phrase>,
) -> Bool {
  opaque

  every other: List<Plain> {
    is_catchphrase(other, phrase, answers, exempt) == (other == run)
  }
}

// Whether the span goes with the phrase, and no other span of this answer that does is better.
spec fn is_best(
  span: Span,
  answer: [Plain],
  phrase: [Plain],
  answers: [List<Plain>],
  exempt: Set<Phrase>,
) -> Bool {
  span.start <= span.end <= answer.size
    and goes_with(answer[span.start..span.end], phrase, answers, exempt)
    and every start in 0..=answer.size {
      every end in start..=answer.size {
        if goes_with(answer[start..end], phrase, answers, exempt) { is_as_good(span, start, end) }
      }
    }
}

proof fn allowed_runs_go_with(
  start: Int,
  end: Int,
  answer: [Plain],
  phrase: [Plain],
  said_in: [Size],
  shared: [List<Size>],
  unmixed: [Size],
  answers: [List<Plain>],
  exempt: Set<Phrase>,
) {
  require 0 <= start, start + 3 <= end <= answer.size, is_in(answer[start..end], phrase)
  require is_where_said(said_in, phrase, answers)
  require are_shared_ends(shared, answer, answers), are_unmixed_ends(unmixed, answer, exempt)
  claim is_allowed(start, end, said_in, shared, unmixed)
    == goes_with(answer[start..end], phrase, answers, exempt)

  prove is_row(shared[start], answer, start, answers)
  prove (end <= unmixed[start]) == is_unmixed(answer[start..end], exempt)
  prove every other, words in answers {
    (end <= shared[start][other]) == is_in(words, answer[start..end])
  }
}

proof fn longest_is_the_catchphrase(
  span: Span,
  position: Int,
  phrase: [Plain],
  places: Map<[Plain], List<Place>>,
  said_in: [Size],
  shared: [List<Size>],
  unmixed: [Size],
  answers: [List<Plain>],
  exempt: Set<Phrase>,
) {
  require is_repeated(phrase, answers), is_first_in(position, phrase, answers)
  require is_index(places, answers), places.has(phrase), is_where_said(said_in, phrase, answers)

  spec answer = answers[position]

  require are_shared_ends(shared, answer, answers), are_unmixed_ends(unmixed, answer, exempt)
  require span == Span { start: 0, end: 0 }
    or is_candidate(span, position, places[phrase], said_in, shared, unmixed)
  require every place in places[phrase] {
    if place.answer == position { beats_all(span, 0, place.at, said_in, shared, unmixed) }
  }

  claim span.start <= span.end <= answer.size
  claim is_the_catchphrase(answer[span.start..span.end], phrase, answers, exempt)
  claim is_habit_said_in(answer[span.start..span.end], said_in, answers, exempt)

  prove every start in 0..=answer.size {
    every end in start..=answer.size {
      if goes_with(answer[start..end], phrase, answers, exempt) { is_as_good(span, start, end) }
    }
  } by {
    allowed_runs_go_with(start, end, answer, phrase, said_in, shared, unmixed, answers, exempt)
    prove every inner in 0..=end - start {
      if is_at(answer[start..end], phrase, inner) { is_as_good(span, start, end) }
    } by {
      prove answer[start + inner..start + inner + 3] == phrase
      prove is_listed(position, start + inner, places, answers)
      prove beats_all(span, 0, start + inner, said_in, shared, unmixed)
    }
  }

  // The phrase goes with itself, so something was found.
  prove every at in 0..=answer.size {
    if is_at(answer, phrase, at) { span.end - span.start >= 3 }
  } by {
    prove is_at(phrase, phrase, 0) and answer[at..at + 3] == phrase
    prove is_in(answer[at..at + 3], phrase)
    prove goes_with(answer[at..at + 3], phrase, answers, exempt)
    prove is_as_good(span, at, at + 3)
  }

  prove span.start + 3 <= span.end <= answer.size
  prove every place in places[phrase] {
    if place.answer == position and span.start <= place.at and place.at + 3 <= span.end {
      is_in(answer[span.start..span.end], phrase)
    }
  } by {
    prove is_at(answer[span.start..span.end], phrase, place.at - span.start)
  }

  allowed_runs_go_with(
    span.start, span.end, answer, phrase, said_in, shared, unmixed, answers, exempt,
  )
  best_is_a_catchphrase(span, position, phrase, answers, exempt)
  best_is_the_only_one(span, position, phrase, answers, exempt)
  catchphrase_is_sound(answer[span.start..span.end], phrase, said_in, answers, exempt)
}

proof fn best_is_a_catchphrase(
  span: Span,
  position: Int,
  phrase: [Plain],
  answers: [List<Plain>],
  exempt: Set<Phrase>,
) {
  require is_first_in(position, phrase, answers),
    is_best(span, answers[position], phrase, answers, exempt)

  spec answer = answers[position]
  spec run = answer[span.start..span.end]
  claim is_catchphrase(run, phrase, answers, exempt)

  prove is_at(answer, run, span.start)
  prove every other: List<Plain> {
    if goes_with(other, phrase, answers, exempt) {
      other.size < run.size or (other.size == run.size and is_said_as_early(run, other, answers))
    }
  } by {
    prove is_in(answer, other)
    prove every at in 0..=answer.size {
      if is_at(answer, other, at) { is_as_good(span, at, at + other.size) }
    } by {
      prove goes_with(answer[at..at + other.size], phrase, answers, exempt)
    }

    prove every earlier in 0..position { not is_in(answers[earlier], other) } by {
      if is_in(answers[earlier], other) { runs.is_in_what_has_it(answers[earlier], other, phrase) }
    }
  }
}

proof fn is_no_better(
  span: Span,
  answer: [Plain],
  other: [Plain],
  at: Int,
  phrase: [Plain],
  answers: [List<Plain>],
  exempt: Set<Phrase>,
) {
  require is_best(span, answer, phrase, answers, exempt)
  require is_at(answer, other, at), goes_with(other, phrase, answers, exempt)
  claim is_as_good(span, at, at + other.size)

  prove goes_with(answer[at..at + other.size], phrase, answers, exempt)
}

proof fn starts_no_later(
  run: [Plain],
  other: [Plain],
  position: Int,
  at: Int,
  answers: [List<Plain>],
) {
  require 0 <= position < answers.size, is_at(answers[position], other, at)
  require is_said_as_early(run, other, answers)
  require every earlier in 0..position { not is_in(answers[earlier], run) }
  claim any before in 0..=at { is_at(answers[position], run, before) }

  prove is_said_by(position, at, run, answers)
}

proof fn best_is_the_only_one(
  span: Span,
  position: Int,
  phrase: [Plain],
  answers: [List<Plain>],
  exempt: Set<Phrase>,
) {
  require is_first_in(position, phrase, answers),
    is_best(span, answers[position], phrase, answers, exempt)

  spec answer = answers[position]
  spec run = answer[span.start..span.end]

  require is_catchphrase(run, phrase, answers, exempt)

  claim is_the_catchphrase(run, phrase, answers, exempt)

  prove is_at(answer, run, span.start)
  prove every other: List<Plain> {
    if is_catchphrase(other, phrase, answers, exempt) { other == run }
  } by {
    prove goes_with(other, phrase, answers, exempt)
    prove other.size == run.size and is_said_as_early(other, run, answers)
    prove every earlier in 0..position { not is_in(answers[earlier], other) } by {
      if is_in(answers[earlier], other) { runs.is_in_what_has_it(answers[earlier], other, phrase) }
    }

    starts_no_later(other, run, position, span.start, answers)
    prove every at in 0..=span.start {
      if is_at(answer, other, at) { at == span.start }
    } by {
      is_no_better(span, answer, other, at, phrase, answers, exempt)
    }
  }
}

// Joining a phrase into its catchphrase doesn't change its count.
pub proof fn count_is_kept(
  run: [Plain],
  phrase: [Plain],
  answers: [List<Plain>],
  exempt: Set<Phrase>,
) {
  require is_catchphrase(run, phrase, answers, exempt)
  claim every answer in answers { is_in(answer, run) == is_in(answer, phrase) } by {
    if is_in(answer, run) { runs.is_in_what_has_it(answer, run, phrase) }
  }

  claim answers_with(answers, run) == answers_with(answers, phrase)
}

proof fn catchphrase_is_sound(
  run: [Plain],
  phrase: [Plain],
  said_in: [Size],
  answers: [List<Plain>],
  exempt: Set<Phrase>,
) {
  require is_repeated(phrase, answers),
    is_catchphrase(run, phrase, answers, exempt),
    is_where_said(said_in, phrase, answers)
  claim is_habit_said_in(run, said_in, answers, exempt)

  count_is_kept(run, phrase, answers, exempt)
  prove is_habit(run, answers, exempt)
}

// ## None is missed

spec fn is_found(
  phrase: [Plain],
  found: Map<Span, List<Size>>,
  answer: [Plain],
  answers: [List<Plain>],
  exempt: Set<Phrase>,
) -> Bool {
  any span, _ in found {
    span.start <= span.end <= answer.size
      and is_the_catchphrase(answer[span.start..span.end], phrase, answers, exempt)
  }
}

spec fn has_those_first_in(
  position: Int,
  found: [Catchphrase],
  answers: [List<Plain>],
  exempt: Set<Phrase>,
) -> Bool {
  every phrase: List<Plain> {
    if is_repeated(phrase, answers) and is_first_in(position, phrase, answers) {
      any it in found { is_the_catchphrase(it.words, phrase, answers, exempt) }
    }
  }
}

proof fn none_is_missed(found: [Catchphrase], answers: [List<Plain>], exempt: Set<Phrase>) {
  require every position in 0..answers.size { has_those_first_in(position, found, answers, exempt) }
  claim every run: List<Plain> {
    if is_habit(run, answers, exempt) { found.any(it => it.words == run) }
  }

  prove every phrase: List<Plain> {
    if is_repeated(phrase, answers) {
      any it in found { is_the_catchphrase(it.words, phrase, answers, exempt) }
    }
  } by {
    if answers.find_where(answer => is_in(answer, phrase)) is some(first) {
      prove is_first_in(first, phrase, answers)
      prove has_those_first_in(first, found, answers, exempt)
    }
  }
}
