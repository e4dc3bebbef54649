// Finds the whole expression that each of a trainee's repeated phrases comes in, which is that
// phrase's catchphrase. Several phrases can have the same one. habits.stet counts it once, as a
// habit, which is the only word that users see. `answers` has the words in each of the trainee's
// answers, oldest first.
part proofs/catchphrases

import ../share/limits { min_habit_answers }
import ../share/phrases { Phrase, Plain }
import ../share/runs { is_at, is_in }
import ./exemption { phrase_at }

// `said_in` has the position of each answer that has these words.
pub data Catchphrase { words: [Plain], said_in: List<Size> }

// A position among the answers, and one among that answer's words.
data Place { answer: Size, at: Size }

// The words from `start` up to `end`.
data Span { start: Size, end: Size }

// ## The rules in NOTES.md, which the claims are judged by
// Here `phrase` is a phrase's three words.

pub spec fn answers_with(answers: [List<Plain>], run: [Plain]) -> Int {
  answers.count(answer => is_in(answer, run))
}

// Whether `said_in` has just the positions of the answers that have the run, in order.
pub spec fn is_where_said(said_in: [Size], run: [Plain], answers: [List<Plain>]) -> Bool {
  said_in.size == answers_with(answers, run)
    and (every j in 0..said_in.size {
      said_in[j] < answers.size and every i in 0..j { said_in[i] < said_in[j] }
    })
    and every position, answer in answers { said_in.has(position) == is_in(answer, run) }
}

pub spec fn is_habit(run: [Plain], answers: [List<Plain>], exempt: Set<Phrase>) -> Bool {
  opaque

  any phrase: List<Plain> {
    is_repeated(phrase, answers) and is_catchphrase(run, phrase, answers, exempt)
  }
}

pub spec fn is_repeated(phrase: [Plain], answers: [List<Plain>]) -> Bool {
  phrase.size == 3 and answers_with(answers, phrase) >= 2
}

pub spec fn is_catchphrase(
  run: [Plain],
  phrase: [Plain],
  answers: [List<Plain>],
  exempt: Set<Phrase>,
) -> Bool {
  opaque

  goes_with(run, phrase, answers, exempt) and every other: List<Plain> {
    if goes_with(other, phrase, answers, exempt) {
      other.size < run.size or (other.size == run.size and is_said_as_early(run, other, answers))
    }
  }
}

// Whether the run contains the phrase, and is in every answer that does.
spec fn goes_with(
  run: [Plain],
  phrase: [Plain],
  answers: [List<Plain>],
  exempt: Set<Phrase>,
) -> Bool {
  is_in(run, phrase) and is_unmixed(run, exempt) and every answer in answers {
    if is_in(answer, phrase) { is_in(answer, run) }
  }
}

pub spec fn is_unmixed(run: [Plain], exempt: Set<Phrase>) -> Bool {
  every at in 0..run.size - 2 {
    exempt.has(phrase_at(run, at)) == exempt.has(phrase_at(run, 0))
  }
}

// Wherever `other` is said, `run` has been said by then.
spec fn is_said_as_early(run: [Plain], other: [Plain], answers: [List<Plain>]) -> Bool {
  every position in 0..answers.size {
    every at in 0..=answers[position].size {
      if is_at(answers[position], other, at) { is_said_by(position, at, run, answers) }
    }
  }
}

// Whether the run is in an earlier answer than this one, or starts no later than `at` in it.
spec fn is_said_by(position: Int, at: Int, run: [Plain], answers: [List<Plain>]) -> Bool {
  opaque

  0 <= position < answers.size
    and ((any earlier in 0..position { is_in(answers[earlier], run) })
      or any before in 0..=at { is_at(answers[position], run, before) })
}

// ## Finding them

// Whether the run is a habit, and `said_in` has just the answers that it's in.
pub spec fn is_habit_said_in(
  run: [Plain],
  said_in: [Size],
  answers: [List<Plain>],
  exempt: Set<Phrase>,
) -> Bool {
  opaque

  is_habit(run, answers, exempt)
    and is_where_said(said_in, run, answers)
    and said_in.size >= 2
    and run.size >= 3
    and is_unmixed(run, exempt)
}

// The catchphrase of each phrase that's in two or more answers.
pub fn all(answers: [List<Plain>], exempt: Set<Phrase>) -> List<Catchphrase> {
  from answers

  claim every it in result { is_habit_said_in(it.words, it.said_in, answers, exempt) }
  claim every run: List<Plain> {
    if is_habit(run, answers, exempt) { result.any(it => it.words == run) }
  }

  places = places_in(answers)
  var found = List<Catchphrase>()
  for position in 0..answers.size {
    invariant every it in found { is_habit_said_in(it.words, it.said_in, answers, exempt) }
    invariant every done in 0..position { has_those_first_in(done, found, answers, exempt) }

    found.append(first_said_in(position, answers, places, exempt))
  }

  proof none_is_missed(found, answers, exempt)

  found
}

// Where each three words in a row are said.
fn places_in(answers: [List<Plain>]) -> Map<[Plain], List<Place>> {
  claim is_index(result, answers)

  var places = Map<[Plain], List<Place>>()
  for position, answer in answers {
    invariant lists_only_real_places(places, answers)
    invariant every done in 0..position {
      every at in 0..answers[done].size - 2 { is_listed(done, at, places, answers) }
    }

    for at in 0..answer.size - 2 {
      invariant lists_only_real_places(places, answers)
      invariant every done in 0..position {
        every it in 0..answers[done].size - 2 { is_listed(done, it, places, answers) }
      }

      invariant every it in 0..at { is_listed(position, it, places, answers) }

      places.get_or_insert(answer[at..at + 3], []).push(Place { answer: position, at })
    }
  }

  places
}

// The catchphrases of the phrases that this answer is the first to have.
fn first_said_in(
  position: Size,
  answers: [List<Plain>],
  places: Map<[Plain], List<Place>>,
  exempt: Set<Phrase>,
) -> List<Catchphrase> {
  from answers

  proved require position < answers.size and is_index(places, answers)
  claim every it in result { is_habit_said_in(it.words, it.said_in, answers, exempt) }
  claim has_those_first_in(position, result, answers, exempt)

  answer = answers[position]
  (shared, unmixed) = (shared_ends(answer, answers, places), unmixed_ends(answer, exempt))
  var done = Set<[Plain]>(), found = Map<Span, List<Size>>()
  for at, ends in shared {
    invariant every span, said_in in found {
      span.start <= span.end <= answer.size
        and is_habit_said_in(answer[span.start..span.end], said_in, answers, exempt)
    }

    invariant every phrase in done { is_found(phrase, found, answer, answers, exempt) }
    invariant every earlier in 0..at {
      spec phrase = answer[earlier..earlier + 3]
      if is_repeated(phrase, answers) and is_first_in(position, phrase, answers) {
        done.has(phrase)
      }
    }

    said_in = reaching(ends, at + 3)
    phrase = answer[at..at + 3]
    proof reaching_is_where_said(said_in, ends, answer, at, answers)
    proof first_position_is_first(said_in, phrase, answers)
    if said_in.size < min_habit_answers or said_in[0] != position or done.has(phrase) { continue }
    done.add(phrase)
    prove is_listed(position, at, places, answers)
    span = longest(position, places[phrase], said_in, shared, unmixed)
    proof longest_is_the_catchphrase(
      span, position, phrase, places, said_in, shared, unmixed, answers, exempt,
    )
    found[span] = said_in
  }

  found.map((span, said_in) => Catchphrase { words: answer[span.start..span.end], said_in })
}

// For each phrase in `answer`, and each of `answers`, where the longest run ends that starts with
// that phrase and is in both.
fn shared_ends(
  answer: [Plain],
  answers: [List<Plain>],
  places: Map<[Plain], List<Place>>,
) -> List<List<Size>> {
  proved require is_index(places, answers)
  claim are_shared_ends(result, answer, answers)

  var ends = List.filled(answers.size, Size(0)), found = List<List<Size>>()
  for start in 0..answer.size - 2 {
    invariant found.size == start and ends.size == answers.size
    invariant every i, row in found { is_row(row, answer, i, answers) }
    invariant if start > 0 {
      ends == found[start - 1]
    } else {
      every end in ends { end == 0 }
    }

    invariant every j in 0..start {
      every i in 0..=j {
        every other in 0..answers.size { found[i][other] <= found[j][other] }
      }
    }

    spec before = ends
    proof row_carries_over(ends, answer, start, answers)
    for tried, place in places[answer[start..start + 3]] {
      invariant ends.size == answers.size
      invariant every other, end in ends {
        before[other] <= end and is_reached(end, answer, start, answers[other])
      }

      invariant every it in places[answer[start..start + 3]][..tried] {
        is_within(ends[it.answer], answer, start, answers[it.answer], it.at)
      }

      proof match_ends(before[place.answer], answer, start, answers[place.answer], place.at)
      if ends[place.answer] == answer.size { continue }
      other = answers[place.answer]

      // This match began a word earlier, so its end is known. Following it again would take cubic
      // time on an answer that repeats one word.
      if start > 0 and place.at > 0 and answer[start - 1] == other[place.at - 1] { continue }
      end = start + answer[start..].common_prefix(other[place.at..]).size
      ends[place.answer] = max(ends[place.answer], end)
    }

    proof row_is_complete(ends, answer, start, places, answers)
    found.push(ends)
  }

  found
}

// For each phrase in `answer`, where the longest run ends that starts with it and doesn't mix
// exempt phrases with others.
fn unmixed_ends(answer: [Plain], exempt: Set<Phrase>) -> List<Size> {
  claim are_unmixed_ends(result, answer, exempt)

  is_exempt = phrases.among(answer).map(phrase => exempt.has(phrase))
  var ends: List<Size> = List.filled(is_exempt.size, answer.size)
  for next in reverse 1..is_exempt.size {
    invariant ends.size == is_exempt.size
    invariant every i in max(0, next - 1)..ends.size {
      i + 3 <= ends[i] <= answer.size
        and (every at in i..ends[i] - 2 { is_exempt[at] == is_exempt[i] })
        and (ends[i] == answer.size or is_exempt[ends[i] - 2] != is_exempt[i])
    }

    ends[next - 1] = if is_exempt[next - 1] == is_exempt[next] { ends[next] } else { next + 2 }
  }

  proof changes_end_runs(ends, is_exempt, answer, exempt)
  ends
}

// The positions of the answers whose shared run gets as far as `end`.
fn reaching(ends: [Size], end: Size) -> List<Size> {
  claim is_reaching(result, ends, end)

  var found = List<Size>()
  for position, reached in ends {
    invariant is_reaching(found, ends[..position], end)

    if reached >= end { found.push(position) }
  }

  found
}

// The longest run around any of a phrase's places in this answer, and of those the first.
fn longest(
  position: Size,
  places: [Place],
  said_in: [Size],
  shared: [List<Size>],
  unmixed: [Size],
) -> Span {
  proved require are_rising(said_in, shared, unmixed)
  proved require every place in places {
    if place.answer == position { place.at < unmixed.size }
  }

  claim result == Span { start: 0, end: 0 }
    or is_candidate(result, position, places, said_in, shared, unmixed)
  claim every place in places {
    if place.answer == position { beats_all(result, 0, place.at, said_in, shared, unmixed) }
  }

  var best = Span { start: 0, end: 0 }
  for tried, place in places {
    invariant best == Span { start: 0, end: 0 }
      or is_candidate(best, position, places, said_in, shared, unmixed)
    invariant every it in places[..tried] {
      if it.answer == position { beats_all(best, 0, it.at, said_in, shared, unmixed) }
    }

    if place.answer != position { continue }
    for start in reverse 0..place.at + 1 {
      invariant best == Span { start: 0, end: 0 }
        or is_candidate(best, position, places, said_in, shared, unmixed)
      invariant every it in places[..tried] {
        if it.answer == position { beats_all(best, 0, it.at, said_in, shared, unmixed) }
      }

      invariant beats_all(best, start, place.at, said_in, shared, unmixed)

      end = allowed_end(start, said_in, shared, unmixed)
      if end < place.at + 3 { break }
      if (end - start, best.start) > (best.end - best.start, start) { best = Span { start, end } }
    }
  }

  best
}

// Where a run from `start` has to end, if it's to be unmixed and in each of these answers.
fn allowed_end(start: Size, said_in: [Size], shared: [List<Size>], unmixed: [Size]) -> Size {
  proved require start < shared.size
  claim is_allowed(start, result, said_in, shared, unmixed)
  claim result == unmixed[start] or any other in said_in { result == shared[start][other] }

  var end = unmixed[start]
  for other in said_in { end = min(end, shared[start][other]) }
  end
}
