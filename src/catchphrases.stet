// Finds the whole expression that each of a trainee's repeated phrases comes in. `answers` has the
// words in each of their answers, oldest first.
import ../share/limits { habit_count }
import ../share/phrases { Phrase, Plain }
import ../share/runs { is_at, is_in }
import ./exemption { phrase_at }

// `said_in` has the position of each answer that has these words.
pub data Catchphrase { words: [Plain], said_in: List<Size> }

// A position among the answers, and one among that answer's words.
data Place { answer: Size, at: Size }

// The words from `start` up to `end`.
data Span { start: Size, end: Size }

// ## The rules in NOTES.md, which the claims are judged by
// Here `phrase` is a phrase's three words.

pub spec fn answers_with(answers: [List<Plain>], run: [Plain]) -> Int {
  answers.count(answer => is_in(answer, run))
}

pub spec fn is_repeated(phrase: [Plain], answers: [List<Plain>]) -> Bool {
  phrase.size == 3 and answers_with(answers, phrase) >= 2
}

pub spec fn is_catchphrase(
  run: [Plain],
  phrase: [Plain],
  answers: [List<Plain>],
  exempt: Set<Phrase>,
) -> Bool {
  goes_with(run, phrase, answers, exempt) and every other: List<Plain> {
    if goes_with(other, phrase, answers, exempt) {
      other.size < run.size or (other.size == run.size and is_said_as_early(run, other, answers))
    }
  }
}

// Whether the run contains the phrase, and is in every answer that does.
spec fn goes_with(
  run: [Plain],
  phrase: [Plain],
  answers: [List<Plain>],
  exempt: Set<Phrase>,
) -> Bool {
  is_in(run, phrase) and is_unmixed(run, exempt) and every answer in answers {
    if is_in(answer, phrase) { is_in(answer, run) }
  }
}

pub spec fn is_unmixed(run: [Plain], exempt: Set<Phrase>) -> Bool {
  every at in 0..run.size - 2 {
    exempt.has(phrase_at(run, at)) == exempt.has(phrase_at(run, 0))
  }
}

// Wherever `other` is said, `run` is in an earlier answer, or no later in that one.
spec fn is_said_as_early(run: [Plain], other: [Plain], answers: [List<Plain>]) -> Bool {
  every position, answer in answers {
    every at in 0..=answer.size {
      if is_at(answer, other, at) {
        (any earlier in 0..position { is_in(answers[earlier], run) })
          or any before in 0..=at { is_at(answer, run, before) }
      }
    }
  }
}

// ## Finding them

// The catchphrase of each phrase that's in two or more answers.
pub fn all(answers: [List<Plain>], exempt: Set<Phrase>) -> List<Catchphrase> {
  from answers

  places = places_in(answers)
  var found = List<Catchphrase>()
  for position in 0..answers.size {
    found.append(first_said_in(position, answers, places, exempt))
  }

  found
}

// Where each three words in a row are said.
fn places_in(answers: [List<Plain>]) -> Map<[Plain], List<Place>> {
  var places = Map<[Plain], List<Place>>()
  for position, answer in answers {
    for at in 0..answer.size - 2 {
      places.get_or_insert(answer[at..at + 3], []).push(Place { answer: position, at })
    }
  }

  places
}

// The catchphrases of the phrases that this answer is the first to have.
fn first_said_in(
  position: Size,
  answers: [List<Plain>],
  places: Map<[Plain], List<Place>>,
  exempt: Set<Phrase>,
) -> List<Catchphrase> {
  from answers

  answer = answers[position]
  (shared, unmixed) = (shared_ends(answer, answers, places), unmixed_ends(answer, exempt))
  var done = Set<[Plain]>(), found = Map<Span, List<Size>>()
  for at, ends in shared {
    said_in = reaching(ends, at + 3)
    phrase = answer[at..at + 3]
    if said_in.size < habit_count or said_in[0] != position or done.has(phrase) { continue }
    done.add(phrase)
    found[longest(position, places[phrase], said_in, shared, unmixed)] = said_in
  }

  found.map((span, said_in) => Catchphrase { words: answer[span.start..span.end], said_in })
}

// For each phrase in `answer`, and each of `answers`, where the longest run ends that starts with
// that phrase and is in both.
fn shared_ends(
  answer: [Plain],
  answers: [List<Plain>],
  places: Map<[Plain], List<Place>>,
) -> List<List<Size>> {
  var ends = List.filled(answers.size, Size(0)), found = List<List<Size>>()
  for start in 0..answer.size - 2 {
    for place in places[answer[start..start + 3]] {
      if ends[place.answer] == answer.size { continue }
      other = answers[place.answer]

      // This match began a word earlier, so its end is known. Following it again would take cubic
      // time on an answer that repeats one word.
      if start > 0 and place.at > 0 and answer[start - 1] == other[place.at - 1] { continue }
      end = start + answer[start..].common_prefix(other[place.at..]).size
      ends[place.answer] = max(ends[place.answer], end)
    }

    found.push(ends)
  }

  found
}

// For each phrase in `answer`, where the longest run ends that starts with it and doesn't mix
// exempt phrases with others.
fn unmixed_ends(answer: [Plain], exempt: Set<Phrase>) -> List<Size> {
  is_exempt = phrases.among(answer).map(phrase => exempt.has(phrase))
  var ends: List<Size> = List.filled(is_exempt.size, answer.size)
  for next in reverse 1..is_exempt.size {
    ends[next - 1] = if is_exempt[next - 1] == is_exempt[next] { ends[next] } else { next + 2 }
  }

  ends
}

// The positions of the answers whose shared run gets as far as `end`.
fn reaching(ends: [Size], end: Size) -> List<Size> {
  var found = List<Size>()
  for position, reached in ends {
    if reached >= end { found.push(position) }
  }

  found
}

// The longest run around any of a phrase's places in this answer, and of those the first.
fn longest(
  position: Size,
  places: [Place],
  said_in: [Size],
  shared: [List<Size>],
  unmixed: [Size],
) -> Span {
  var best = Span { start: 0, end: 0 }
  for place in places {
    if place.answer != position { continue }
    for start in reverse 0..=place.at {
      var end = unmixed[start]
      for other in said_in { end = min(end, shared[start][other]) }
      if end < place.at + 3 { break }
      if (end - start, best.start) > (best.end - best.start, start) { best = Span { start, end } }
    }
  }

  best
}
