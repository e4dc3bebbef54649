// How often each term is said, and an example of it. A coach is shown everyone's answers, and a
// trainee just their own.
import server/backend { User }
import ../share/phrases { plain_words }
import ../share/runs { Run, Searchable }
import ./access
import ./account
import ./excerpts { Excerpt }
import ./records { Sent }
import ./state { State }

// `answers` is how many have the term, and the rest is from the one that was sent last.
pub data Usage { answers: Int, example: Excerpt, trainee_name: Text, exercise: Int }

// `history` is their answers, in the order that they sent them.
data Speaker { name: Text, history: List<Sent> }

// A term that hasn't been said is left out.
export query of_terms(user: User, db: State) -> Map<Run, Usage> {
  speakers = access.readers_of_answers(db, user).map(reader => {
    Speaker { name: account.name_of(db, reader.owner), history: records.answers(db, reader) }
  })

  among(speakers, db.terms.all().keys())
}

fn among(speakers: [Speaker], terms: [Run]) -> Map<Run, Usage> {
  claim every term in terms { has_count_and_last_example(result.get(term), speakers, term) }

  said = speakers.map(it => it.history.map(sent => Searchable(plain_words(sent.answer.text))))
  var found = Map<Run, Usage>()
  for done, term in terms {
    invariant every it in terms[..done] { has_count_and_last_example(found.get(it), speakers, it) }
    invariant every it, _ in found { terms[..done].has(it) }

    if of_term(speakers, said, term) is some(usage) { found[term] = usage }
  }

  found
}

// `said` has the words of each speaker's answers.
fn of_term(speakers: [Speaker], said: [List<Searchable>], term: Run) -> Usage? {
  proved require said.size == speakers.size and every who, own in said {
    own.size == speakers[who].history.size and every at, answer in own {
      plain_words(speakers[who].history[at].answer.text) returns _
        and answer.words == plain_words(speakers[who].history[at].answer.text)
    }
  }

  claim has_count_and_last_example(result, speakers, term)

  words = runs.words_in(term)
  has_it = said.map(own => own.map(answer => answer.has(term)))
  prove every who, own in has_it {
    own.size == speakers[who].history.size
      and every at, has in own { has == says(speakers[who].history[at], term) }
  }

  prove every who, own in has_it {
    own.count(it => it) == speakers[who].history.count(sent => says(sent, term))
  }

  (who, at) = try latest(speakers, has_it)
  sent = speakers[who].history[at]
  Usage {
    answers: has_it.sum(own => own.count(it => it)),
    example: excerpts.around(sent.answer.text, words),
    trainee_name: speakers[who].name,
    exercise: sent.exercise,
  }
}

// Of the answers that `has_it` picks, whose was sent last, and where it is in their history. A
// clock can be set back, so times only decide between trainees.
fn latest(speakers: [Speaker], has_it: [List<Bool>]) -> (Int, Int)? {
  proved require has_it.size == speakers.size
  proved require every who, own in has_it { own.size == speakers[who].history.size }
  claim (result is none) == every own in has_it { not own.has(true) }
  claim if result is some((who, at)) {
    is_last(has_it[who], at) and every other, own in has_it {
      every last in 0..own.size {
        if is_last(own, last) {
          speakers[other].history[last].answer.sent_at <= speakers[who].history[at].answer.sent_at
        }
      }
    }
  }

  var lasts = List<(Int, Int)>()
  for who, own in has_it {
    invariant every (other, at) in lasts { 0 <= other < who and is_last(has_it[other], at) }
    invariant every other in 0..who {
      every at in 0..has_it[other].size {
        if is_last(has_it[other], at) { lasts.has((other, at)) }
      }
    }

    invariant lasts.is_empty() == every other in has_it[..who] { not other.has(true) }

    if own.find_last_where(it => it) is some(at) { lasts.push((who, at)) }
  }

  lasts.max_by(((who, at)) => speakers[who].history[at].answer.sent_at)
}

// ## What the claims are judged by

spec fn is_last(picked: [Bool], at: Int) -> Bool {
  0 <= at < picked.size and picked[at] and every later in at + 1..picked.size { not picked[later] }
}

spec fn says(sent: Sent, term: Run) -> Bool {
  runs.is_in(plain_words(sent.answer.text), runs.words_in(term))
}

spec fn says_last(speaker: Speaker, at: Int, term: Run) -> Bool {
  says(speaker.history[at], term)
    and every later in at + 1..speaker.history.size { not says(speaker.history[later], term) }
}

// Whether it counts the answers that have the term and quotes the last, or is none as none has it.
spec fn has_count_and_last_example(shown: Usage?, speakers: [Speaker], term: Run) -> Bool {
  opaque

  usage = shown else return every it in speakers {
    every sent in it.history { not says(sent, term) }
  }

  usage.answers == speakers.sum(it => it.history.count(sent => says(sent, term)))
    and any speaker in speakers {
      any at, sent in speaker.history {
        says_last(speaker, at, term)
          and excerpts.is_around(usage.example, sent.answer.text, runs.words_in(term))
          and usage.trainee_name == speaker.name
          and usage.exercise == sent.exercise
          and every other in speakers {
            every last, rival in other.history {
              if says_last(other, last, term) { rival.answer.sent_at <= sent.answer.sent_at }
            }
          }
      }
    }
}
