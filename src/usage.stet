// How often each term is said, and an example of it. A coach is shown everyone's answers, and a
// trainee just their own.
import server/backend { User }
import ../share/phrases { plain_words }
import ../share/runs { Run, Searchable }
import ./access
import ./account
import ./excerpts { Excerpt }
import ./records { Sent }
import ./state { State }

// `answers` is how many have the term, and the rest is from the one that was sent last.
pub data Usage { answers: Int, example: Excerpt, trainee_name: Text, exercise: Int }

// `history` is their answers, in the order that they sent them.
data Speaker { name: Text, history: List<Sent> }

// A term that hasn't been said is left out.
export query of_terms(user: User, db: State) -> Map<Run, Usage> {
  speakers = access.readers_of_answers(db, user).map(reader => {
    Speaker { name: account.name_of(db, reader.owner), history: records.answers(db, reader) }
  })

  among(speakers, db.terms.all().keys())
}

fn among(speakers: [Speaker], terms: [Run]) -> Map<Run, Usage> {
  said = speakers.map(it => it.history.map(sent => Searchable(plain_words(sent.answer.text))))
  var found = Map<Run, Usage>()
  for term in terms {
    has_it = said.map(answers => answers.map(answer => answer.has(term)))
    (who, at) = latest(speakers, has_it) else continue
    sent = speakers[who].history[at]
    found[term] = Usage {
      answers: has_it.sum(own => own.count(it => it)),
      example: excerpts.around(sent.answer.text, term),
      trainee_name: speakers[who].name,
      exercise: sent.exercise,
    }
  }

  found
}

// Of the answers that `has_it` picks, whose was sent last, and where it is in their history. A
// clock can be set back, so times only decide between trainees.
fn latest(speakers: [Speaker], has_it: [List<Bool>]) -> (Int, Int)? {
  var lasts = List<(Int, Int)>()
  for who, own in has_it {
    if own.find_last_where(it => it) is some(at) { lasts.push((who, at)) }
  }

  lasts.max_by(((who, at)) => speakers[who].history[at].answer.sent_at)
}
