// The cricket terms that a coach has exempted, which are never barred from a new answer.
import calls
import server/backend { Staff, User }
import ../share/limits { max_answer_characters }
import ../share/phrases { Phrase, Saying }
import ./requests
import ./rows { Meaning }
import ./state { State }

pub data Term { key phrase: Phrase, wording: Text, meaning: Text }

export query list(_: User, db: State) -> List<Term> {
  db.terms.all().map(row => shown(row.key(), row.value()))
}

fn shown(phrase: Phrase, saved: rows.Term) -> Term {
  Term { phrase, wording: saved.wording else phrase, meaning: saved.meaning }
}

// `wording` can have capitals and punctuation, as an answer can.
export mutation exempt(staff: Staff, edit db: State, wording: Text, meaning: Meaning = "") {
  saying = only_saying(wording)
  phrase = saying.phrase
  if db.terms.get(phrase) is some(saved) {
    fail calls.invalid("“{shown(phrase, saved).wording}” is already exempt.", field: "wording")
  }

  db.terms.insert(phrase, rows.Term {
    meaning,
    wording: phrases.wording(wording, saying.start, saying.end),
  })

  requests.remove_all_for(edit db, User.of_staff(staff), phrase)
}

export mutation withdraw(_: Staff, edit db: State, phrase: Phrase) { db.terms.remove(phrase) }

fn only_saying(wording: Str) -> Saying {
  // A habit's wording is part of an answer, so any of them fits.
  if wording.char_count() > max_answer_characters {
    limit = max_answer_characters.with_commas()
    fail calls.invalid("A term can be up to {limit} characters.", field: "wording")
  }

  if phrases.sayings(wording) is [only] { return only }
  count = phrases.words(wording).size.with_noun("word", "words")
  fail calls.invalid("A phrase is three words, and that's {count}.", field: "wording")
}
