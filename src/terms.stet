// The cricket terms that a coach has exempted, which are never barred from a new answer.
import calls
import server/backend { Staff, User }
import ../share/phrases { Phrase }
import ./requests
import ./rows { Meaning }
import ./state { State }

pub data Term { key phrase: Phrase, meaning: Text }

export query list(_: User, db: State) -> List<Term> {
  db.terms.all().map(row => Term { phrase: row.key(), meaning: row.value().meaning })
}

// `wording` can have capitals and punctuation, as an answer can.
export mutation exempt(staff: Staff, edit db: State, wording: Text, meaning: Meaning = "") {
  phrase = phrase_of(wording)
  if db.terms.has(phrase) {
    fail calls.invalid("“{phrase}” is already exempt.", field: "wording")
  }

  db.terms.insert(phrase, rows.Term { meaning })
  requests.remove_all_for(edit db, User.of_staff(staff), phrase)
}

export mutation withdraw(_: Staff, edit db: State, phrase: Phrase) { db.terms.remove(phrase) }

fn phrase_of(wording: Str) -> Phrase {
  if wording.char_count() > 200 {
    fail calls.invalid("A term can be up to 200 characters.", field: "wording")
  }

  if phrases.sayings(wording) is [only] { return only.phrase }
  count = phrases.words(wording).size.with_noun("word", "words")
  fail calls.invalid("A phrase is three words, and that's {count}.", field: "wording")
}
