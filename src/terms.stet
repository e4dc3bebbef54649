// The cricket terms that a coach has exempted, which are never barred from a new answer.
import calls
import server/backend { Staff, User }
import ../share/direction
import ../share/limits { max_answer_characters, min_term_words }
import ../share/phrases { Word }
import ../share/runs { Run }
import ./requests
import ./rows { Meaning }
import ./state { State }

pub data Term { key run: Run, wording: Text, meaning: Text }

export query list(_: User, db: State) -> List<Term> {
  db.terms.all().map(row => shown(row.key(), row.value()))
}

fn shown(run: Run, saved: rows.Term) -> Term {
  Term { run, wording: saved.wording else run, meaning: saved.meaning }
}

// `wording` can have capitals and punctuation, as an answer can. `settling` has the ids of the
// waiting requests that the coach was told it would settle.
export mutation exempt(
  staff: Staff,
  edit db: State,
  wording: Text,
  meaning: Meaning = "",
  settling: List<Text> = [],
) {
  words = words_of_term(wording)
  run = runs.of(words.map(word => word.plain))
  if db.terms.get(run) is some(saved) {
    quoted = direction.quoted(shown(run, saved).wording)
    fail calls.invalid("{quoted} is already exempt.", field: "wording")
  }

  trimmed = phrases.wording(wording, words[0].start, words[words.size - 1].end)
  db.terms.insert(run, rows.Term { meaning, wording: trimmed })
  requests.settle(edit db, User.of_staff(staff), run, settling)
}

export mutation withdraw(_: Staff, edit db: State, run: Run) { db.terms.remove(run) }

fn words_of_term(wording: Str) -> List<Word> {
  // A habit's wording is part of an answer, so any of them fits.
  if wording.char_count() > max_answer_characters {
    limit = max_answer_characters.with_commas()
    fail calls.invalid("A term can be up to {limit} characters.", field: "wording")
  }

  words = phrases.words(wording)
  if words.size >= min_term_words { return words }
  count = if words.is_empty() { "no words" } else { "only one word" }
  fail calls.invalid("A term is two words or more, and that's {count}.", field: "wording")
}
