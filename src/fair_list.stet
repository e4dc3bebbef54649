// What a trainee's barred list has to be, in terms of the saved answers and the saved terms. This
// is written from the rules in NOTES.md, and calls none of the code that makes a list.
import server/private_rows { Private, Reader }
import ../share/phrases { Phrase, phrases_in }
import ./rows { Answer, Bar }
import ./state { State }

// `own` reads the trainee's rows.
pub spec fn is_fair(barred: [Bar], db: State, own: Reader) -> Bool {
  opaque

  barred.size <= 5
    and (every i in 1..barred.size { is_as_bad(db, own, barred[i - 1].run, barred[i].run) })
    and barred.all_distinct(bar => bar.run)
    and (every bar in barred {
      is_habit(db, own, bar.run) and bar.count == times_said(db, own, bar.run)
    })
    and every phrase: Phrase {
      if is_habit(db, own, phrase) and not barred.any(bar => bar.run == phrase) {
        barred.size == 5 and every bar in barred { is_as_bad(db, own, bar.run, phrase) }
      }
    }
}

spec fn is_habit(db: State, own: Reader, phrase: Phrase) -> Bool {
  times_said(db, own, phrase) >= 2 and db.terms.row(phrase) is none
}

spec fn is_as_bad(db: State, own: Reader, one: Phrase, other: Phrase) -> Bool {
  (count, others_count) = (times_said(db, own, one), times_said(db, own, other))
  count > others_count or (count == others_count and is_as_recent(db, own, one, other))
}

// Whenever the trainee said `other`, they said `one` too, at that turn or a later one.
pub spec fn is_as_recent(db: State, own: Reader, one: Phrase, other: Phrase) -> Bool {
  opaque

  every (key, earlier) in db.answers.entries() {
    if key.0 == own.owner and contains(earlier, own, other) {
      any (later_key, later) in db.answers.entries() {
        later_key.0 == own.owner
          and contains(later, own, one)
          and turn(later, own) >= turn(earlier, own)
      }
    }
  }
}

pub spec fn turn(stored: Private<Answer>, own: Reader) -> Int { stored.read(own)?.turn else 0 }

// The number of the trainee's saved answers that contain the phrase.
pub spec fn times_said(db: State, own: Reader, phrase: Phrase) -> Int {
  db.answers.entries()
    .count(((key, stored)) => key.0 == own.owner and contains(stored, own, phrase))
}

pub spec fn contains(stored: Private<Answer>, own: Reader, phrase: Phrase) -> Bool {
  stored.read(own) is some(answer) and phrases_in(answer.text).has(phrase)
}
