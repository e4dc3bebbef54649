// What a trainee's barred list has to be, in terms of the saved answers and the saved terms. This
// is written from the rules in NOTES.md, and calls none of the code that makes a list. It takes the
// exempt phrases from exemption.stet, which proves them against a rule of its own.
import server/private_rows { Private, Reader }
import ../share/phrases { Phrase, Plain, plain_words }
import ../share/runs { is_in }
import ./catchphrases { is_habit }
import ./exemption
import ./habits { has_no_exempt_phrase, is_worse }
import ./records
import ./rows { Answer, Bar }
import ./state { State }

// `own` reads the trainee's rows.
pub spec fn is_fair(barred: [Bar], db: State, own: Reader) -> Bool {
  opaque

  answers = records.in_turn(db, own).map(sent => plain_words(sent.answer.text))
  exempt = exemption.phrases_for(answers, db.term_words())
  any listed: List<List<Plain>> {
    is_worst(listed, answers, exempt)
      and is_saved_as(barred, listed, db, own)
      and spares_the_terms(listed, db.term_words())
  }
}

// Whether these are the five worst habits that aren't exempt, or all of them, worst first.
pub spec fn is_worst(listed: [List<Plain>], answers: [List<Plain>], exempt: Set<Phrase>) -> Bool {
  listed.size <= 5
    and (every i in 1..listed.size { is_worse(answers, listed[i - 1], listed[i]) })
    and (every run in listed {
      is_habit(run, answers, exempt) and has_no_exempt_phrase(run, exempt)
    })
    and every run: List<Plain> {
      if is_habit(run, answers, exempt)
          and has_no_exempt_phrase(run, exempt)
          and not listed.has(run) {
        listed.size == 5 and every worse in listed { is_worse(answers, worse, run) }
      }
    }
}

pub spec fn spares_the_terms(listed: [List<Plain>], terms: [List<Plain>]) -> Bool {
  every run in listed {
    every term in terms { exemption.is_clear_of(run, term) }
  }
}

pub spec fn is_saved_as(barred: [Bar], listed: [List<Plain>], db: State, own: Reader) -> Bool {
  barred.size == listed.size and barred.all_distinct(bar => bar.run) and every i, bar in barred {
    bar.run == listed[i].join(" ") and bar.count == times_said(db, own, listed[i]) >= 2
  }
}

// The number of the trainee's saved answers that have the run, word for word.
pub spec fn times_said(db: State, own: Reader, run: [Plain]) -> Int {
  db.answers.entries().count(((key, stored)) => key.0 == own.owner and contains(stored, own, run))
}

pub spec fn contains(stored: Private<Answer>, own: Reader, run: [Plain]) -> Bool {
  stored.read(own) is some(answer) and is_in(plain_words(answer.text), run)
}
