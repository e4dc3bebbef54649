// A trainee's habits in their own words. Sent answers never change, so a wording is read from them
// each time, and lists and requests are saved without it.
import server/private_rows { Reader }
import ../share/phrases { plain_words }
import ../share/runs { Run, words_in }
import ./records
import ./rows { Bar }
import ./state { State }

// A habit on a barred list, as the page gets it.
pub data WordedBar { key run: Run, wording: Text, count: Int }

// Whether `shown` is how the run was typed, at its first place in the earliest answer that has it.
spec fn is_first_wording(shown: Text, answers: [Text], run: Run) -> Bool {
  any i, text in answers {
    spec said = phrases.words(text)
    is_unsaid(answers[..i], run)
      and runs.find(plain_words(text), words_in(run)) is some(at)
      and shown == phrases.wording(text, said[at].start, said[at + words_in(run).size - 1].end)
  }
}

spec fn is_unsaid(answers: [Text], run: Run) -> Bool {
  every text in answers { not runs.is_in(plain_words(text), words_in(run)) }
}

// The wording of each of `wanted`, from answers that are in the order they were sent. A run that
// was saved when words were read differently may be in none of them, and stays as it is.
pub fn first_in(answers: [Text], wanted: [Run]) -> Map<Run, Text> {
  claim every run in wanted {
    result.get(run) is some(shown)
      and if is_unsaid(answers, run) { shown == run } else { is_first_wording(shown, answers, run) }
  }

  var found = Map.of(wanted, run => (run, run)), missing = Set.of(wanted)
  their_words = wanted.map(run => words_in(run))
  for position, text in answers {
    invariant every run in wanted {
      found.get(run) is some(shown)
        and if missing.has(run) {
          shown == run and is_unsaid(answers[..position], run)
        } else {
          is_first_wording(shown, answers, run)
        }
    }

    if missing.is_empty() { break }
    said = phrases.words(text)
    plain = said.map(word => word.plain)
    for tried, run in wanted {
      invariant every i, it in wanted {
        found.get(it) is some(shown)
          and if missing.has(it) {
            shown == it
              and is_unsaid(answers[..position], it)
              and (i >= tried or not runs.is_in(plain, their_words[i]))
          } else {
            is_first_wording(shown, answers, it)
          }
      }

      if not missing.has(run) { continue }
      words = their_words[tried]
      at = runs.find(plain, words) else continue
      missing.swap_remove(run)
      found[run] = phrases.wording(text, said[at].start, said[at + words.size - 1].end)
    }
  }

  found
}

// The same, from one trainee's saved answers.
pub fn of(db: State, reader: Reader, wanted: [Run]) -> Map<Run, Text> {
  first_in(records.texts(db, reader), wanted)
}

pub fn of_list(db: State, reader: Reader, barred: [Bar]) -> List<WordedBar> {
  with_wordings(barred, of(db, reader, rows.runs_on(barred)))
}

// `wordings` has to have each of the list's runs.
pub fn with_wordings(barred: [Bar], wordings: Map<Run, Text>) -> List<WordedBar> {
  barred.map((Bar { run, count }) => WordedBar { run, wording: wordings[run], count })
}

pub fn without_wordings(barred: [WordedBar]) -> List<Bar> {
  barred.map(bar => Bar { run: bar.run, count: bar.count })
}
