// A trainee's habits in their own words. Sent answers never change, so a wording is read from them
// each time, and lists and requests are saved without it.
import server/private_rows { Reader }
import ../share/phrases { plain_words }
import ../share/runs { Run, words_in }
import ./records
import ./rows { Bar }
import ./state { State }

// A habit on a barred list, as the page gets it.
pub data WordedBar { key run: Run, wording: Text, count: Int }

// Whether `shown` is how the run was typed, at its first place in the earliest answer that has it.
spec fn is_first_wording(shown: Text, answers: [Text], run: Run) -> Bool {
  any i, text in answers {
    spec said = phrases.words(text)
    is_unsaid(answers[..i], run)
      and runs.find(plain_words(text), words_in(run)) is some(at)
      and shown == phrases.wording(text, said[at].start, said[at + words_in(run).size - 1].end)
  }
}

spec fn is_unsaid(answers: [Text], run: Run) -> Bool {
  every text in answers { not runs.is_in(plain_words(text), words_in(run)) }
}

// The wording of each of `wanted`, from answers that are in the order they were sent. A run that
// was saved when words were read differently may be in none of them, and stays as it is.
pub fn first_in(answers: [Text], wanted: [Run]) -> Map<Run, Text> {
  claim every run in wanted {
    result.get(run) is some(shown)
      and if is_unsaid(answers, run) { shown == run } else { is_first_wording(shown, answers, run) }
  }

  var found = Map.of(wanted, run => (run, run))
  var missing = found.map((run, _) => (copy run, words_in(run)))
  for text in answers {
    if missing.is_empty() { break }
    said = phrases.words(text)
    plain = said.map(word => word.plain)
    for (run, words) in take replace(edit missing, []) {
      if runs.find(plain, words) is some(at) {
        found[run] = phrases.wording(text, said[at].start, said[at + words.size - 1].end)
      } else {
        missing.push((run, words))
      }
    }
  }

  found
}

// The same, from one trainee's saved answers.
pub fn of(db: State, reader: Reader, wanted: [Run]) -> Map<Run, Text> {
  first_in(records.texts(db, reader), wanted)
}

pub fn of_list(db: State, reader: Reader, barred: [Bar]) -> List<WordedBar> {
  added_to(barred, of(db, reader, barred.map(bar => bar.run)))
}

// `wordings` has to have each of the list's runs.
pub fn added_to(barred: [Bar], wordings: Map<Run, Text>) -> List<WordedBar> {
  barred.map((Bar { run, count }) => WordedBar { run, wording: wordings[run], count })
}

pub fn removed_from(barred: [WordedBar]) -> List<Bar> {
  barred.map(bar => Bar { run: bar.run, count: bar.count })
}
