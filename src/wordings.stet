// A trainee's phrases in their own words. Sent answers never change, so a wording is read from them
// each time, and lists and requests are saved without it.
import server/private_rows { Reader }
import ../share/phrases { Phrase }
import ./records
import ./rows { Bar }
import ./state { State }

// A barred phrase, as the page gets it.
pub data WordedBar { key phrase: Phrase, wording: Text, count: Int }

// How each of `wanted` was typed, at its first place in the earliest of `answers` that has it. A
// phrase that was saved when words were read differently may be in none, and stays as it is.
pub fn first_in(answers: [Text], wanted: [Phrase]) -> Map<Phrase, Text> {
  var found = Map.of(wanted, phrase => (phrase, phrase)), missing = Set.of(wanted)
  for text in answers {
    if missing.is_empty() { break }
    for saying in phrases.sayings(text) {
      if not missing.has(saying.phrase) { continue }
      missing.swap_remove(saying.phrase)
      found[saying.phrase] = phrases.wording(text, saying)
    }
  }

  found
}

// The same, from one trainee's saved answers.
pub fn of(db: State, reader: Reader, wanted: [Phrase]) -> Map<Phrase, Text> {
  first_in(records.answers(db, reader).map(sent => sent.answer.text), wanted)
}

pub fn of_list(db: State, reader: Reader, barred: [Bar]) -> List<WordedBar> {
  added_to(barred, of(db, reader, barred.map(bar => bar.phrase)))
}

// `wordings` has to have each of the list's phrases.
pub fn added_to(barred: [Bar], wordings: Map<Phrase, Text>) -> List<WordedBar> {
  barred.map((Bar { phrase, count }) => WordedBar { phrase, wording: wordings[phrase], count })
}

pub fn removed_from(barred: [WordedBar]) -> List<Bar> {
  barred.map(bar => Bar { phrase: bar.phrase, count: bar.count })
}
