// A trainee's phrases in their own words. Sent answers never change, so a wording is read from them
// each time, and lists and requests are saved without it.
import server/private_rows { Reader }
import ../share/phrases { Phrase }
import ./records
import ./rows { Bar }
import ./state { State }

// A barred phrase, as the page gets it.
pub data WordedBar { key phrase: Phrase, wording: Text, count: Int }

// Whether `shown` is how the phrase was typed, at its first place in the earliest answer that has
// it.
spec fn is_first_wording(shown: Text, answers: [Text], phrase: Phrase) -> Bool {
  any i, text in answers {
    is_unsaid(answers[..i], phrase)
      and phrases.sayings(text).first_where(it => it.phrase == phrase) is some(saying)
      and shown == phrases.wording(text, saying.start, saying.end)
  }
}

spec fn is_unsaid(answers: [Text], phrase: Phrase) -> Bool {
  every text in answers { not phrases.sayings(text).any(it => it.phrase == phrase) }
}

// The wording of each of `wanted`, from answers that are in the order they were sent. A phrase that
// was saved when words were read differently may be in none of them, and stays as it is.
pub fn first_in(answers: [Text], wanted: [Phrase]) -> Map<Phrase, Text> {
  claim every phrase in wanted {
    result.get(phrase) is some(shown)
      and if is_unsaid(answers, phrase) {
        shown == phrase
      } else {
        is_first_wording(shown, answers, phrase)
      }
  }

  var found = Map.of(wanted, phrase => (phrase, phrase)), missing = Set.of(wanted)
  for position, text in answers {
    invariant every phrase in wanted {
      found.get(phrase) is some(shown)
        and if missing.has(phrase) {
          shown == phrase and is_unsaid(answers[..position], phrase)
        } else {
          is_first_wording(shown, answers, phrase)
        }
    }

    if missing.is_empty() { break }
    said = phrases.sayings(text)
    for place, saying in said {
      invariant every phrase in wanted {
        found.get(phrase) is some(shown)
          and if missing.has(phrase) {
            shown == phrase
              and is_unsaid(answers[..position], phrase)
              and not said[..place].any(it => it.phrase == phrase)
          } else {
            is_first_wording(shown, answers, phrase)
          }
      }

      if not missing.has(saying.phrase) { continue }
      missing.swap_remove(saying.phrase)
      found[saying.phrase] = phrases.wording(text, saying.start, saying.end)
    }
  }

  found
}

// The same, from one trainee's saved answers.
pub fn of(db: State, reader: Reader, wanted: [Phrase]) -> Map<Phrase, Text> {
  first_in(records.texts(db, reader), wanted)
}

pub fn of_list(db: State, reader: Reader, barred: [Bar]) -> List<WordedBar> {
  added_to(barred, of(db, reader, barred.map(bar => bar.phrase)))
}

// `wordings` has to have each of the list's phrases.
pub fn added_to(barred: [Bar], wordings: Map<Phrase, Text>) -> List<WordedBar> {
  barred.map((Bar { phrase, count }) => WordedBar { phrase, wording: wordings[phrase], count })
}

pub fn removed_from(barred: [WordedBar]) -> List<Bar> {
  barred.map(bar => Bar { phrase: bar.phrase, count: bar.count })
}
