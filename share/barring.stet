// What a barred list keeps out of an answer. The server refuses an answer by this, and the page
// warns by it, so the two agree. `listed` has the run of each habit on the list.
import ./phrases { Phrase }
import ./runs { Run }

// The barred `phrases` that a text has, and the listed `habits` that those come from.
pub data Breach { phrases: List<Phrase>, habits: List<Run> }

// Any three words in a row from something on a list are barred.
pub fn phrases_of(listed: [Run]) -> List<Phrase> {
  claim every run in listed {
    every phrase in runs.phrases_in(run) { result.has(phrase) }
  }

  listed.flat_map(run => runs.phrases_in(run))
}

pub fn breach(text: Str, listed: [Run]) -> Breach {
  claim result.habits.is_empty() == avoids(text, listed)
  claim every run in listed { result.habits.has(run) != avoids(text, [run]) }

  used = phrases.found_in(text, phrases_of(listed))
  Breach { phrases: used, habits: habits_with(used, listed) }
}

// The listed habits that any of these phrases is three words in a row from.
pub fn habits_with(several: [Phrase], listed: [Run]) -> List<Run> {
  claim every run in result { listed.has(run) }
  claim every run in listed {
    result.has(run) == any phrase in runs.phrases_in(run) { several.has(phrase) }
  }

  if several.is_empty() { return [] }
  wanted = Set.of(several)
  listed.filter(run => runs.phrases_in(run).any(phrase => wanted.has(phrase)))
}

pub spec fn avoids(text: Str, listed: [Run]) -> Bool {
  opaque

  every run in listed {
    every phrase in runs.phrases_in(run) { not phrases.phrases_in(text).has(phrase) }
  }
}
