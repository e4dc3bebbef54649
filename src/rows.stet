// The rows that the server saves. state.stet has their tables, and the rules for changing them.
import ../share/brief { Brief }
import ../share/limits { max_answer_characters }
import ../share/phrases { Phrase }

// A form shows the message that follows each `where`.
pub type UserName = Text
  where not it.is_blank() and it.char_count() <= 100, "Enter a name of up to 100 characters."

pub type Language = Text where it.char_count() <= 40, "Keep the language to 40 characters."

pub type Commentary = Text
  where not it.is_blank() and it.char_count() <= max_answer_characters,
    "Write your commentary, in up to 1,000 characters."

pub type Remark = Text
  where not it.is_blank() and it.char_count() <= 2_000, "Write a comment of up to 2,000 characters."

pub type Meaning = Text where it.char_count() <= 200, "Keep the meaning to 200 characters."

pub data Exercise { brief: Brief }

// A term from before wordings were saved has none, and is listed by its key.
pub data Term { meaning: Meaning, wording: Text? = none }

pub data TermRequest { phrase: Phrase, meaning: Meaning, is_declined: Bool = false }

// A barred phrase, and how many of the trainee's answers had it when it was barred.
pub data Bar { key phrase: Phrase, count: Int }

// An answer that has been opened and not yet sent, with the list that it will be checked against.
pub data Opening { exercise: Int, barred: List<Bar> }

// `turn` is 1 for a trainee's first answer, whichever exercise that was for.
pub data Answer { text: Commentary, barred: List<Bar>, turn: Int, sent_at: Moment }

pub data Comment { author_id: Text, text: Remark, written_at: Moment }

pub fn bars(barred: [Bar], phrase: Phrase) -> Bool { barred.any(bar => bar.phrase == phrase) }

// The barred phrases that the text has in it.
pub fn breaches(text: Str, barred: [Bar]) -> List<Phrase> {
  claim result.is_empty() == every bar in barred { not phrases.phrases_in(text).has(bar.phrase) }

  phrases.found_in(text, barred.map(bar => bar.phrase))
}
