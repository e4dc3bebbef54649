// The rows that the server saves. state.stet has their tables, and table_rules.stet their rules.
import server/store
import ../share/brief { Brief }
import ../share/limits { max_answer_characters }
import ../share/runs { Run }

// A form shows the message that follows each `where`.
pub type UserName = Text
  where not it.is_blank() and it.char_count() <= 100, "Enter a name of up to 100 characters."

pub type Language = Text where it.char_count() <= 40, "Keep the language to 40 characters."

pub type Commentary = Text
  where not it.is_blank() and it.char_count() <= max_answer_characters,
    "Write your commentary, in up to 1,000 characters."

pub type Remark = Text
  where not it.is_blank() and it.char_count() <= 2_000, "Write a comment of up to 2,000 characters."

pub type Meaning = Text where it.char_count() <= 200, "Keep the meaning to 200 characters."

pub data Exercise { brief: Brief }

// A term from before wordings were saved has none, and is listed by its key.
pub data Term { meaning: Meaning, wording: Text? = none }

pub data TermRequest { run: Run, meaning: Meaning, is_declined: Bool = false }

pub TermRequest is store.Row { run as "phrase" }

// A habit on a barred list, and how many of the trainee's answers had it when it was barred.
pub data Bar { key run: Run, count: Int }

pub Bar is store.Row { run as "phrase" }

pub fn runs_on(barred: [Bar]) -> List<Run> {
  // The rules and the code both call this, so only this claim would notice a slip in it.
  claim result.size == barred.size and every i, bar in barred { result[i] == bar.run }

  barred.map(bar => bar.run)
}

// An answer that has been opened and not yet sent, with the list that it will be checked against.
pub data Opening { exercise: Int, barred: List<Bar> }

// `turn` is 1 for a trainee's first answer, whichever exercise that was for.
pub data Answer { text: Commentary, barred: List<Bar>, turn: Int, sent_at: Moment }

pub data Comment { author_id: Text, text: Remark, written_at: Moment }
