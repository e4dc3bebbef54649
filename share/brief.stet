// What a coach tells the trainees about one moment of a match.

// `mark` is how a scorer would write it in the book.
pub table Outcome | label: Str      | mark: Str {
  dot_ball        | "Dot ball"      | "•"
  runs            | "Runs"          | "+"
  four            | "Four"          | "4"
  six             | "Six"           | "6"
  wicket          | "Wicket"        | "W"
  appeal          | "Appeal"        | "?"
  pause           | "Break in play" | "…"
}

// A form shows the message that follows each `where`.
pub type Title = Text
  where not it.is_blank() and it.char_count() <= 80, "Enter a title of up to 80 characters."

pub type Situation = Text where it.char_count() <= 100, "Keep the situation to 100 characters."

pub type Description = Text
  where not it.is_blank() and it.char_count() <= 600, "Describe the moment in up to 600 characters."

pub data Brief {
  title: Title,
  outcome: Outcome = :dot_ball,
  situation: Situation,
  description: Description,
}
