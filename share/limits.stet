// The numbers in the course's rules, which the page explains and the server applies.

// A phrase that's in this many of a trainee's answers has a catchphrase, and so is part of a habit.
pub const min_habit_answers = 2

// How many habits are barred from an answer, at most.
pub const max_barred = 5

// The fewest words that a coach can exempt as a term.
pub const min_term_words = 2

pub const max_answer_characters = 1_000
