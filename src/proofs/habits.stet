// The lemmas behind the claims on `ranked`.
part of habits

proof fn first_phrase_decides(
  words: [Plain],
  said_in: [Size],
  answers: [List<Plain>],
  exempt: Set<Phrase>,
) {
  require is_habit_said_in(words, said_in, answers, exempt)
  claim words.size >= 3 and words[..3].join(" ") == phrase_at(words, 0)
  claim exempt.has(phrase_at(words, 0)) != has_no_exempt_phrase(words, exempt)
}

spec fn has_its_count_and_latest(habit: Habit, answers: [List<Plain>]) -> Bool {
  habit.said_in.size == catchphrases.answers_with(answers, habit.words) >= 2
    and habit.said_in[habit.said_in.size - 1] == last_with(answers, habit.words)
}

proof fn figures_agree(habit: Habit, answers: [List<Plain>], exempt: Set<Phrase>) {
  require describes_a_habit(habit, answers, exempt)
  claim has_its_count_and_latest(habit, answers)

  last = habit.said_in[habit.said_in.size - 1]
  prove habit.said_in.has(last) and is_in(answers[last], habit.words)
  prove every position in habit.said_in { position <= last }
}
