fn out_of_ten(repeats: [Int]) -> List<Score> {
  repeats.map(count => Score { exercise: 1, repeats: count, phrases: 10 })
}

test "a share is rounded, and weighs each answer by its length" {
  expect percent_repeated([Score { exercise: 1, repeats: 2, phrases: 3 }]) == 67
  expect percent_repeated([Score { exercise: 1, repeats: 1, phrases: 3 }]) == 33
  expect percent_repeated([Score { exercise: 1, repeats: 0, phrases: 0 }]) is none
  expect percent_repeated([
    Score { exercise: 1, repeats: 1, phrases: 1 },
    Score { exercise: 2, repeats: 0, phrases: 9 },
  ]) == 10
}

test "the last three answers are compared with the three before, but never with the first" {
  expect of([]) is none and of(out_of_ten([0])) is none
  expect of(out_of_ten([0, 4])) == Trend { lately: 40, before: none, is_early: true }
  expect of(out_of_ten([0, 4, 2, 3])) == Trend { lately: 30, before: none, is_early: true }
  expect of(out_of_ten([0, 8, 4, 2, 3])) == Trend { lately: 30, before: 80, is_early: false }
  expect of(out_of_ten([0, 1, 9, 8, 7, 4, 2, 3]))
    == Trend { lately: 30, before: 80, is_early: false }
}

test "an answer with no phrases keeps its place in a group, and a group of them has no figure" {
  blanks = List.filled(3, Score { exercise: 1, repeats: 0, phrases: 0 })
  expect of(out_of_ten([0, 4]) + blanks) == Trend { lately: none, before: 40, is_early: false }
  expect of(blanks + out_of_ten([4, 2, 3])) == Trend { lately: 30, before: none, is_early: false }
  expect of(out_of_ten([0, 8, 4]) + blanks[..2])
    == Trend { lately: 40, before: 80, is_early: false }
}
