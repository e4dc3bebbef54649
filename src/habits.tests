import ../share/phrases { phrases_in }

fn barred_after(answers: [Text], exempt: [Phrase] = []) -> List<(Phrase, Int)> {
  worst(answers.map(answer => phrases_in(answer)), Set.of(exempt))
    .map(habit => (habit.phrase, habit.count))
}

test "nothing is barred until it's in two answers" {
  expect barred_after([]).is_empty()
  expect barred_after(["What a shot! What a shot! What a shot!"]).is_empty()
  expect barred_after(["What a shot! What a shot!", "Oh, WHAT a shot."]) == [("what a shot", 2)]
}

test "a phrase doesn't run from one answer into the next" {
  expect barred_after(["what a", "shot", "what a", "shot"]).is_empty()
}

test "a higher count comes first, and then the more recent" {
  answers: List<Text> = ["a a a", "a a a", "a a a", "b b b", "c c c", "b b b", "c c c"]
  expect barred_after(answers) == [("a a a", 3), ("c c c", 2), ("b b b", 2)]
}

test "five are barred, and an exempt phrase gives its place to the sixth" {
  answers: List<Text> = ["a b c d e f g h", "a b c d e f g h"]
  expect barred_after(answers).map(it => it.0) == ["a b c", "b c d", "c d e", "d e f", "e f g"]
  expect barred_after(answers, ["b c d"]).map(it => it.0)
    == ["a b c", "c d e", "d e f", "e f g", "f g h"]
}

// ## A slow model
// With only three words, generated answers are full of repeats and ties.

type SampleWord = gone | out | shot

fn written(answer: [SampleWord]) -> Text { answer.map(word => word.name).join(" ") }

// This searches the text for each possible phrase, and shares nothing with the code.
fn slowly_barred(answers: [Text], exempt: Phrase) -> List<(Phrase, Int)> {
  var found = List<(Int, Int, Phrase)>()
  for first in SampleWord.all {
    for second in SampleWord.all {
      for third in SampleWord.all {
        phrase = written([first, second, third])
        count = answers.count(answer => answer.contains(phrase))
        latest = answers.find_last_where(answer => answer.contains(phrase)) else continue
        if count >= 2 and phrase != exempt { found.push((-count, -latest, phrase)) }
      }
    }
  }

  found.sort()
  found.truncate(5)
  found.map(((minus_count, _, phrase)) => (phrase, -minus_count))
}

test "the barred list matches a slow model" (said: List<List<SampleWord>>, term: [SampleWord; 3]) {
  (answers, exempt) = (said.map(answer => written(answer)), written(term))
  expect barred_after(answers, [exempt]) == slowly_barred(answers, exempt)
}
