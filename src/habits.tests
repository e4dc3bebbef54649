import ../share/phrases { plain_words }
import ./model { SampleWord, written }

fn barred_after(texts: [Text], terms: [Text] = []) -> List<(Run, Int)> {
  answers = texts.map(text => plain_words(text))
  worst(answers, exemption.phrases_for(answers, terms.map(term => plain_words(term))))
    .map(habit => (habit.run, habit.count()))
}

test "nothing is barred until it's in two answers" {
  expect barred_after([]).is_empty()
  expect barred_after(["What a shot! What a shot! What a shot!"]).is_empty()
  expect barred_after(["What a shot! What a shot!", "Oh, WHAT a shot."]) == [("what a shot", 2)]
}

test "a phrase doesn't run from one answer into the next" {
  expect barred_after(["what a", "shot", "what a", "shot"]).is_empty()
}

test "a higher count comes first, and then the more recent" {
  answers: List<Text> = ["a a a", "a a a", "a a a", "b b b", "c c c", "b b b", "c c c"]
  expect barred_after(answers) == [("a a a", 3), ("c c c", 2), ("b b b", 2)]
}

test "five are barred, the longest first, and an exempt habit gives its place to the sixth" {
  six: List<Text> = ["a a a", "b b b", "c c c", "d d d", "e e e", "f g h i"]
  answers = [six.join(" one "), six.join(" two ")]
  expect barred_after(answers).map(it => it.0) == ["f g h i", "a a a", "b b b", "c c c", "d d d"]
  expect barred_after(answers, ["b b b"]).map(it => it.0)
    == ["f g h i", "a a a", "c c c", "d d d", "e e e"]
}

test "the barred list matches a slow model" (
  said: List<List<SampleWord>>,
  drawn: List<[SampleWord; 4]>,
) {
  (answers, terms) = (said.map(answer => written(answer)), model.terms_from(drawn))
  barred = barred_after(answers, terms)
  expect barred == model.list(answers, terms)

  // These don't rest on the model's idea of a habit.
  for (run, count) in barred {
    expect answers.count(answer => model.has(answer, run)) == count
    for term in terms {
      expect not model.has(run, term) and not model.runs_in(term, 3).any(it => model.has(run, it))
    }
  }
}
