import ../share/phrases { plain_words }
import ../share/runs
import ./exemption
import ./model { SampleWord, written }

// Each catchphrase, with the positions of the answers that it's in.
fn found_in(texts: [Text], terms: [Text] = []) -> List<(Text, List<Size>)> {
  answers = texts.map(text => plain_words(text))
  exempt = exemption.phrases_for(answers, terms.map(term => plain_words(term)))
  Set.of(all(answers, exempt).map(it => (runs.of(it.words), it.said_in))).keys().sorted()
}

test "a catchphrase is the longest run that's in every answer that has its phrase" {
  expect found_in([]).is_empty() and found_in(["a b c a b c", "a b", "c"]).is_empty()
  expect found_in(["x a b c d e y", "Four", "z a b c d e"]) == [("a b c d e", [0, 2])]
  expect found_in(["a b c d e", "a b c d e", "x b c d"])
    == [("a b c d e", [0, 1]), ("b c d", [0, 1, 2])]
}

test "it may be around any of the phrase's places" {
  expect found_in(["What a shot! Oh, what a shot that is", "Oh what a shot that is"])
    == [("oh what a shot that is", [0, 1])]
}

// The third answer keeps the other two phrases from bringing in either run.
test "of equally long runs, it's the one that was said first" {
  (one, other) = each(("x a b c", "a b c y"), ("a b c y", "x a b c"))
  found = found_in(["{one} p {other}", "{other} q {one}", "x a b r b c y"])
  expect found.filter(it => it.1.size == 2) == [("{one}", [0, 1])]
}

test "it never mixes exempt phrases with others" {
  text = "over the rope at square leg"
  expect found_in([text, text], ["square leg"])
    == [("over the rope at", [0, 1]), ("rope at square leg", [0, 1])]
}

test "the catchphrases match a slow model" (
  said: List<List<SampleWord>>,
  drawn: List<[SampleWord; 4]>,
) {
  (answers, terms) = (said.map(answer => written(answer)), model.terms_from(drawn))
  expected = model.catchphrases(answers, terms).keys().sorted()
  found = found_in(answers, terms)
  expect found.map(it => it.0) == expected
  for (run, said_in) in found {
    for position, answer in answers { expect said_in.has(position) == model.has(answer, run) }
  }
}
