import ../share/phrases { plain_words }
import ./model { SampleWord, written }

fn exempt(answers: [Text], terms: [Text]) -> List<Phrase> {
  phrases_for(answers.map(it => plain_words(it)), terms.map(it => plain_words(it))).keys().sorted()
}

test "any three words in a row from a term are exempt, wherever they're said" {
  expect exempt(["Deep backward square, and in"], ["deep backward square leg"])
    == ["backward square leg", "deep backward square"]
  expect exempt([], ["square leg"]).is_empty() and exempt(["What a shot"], []).is_empty()
}

test "so is a phrase with even one word of a term that's said in full" {
  expect exempt(["Hit out to square leg for one run"], ["square leg"])
    == ["leg for one", "out to square", "square leg for", "to square leg"]
}

test "it stops being exempt once it's said without a term, even in the same answer" {
  expect not exempt(["out to square leg", "out to square"], ["square leg"]).has("out to square")
  expect not exempt(["out to square, out to square leg"], ["square leg"]).has("out to square")
}

test "each place can have a different term, and a short term doesn't end a long one" {
  expect exempt(["out to deep cover", "out to deep point"], ["deep cover", "deep point"])
    .has("out to deep")
  expect exempt(["a b c d e f g"], ["a b c d e", "b c"]).has("e f g")
}

test "a term doesn't run from one answer into the next" {
  expect exempt(["out to square", "leg for one"], ["square leg"]).is_empty()
}

test "the exempt phrases match a slow model" (
  said: List<List<SampleWord>>,
  drawn: List<[SampleWord; 4]>,
) {
  (answers, terms) = (said.map(answer => written(answer)), model.terms_from(drawn))
  expect exempt(answers, terms) == model.exempt_phrases(answers, terms).keys().sorted()
}
