// The lemmas behind the claim that `words` finds just a text's `spellings`.
part of phrases

// After these characters, `finished` are the words that a space has ended, and `current` is the
// start of the next.
spec fn has_read(done: [Int], finished: [List<Int>], current: [Int]) -> Bool {
  opaque

  parts = done.filter(is_kept).split_where(is_gap)
  finished == parts[..parts.size - 1].filter(part => part.size > 0)
    and current == parts[parts.size - 1]
}

proof fn read_one_more(done: [Int], finished: [List<Int>], current: [Int], code: Int) {
  require has_read(done, finished, current)
  claim if is_gap(code) {
    has_read(done + [code], if current.size > 0 { finished + [current] } else { finished }, [])
  } else {
    has_read(done + [code], finished, if is_kept(code) { current + [code] } else { current })
  }

  split_one_more(done.filter(is_kept), code)
}

proof fn read_to_the_end(codes: [Int], finished: [List<Int>], current: [Int]) {
  require has_read(codes + [32], finished, current)
  claim finished == codes.filter(is_kept).split_where(is_gap).filter(part => part.size > 0)

  split_one_more(codes.filter(is_kept), 32)
}

proof fn split_one_more(codes: [Int], code: Int) {
  spec parts = codes.split_where(is_gap)
  claim (codes + [code]).split_where(is_gap)
    == if is_gap(code) {
      parts + [[]]
    } else {
      parts[..parts.size - 1] + [parts[parts.size - 1] + [code]]
    }

  if codes.find_where(is_gap) is some(gap) { split_one_more(codes[gap + 1..], code) }
}

proof fn same_spellings_same_phrases(one: Str, other: Str) {
  require spellings(one) == spellings(other)
  require fits_in_memory(one), fits_in_memory(other)
  claim every phrase: Phrase { phrases_in(one).has(phrase) == phrases_in(other).has(phrase) }

  (ones, others) = (words(one), words(other))
  prove spelled(ones) == spellings(one) and spelled(others) == spellings(other)
  prove ones.size == others.size
  prove every i in 0..ones.size { ones[i].plain == others[i].plain } by {
    prove spelled(ones)[i] == spelled(others)[i]
    utf8_back(ones[i].letters, others[i].letters)
  }

  prove plain_words(one) == plain_words(other)
  prove among(plain_words(one)) == among(plain_words(other))
}
