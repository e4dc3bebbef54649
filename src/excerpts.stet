// A few words of an answer, around a place where a term is said.
import ../share/phrases { plain_words, wording }
import ../share/runs { Run, words_in }

const words_each_side = 5

// `before`, `term` and `after` are one stretch of the answer, in that order. It's cut at an end if
// the answer has more words there.
pub data Excerpt { before: Text, term: Text, after: Text, is_start_cut: Bool, is_end_cut: Bool }

// The term at its first place in the text, which has to have it.
pub fn around(text: Str, term: Run) -> Excerpt {
  (said, words) = (phrases.words(text), words_in(term))
  first = runs.find(said.map(word => word.plain), words) else panic("the text has the term")
  last = first + words.size - 1
  (from, to) = (max(0, first - words_each_side), min(said.size - 1, last + words_each_side))

  // A wording keeps the joiners and marks that touch its ends, so the term's says where to cut.
  whole = wording(text, said[from].start, said[to].end)
  marked = wording(text, said[first].start, said[last].end)
  mark_end = wording(text, said[from].start, said[last].end).size
  Excerpt {
    before: whole[..mark_end - marked.size],
    term: marked,
    after: whole[mark_end..],
    is_start_cut: from > 0,
    is_end_cut: to < said.size - 1,
  }
}
