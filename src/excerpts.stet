// A few words of an answer, around a place where a term is said.
import ../share/phrases { Plain, plain_words, wording }
import ../share/runs { is_at }

const words_each_side = 5

// `before`, `term` and `after` are one stretch of the answer, in that order. It's cut at an end if
// the answer has more words there.
pub data Excerpt { before: Text, term: Text, after: Text, is_start_cut: Bool, is_end_cut: Bool }

// Whether the excerpt runs from five words before the term's first place to five words after it, or
// as far as the text goes.
pub spec fn is_around(excerpt: Excerpt, text: Str, term: [Plain]) -> Bool {
  opaque

  said = phrases.words(text)
  any first in 0..said.size {
    (from, end) = (max(0, first - 5), min(said.size, first + term.size + 5))
    is_at(plain_words(text), term, first)
      and (every at in 0..first { not is_at(plain_words(text), term, at) })
      and excerpt.before + excerpt.term + excerpt.after
        == wording(text, said[from].start, said[end - 1].end)
      and excerpt.is_start_cut == (first > 5)
      and excerpt.is_end_cut == (said.size - first - term.size > 5)
  }
}

// The term at its first place in the text, which has to have it.
pub fn around(text: Str, term: [Plain]) -> Excerpt {
  claim is_around(result, text, term)

  said = phrases.words(text)
  first = runs.find(said.map(word => word.plain), term) else panic("the text has the term")
  last = first + term.size - 1
  (from, to) = (max(0, first - words_each_side), min(said.size - 1, last + words_each_side))

  // A wording keeps the joiners and marks that touch its ends, so the term's says where to cut.
  whole = wording(text, said[from].start, said[to].end)
  mark_end = wording(text, said[from].start, said[last].end).size
  mark_start = mark_end - wording(text, said[first].start, said[last].end).size
  excerpt = Excerpt {
    before: whole[..mark_start],
    term: whole[mark_start..mark_end],
    after: whole[mark_end..],
    is_start_cut: from > 0,
    is_end_cut: to < said.size - 1,
  }

  prove excerpt.before + excerpt.term + excerpt.after == whole
  excerpt
}
