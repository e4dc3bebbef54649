// Cuts a text into pieces, so that some of its phrases can be highlighted.
import ./phrases { Phrase }

pub data Piece { text: Text, is_marked: Bool }

// Phrases that overlap become one marked piece.
pub fn pieces(text: Str, marked: [Phrase]) -> List<Piece> {
  var cut = List<Piece>(), done: Size = 0
  for saying in phrases.sayings(text) {
    if not marked.has(saying.phrase) { continue }
    if saying.start < done {
      cut[cut.size - 1].text.add(text[done..saying.end])
    } else {
      cut.push(Piece { text: text[done..saying.start], is_marked: false })
      cut.push(Piece { text: text[saying.start..saying.end], is_marked: true })
    }

    done = saying.end
  }

  cut.push(Piece { text: text[done..], is_marked: false })
  cut
}
