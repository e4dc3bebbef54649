// How a trainee's words and phrases are shown.
import ../../share/marking
import ../../share/phrases { Phrase }
import ../../src/wordings { WordedBar }

pub view MarkedText(text: Str, marked: [Phrase]) {
  for i, piece in marking.pieces(text, marked) key i {
    if piece.is_marked { <mark>{piece.text}</mark> } else { {piece.text} }
  }
}

// `used` has the barred phrases that are in what's being typed.
pub view BarredList(barred: [WordedBar], used: [Phrase] = []) {
  if barred.is_empty() {
    <p class="muted">"Nothing is barred. A phrase can be, once it's in two of your answers."</p>
  } else {
    <ol class="barred">
      for bar in barred {
        <li class.used={used.has(bar.phrase)}>
          <span class="phrase" dir="auto">{bar.wording}</span>
          <small>"in {bar.count} answers"</small>
        </li>
      }
    </ol>
  }
}
