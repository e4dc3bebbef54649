// How a trainee's words and phrases are shown.
import ../../share/direction
import ../../share/marking
import ../../share/phrases { Phrase }
import ../../share/runs { Run }
import ../../src/wordings { WordedBar }

// A habit or a term, which keeps its own direction whatever is around it.
pub view Wording(text: Str, ...bdi) {<bdi dir={direction.of(text).name} ...>{text}</bdi>}

pub view MarkedText(text: Str, marked: [Phrase]) {
  for i, piece in marking.pieces(text, marked) key i {
    if piece.is_marked { <mark>{piece.text}</mark> } else { {piece.text} }
  }
}

// `breached` has those that what's being typed has a barred phrase from.
pub view BarredList(barred: [WordedBar], breached: [Run] = []) {
  if barred.is_empty() {
    <p class="muted">"Nothing is barred. A phrase can be, once it's in two of your answers."</p>
  } else {
    <ol class="barred">
      for bar in barred {
        <li class.used={breached.has(bar.run)}>
          <Wording class="phrase" text={bar.wording}/>
          <small>"in {bar.count} answers"</small>
        </li>
      }
    </ol>
    <small class="muted">"Any three words in a row from this list are barred."</small>
  }
}
