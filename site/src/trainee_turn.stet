// What a trainee can do with an exercise that they haven't answered.
import icons { Icon }
import ../../src/answering { Sheet }
import ../../src/home { Assignment }
import ./composer { Composer }
import ./wording { BarredList }

pub view TraineeTurn(exercise: Int, sheet: Sheet?) {
  match sheet {
    some(open) if open.exercise == exercise => <Composer sheet={open}/>
    some(other) => <div class="card invitation">
      <h2>"One answer at a time"</h2>
      <p class="muted">
        "Send the answer that you have open, or put it back, before you start this one."
      </p>
      <a class="button primary" href="/exercises/{other.exercise}">
        "Go to exercise {other.exercise}"
      </a>
    </div>
    none => <div class="card invitation">
      <h2>"Ready to call it?"</h2>
      <p class="muted">"You'll get your barred list, and it won't change while you write."</p>
      <button class="primary" on.click={await Server.answering.open(exercise)}>
        <Icon name={icons.mic}/>"Open my answer"
      </button>
    </div>
  }
}

// The list of the answer that's open, or else the one that the next answer will get.
pub view ComingBars() {
  live barred = Server.answering.my_next_barred()

  <aside class="card stack">
    <h2>"Barred from your next answer"</h2>
    if @barred is some(barred) { <BarredList barred={barred}/> }
  </aside>
}

pub view NextLink(next: Assignment) {
  live verb = if next.stage is :open { "Finish" } else { "Call" }

  <a class="button primary" href="/exercises/{next.exercise.number}">
    "{@verb} exercise {next.exercise.number}"<Icon name={icons.arrow_right}/>
  </a>
}
