// A trainee asks for a habit to be exempted, and a coach decides.
import widgets/dialog
import ../../share/direction
import ../../share/phrases
import ../../share/runs
import ../../src/progress { Habit }
import ../../src/requests { Waiting }
import ../../src/terms
import ./layout { Field }
import ./wording { Wording }

pub view AskButton(habit: Habit, on.ask) {
  match habit.request {
    :waiting => <small class="muted">"Asked"</small>
    :declined => <small class="muted">"Your coach said no"</small>
    :unasked => if habit.standing is :barred | :allowed {
      <button class="link small" aria-label="Ask to exempt {habit.wording}" on.click={on.ask()}>
        "Ask to exempt"
      </button>
    }
  }
}

pub view AskDialog(habit: Habit, on.close) {
  <dialog.Dialog aria-label="Ask for an exemption" on.close={on.close()}>
    <form
      on.submit={
        await Server.requests.ask(habit.run, form)
        on.close()
      }
    >
      <h2>"Is “" <Wording text={habit.wording}/> "” a cricket term?"</h2>
      <p class="muted">
        "If your coach agrees, it joins the course's terms with this meaning, but without your name."
      </p>
      <Field
        label="What does it mean?"
        name="meaning"
        dir="auto"
        required
        autofocus
        autocomplete="off"
      />
      <footer>
        <button type="button" on.click={on.close()}>"Cancel"</button>
        <button class="primary">"Ask my coach"</button>
      </footer>
    </form>
  </dialog.Dialog>
}

// A habit often has spare words around a term, so the coach can shorten it first. `asked` is the
// request that they pressed Exempt on, or that was shown beside it.
pub view ExemptDialog(wording: Text, asked: Waiting?, waiting: [Waiting], on.close) {
  var typed = wording
  live settled = settled_by(@typed, waiting)
  live agreed = giver_of_meaning(@typed, asked, waiting)
  live others = @settled.filter(request => request.id != @agreed?.id)

  <dialog.Dialog aria-label="Exempt a term" on.close={on.close()}>
    <form
      on.submit={
        await Server.terms.exempt(@typed, @agreed?.meaning else "", @settled.map(it => it.id))
        await on.close()
      }
    >
      <h2>"Exempt a term for everyone"</h2>
      <p class="muted">"Take out any spare words around the term. Only what's left is listed."</p>
      <div>
        <label>
          "The term"
          <textarea
            name="wording"
            value={edit @typed}
            rows="3"
            dir={direction.of(@typed).name}
            required
            autofocus
          ></textarea>
        </label>
      </div>
      if @agreed is some(request) {
        <p class="agreed">"It's listed with this meaning." <GivenMeaning request={request}/></p>
      }
      if not @others.is_empty() {
        <Settling requests={@others}>
          "It also settles these requests, without listing their meanings."
        </Settling>
      }
      <footer>
        <button type="button" on.click={on.close()}>"Cancel"</button>
        <button class="primary">"Confirm"</button>
      </footer>
    </form>
  </dialog.Dialog>
}

// The waiting requests that these words would settle, if they were exempted.
pub fn settled_by(wording: Str, waiting: [Waiting]) -> List<Waiting> {
  claim every request in result { waiting.has(request) and is_settled_by(wording, request) }

  words = phrases.plain_words(wording)
  if words.size < 2 { return [] }
  proof runs.reads_back(words)
  waiting.filter(request => runs.are_nested(request.run, runs.of(words)))
}

// Whether the request contains the term or is part of it, in whole words.
spec fn is_settled_by(wording: Str, request: Waiting) -> Bool {
  (term, habit) = (phrases.plain_words(wording), request.run.parts(' '))
  runs.is_in(term, habit) or runs.is_in(habit, term)
}

// The request whose meaning these words are listed with. If they don't settle `asked`, it's as if
// none had been chosen.
fn giver_of_meaning(wording: Str, asked: Waiting?, waiting: [Waiting]) -> Waiting? {
  claim if result is some(request) { waiting.has(request) and is_settled_by(wording, request) }

  (settled, run) = (settled_by(wording, waiting), runs.of(phrases.plain_words(wording)))
  settled.first_where(it => it.id == asked?.id) else settled.first_where(it => it.run == run)
}

// `children` is the sentence that introduces them.
pub view Settling(requests: [Waiting], children: view()) {
  <div class="settling">
    <p>children()</p>
    <ul class="list others">
      for request in requests {
        <li>
          <div>
            <Wording class="phrase" text={request.wording}/> <GivenMeaning request={request}/>
          </div>
        </li>
      }
    </ul>
  </div>
}

pub view WaitingRequests() {
  var granting: Waiting? = none
  live waiting = Server.requests.waiting()

  if @waiting is some(waiting) and not waiting.is_empty() {
    <aside class="card stack">
      <h2>"Are these cricket terms?"</h2>
      <ul class="list requests">
        for request in waiting {
          <RequestRow request={request} on.exempt={@granting = request}/>
        }
      </ul>
    </aside>
  }
  if @granting is some(request) {
    <ExemptDialog
      wording={request.wording}
      asked={request}
      waiting={@waiting else []}
      on.close={@granting = none}
    />
  }
}

pub view GivenMeaning(request: Waiting) {
  <small><bdi>{request.trainee_name}</bdi> ": " <bdi>{request.meaning}</bdi></small>
}

view RequestRow(request: Waiting, on.exempt) {
  <li>
    <div>
      <Wording class="phrase" text={request.wording}/>
      <GivenMeaning request={request}/>
      <div class="row">
        <button
          class="small"
          aria-label="Exempt {request.wording} for {request.trainee_name}"
          on.click={on.exempt()}
        >
          "Exempt for everyone"
        </button>
        <button
          class="ghost small"
          aria-label="Decline {request.wording} for {request.trainee_name}"
          on.click={await Server.requests.decline(request.trainee_id, request.id)}
        >
          "Decline"
        </button>
      </div>
    </div>
  </li>
}
