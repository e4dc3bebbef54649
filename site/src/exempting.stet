// How a coach exempts a term. They begin from a habit, in `ExemptDialog`, or from nothing, in
// `ExemptForm`, and either way there are three steps:
// 1. They enter the term's words.
// 2. They confirm the waiting requests that those words settle, which `settled_by` finds.
// 3. `save` sends the term, with the requests that they were shown.
import widgets/dialog
import ../../share/direction { Direction }
import ../../share/limits { min_term_words }
import ../../share/phrases
import ../../share/runs { Run }
import ../../src/requests { Waiting }
import ../../src/rows { Meaning }
import ../../src/terms
import ./layout { Field }
import ./wording { Wording }

// ## Beginning from a habit, on a request or in a report

// A habit often has spare words around a term, so the coach can shorten it first. `asked` is the
// request that they pressed Exempt on, or that was shown beside it.
pub view ExemptDialog(wording: Text, asked: Waiting?, waiting: [Waiting], on.close) {
  var typed = wording
  live settled = settled_by(@typed, waiting)
  live giver = giver_of_meaning(@typed, asked, waiting)
  live others = @settled.filter(request => request.id != @giver?.id)

  <dialog.Dialog aria-label="Exempt a term" on.close={on.close()}>
    <form
      on.submit={
        await save(@typed, @giver?.meaning else "", shown: @settled)
        await on.close()
      }
    >
      <h2>"Exempt a term for everyone"</h2>
      <p class="muted">"Take out any spare words around the term. Only what's left is listed."</p>
      <div>
        <label>
          "The term"
          <textarea
            name="wording"
            value={edit @typed}
            rows="3"
            dir={direction.of(@typed).name}
            required
            autofocus
          ></textarea>
        </label>
      </div>
      if @giver is some(request) {
        <p class="agreed">"It's listed with this meaning." <GivenMeaning request={request}/></p>
      }
      if not @others.is_empty() {
        <SettledRequests requests={@others}>
          "It also settles these requests, without listing their meanings."
        </SettledRequests>
      }
      <footer>
        <button type="button" on.click={on.close()}>"Cancel"</button>
        <button class="primary">"Confirm"</button>
      </footer>
    </form>
  </dialog.Dialog>
}

// The request that's shown beside a habit in a report, which is the oldest for just its words.
pub fn request_for(run: Run, waiting: [Waiting]) -> Waiting? {
  waiting.first_where(request => request.run == run)
}

// The request whose meaning these words are listed with. If they don't settle `asked`, it's as if
// none had been chosen.
fn giver_of_meaning(wording: Str, asked: Waiting?, waiting: [Waiting]) -> Waiting? {
  claim if result is some(request) { waiting.has(request) and is_settled_by(wording, request) }

  (settled, run) = (settled_by(wording, waiting), runs.of(phrases.plain_words(wording)))
  settled.first_where(it => it.id == asked?.id) else settled.first_where(it => it.run == run)
}

// ## Beginning from nothing, on Terms

// What the form on Terms is waiting for. The Confirm button is inside the form, so it sends the
// same fields as Exempt did, and a refusal is shown beside them.
type Step = entering | confirming(shown: List<Waiting>)

pub view ExemptForm() {
  var step = Step.entering
  var reads = Direction.ltr

  // Returns whether the term was saved.
  fn submit(wording: Text, meaning: Meaning) -> Bool {
    match copy @step {
      :entering => {
        settled = settled_by(wording, await Server.requests.waiting())
        if not settled.is_empty() {
          @step = :confirming(settled)
          return false
        }

        await save(wording, meaning, shown: [])
      }
      :confirming(shown) => {
        @step = :entering  // If it's refused, the next try looks up the requests again.
        await save(wording, meaning, shown)
      }
    }

    @reads = :ltr
    true
  }

  // allow(unchecked-edit): its fields start empty, and it only adds a term.
  <form class="card" key={1} on.submit={if await submit(form) { form.reset() }}>
    <h2>"Exempt a term"</h2>
    <Field
      label="Two words or more"
      name="wording"
      placeholder="leg before wicket"
      dir={@reads.name}
      on.input={@reads = direction.of(value)}
      required
      autocomplete="off"
    />
    <Field label="Meaning (optional)" name="meaning" dir="auto" autocomplete="off"/>
    <p class="muted">"It applies to every answer that's opened from now on."</p>
    <button class="primary">"Exempt"</button>
    if @step is :confirming(shown) {
      <ConfirmSettling shown={shown} on.cancel={@step = :entering}/>
    }
  </form>
}

view ConfirmSettling(shown: [Waiting], on.cancel) {
  <dialog.Dialog aria-label="Settle these requests?" on.close={on.cancel()}>
    <h2>"Settle these requests?"</h2>
    <SettledRequests requests={shown}>
      "Exempting this term removes them, without listing their meanings."
    </SettledRequests>
    <footer>
      <button type="button" on.click={on.cancel()}>"Cancel"</button>
      <button class="primary">"Confirm"</button>
    </footer>
  </dialog.Dialog>
}

// ## What both ways share

// The waiting requests that these words would settle, if they were exempted.
fn settled_by(wording: Str, waiting: [Waiting]) -> List<Waiting> {
  claim every request in result { waiting.has(request) and is_settled_by(wording, request) }

  words = phrases.plain_words(wording)
  if words.size < min_term_words { return [] }
  proof runs.reads_back(words)
  waiting.filter(request => runs.are_nested(request.run, runs.of(words)))
}

// Whether the request contains the term or is part of it, in whole words.
spec fn is_settled_by(wording: Str, request: Waiting) -> Bool {
  (term, habit) = (phrases.plain_words(wording), request.run.parts(' '))
  runs.is_in(term, habit) or runs.is_in(habit, term)
}

// `children` is the sentence that introduces them.
view SettledRequests(requests: [Waiting], children: view()) {
  <div class="settling">
    <p>children()</p>
    <ul class="list others">
      for request in requests {
        <li>
          <div>
            <Wording class="phrase" text={request.wording}/> <GivenMeaning request={request}/>
          </div>
        </li>
      }
    </ul>
  </div>
}

pub view GivenMeaning(request: Waiting) {
  <small><bdi>{request.trainee_name}</bdi> ": " <bdi>{request.meaning}</bdi></small>
}

// The server refuses this unless the term settles just the waiting requests in `shown`.
fn save(wording: Text, meaning: Meaning, shown: [Waiting]) {
  await Server.terms.exempt(wording, meaning, shown.map(request => request.id))
}
