// The exempt cricket terms. Everyone can read them, and a coach can change them.
import widgets/dialog
import ../../share/direction { Direction }
import ../../src/account
import ../../src/requests { Waiting }
import ../../src/rows { Meaning }
import ../../src/terms { Term }
import ../../src/usage { Usage }
import ./layout { Field, Shell }
import ./term_requests { Settling, WaitingRequests, settled_by }
import ./wording { Wording }

view TermsScreen() at "/terms" in Shell {
  live exempt = await Server.terms.list()
  live in_use = await Server.usage.of_terms()
  live is_coach = await Server.account.is_coach()

  <title>"Cricket terms"</title>
  <header>
    <hgroup>
      <h1>"Cricket terms"</h1>
      <p>"Some things have only one name. These are exempt, however often anyone says them."</p>
      if not @is_coach { <p>"The counts and examples are from your own answers."</p> }
    </hgroup>
  </header>
  <div class="with-aside">
    <div class="card">
      if @exempt.is_empty() { <p class="empty">"No terms are exempt yet."</p> }
      <ul class="list terms">
        for term in @exempt {
          <TermRow term={term} usage={@in_use.get(term.run)} may_withdraw={@is_coach}/>
        }
      </ul>
    </div>
    if @is_coach {
      <div class="stack"><WaitingRequests/> <ExemptForm/></div>
    } else {
      <aside class="card stack">
        <h2>"Is one missing?"</h2>
        <p>
          "If a phrase on your list is simply what it's called in your language, ask your coach to exempt it."
        </p>
        <a href="/habits">"Find it among your habits"</a>
      </aside>
    }
  </div>
}

view TermRow(term: Term, usage: Usage?, may_withdraw: Bool) {
  <li>
    <div>
      <Wording class="phrase" text={term.wording}/>
      if not term.meaning.is_blank() { <small><bdi>{term.meaning}</bdi></small> }
      <InUse usage={usage}/>
    </div>
    if may_withdraw {
      <button
        class="ghost small"
        aria-label="Stop exempting {term.wording}"
        on.click={await Server.terms.withdraw(term.run)}
      >
        "Stop exempting"
      </button>
    }
  </li>
}

view InUse(usage: Usage?) {
  match usage {
    none => <small class="said">"Not said yet"</small>
    some(Usage { answers, example, trainee_name, exercise }) => {
      <small class="said">"In {answers.with_noun("answer", "answers")}"</small>
      <figure>
        <blockquote dir={direction.of(example.before + example.term + example.after).name}>
          if example.is_start_cut { "…" }
          {example.before} <mark>{example.term}</mark> {example.after}
          if example.is_end_cut { "…" }
        </blockquote>
        <figcaption>
          <bdi>{trainee_name}</bdi> " · " <a href="/exercises/{exercise}">"Exercise {exercise}"</a>
        </figcaption>
      </figure>
    }
  }
}

view ExemptForm() {
  // The requests that the coach is being asked about. Confirm sends the form a second time.
  var settling: List<Waiting> = []
  var reads = Direction.ltr

  // Returns whether the term was saved.
  fn exempt(wording: Text, meaning: Meaning) -> Bool {
    confirmed = replace(edit @settling, [])
    if confirmed.is_empty() {
      @settling = settled_by(wording, await Server.requests.waiting())
      if not @settling.is_empty() { return false }
    }

    await Server.terms.exempt(wording, meaning, confirmed.map(request => request.id))
    @reads = :ltr
    true
  }

  // allow(unchecked-edit): its fields start empty, and it only adds a term.
  <form class="card" key={1} on.submit={if await exempt(form) { form.reset() }}>
    <h2>"Exempt a term"</h2>
    <Field
      label="Two words or more"
      name="wording"
      placeholder="leg before wicket"
      dir={@reads.name}
      on.input={@reads = direction.of(value)}
      required
      autocomplete="off"
    />
    <Field label="Meaning (optional)" name="meaning" dir="auto" autocomplete="off"/>
    <p class="muted">"It applies to every answer that's opened from now on."</p>
    <button class="primary">"Exempt"</button>
    if not @settling.is_empty() {
      <dialog.Dialog aria-label="Settle these requests?" on.close={@settling = []}>
        <h2>"Settle these requests?"</h2>
        <Settling requests={@settling}>
          "Exempting this term removes them, without listing their meanings."
        </Settling>
        <footer>
          <button type="button" on.click={@settling = []}>"Cancel"</button>
          <button class="primary">"Confirm"</button>
        </footer>
      </dialog.Dialog>
    }
  </form>
}
