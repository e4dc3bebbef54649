// The exempt cricket terms. Everyone can read them, and a coach can change them.
import ../../share/direction
import ../../src/account
import ../../src/terms { Term }
import ../../src/usage { Usage }
import ./exempting { ExemptForm }
import ./layout { Shell }
import ./term_requests { WaitingRequests }
import ./wording { Wording }

view TermsScreen() at "/terms" in Shell {
  live exempt = await Server.terms.list()
  live in_use = await Server.usage.of_terms()
  live is_coach = await Server.account.is_coach()

  <title>"Cricket terms"</title>
  <header>
    <hgroup>
      <h1>"Cricket terms"</h1>
      <p>"Some things have only one name. These are exempt, however often anyone says them."</p>
      if not @is_coach { <p>"The counts and examples are from your own answers."</p> }
    </hgroup>
  </header>
  <div class="with-aside">
    <div class="card">
      if @exempt.is_empty() { <p class="empty">"No terms are exempt yet."</p> }
      <ul class="list terms">
        for term in @exempt {
          <TermRow term={term} usage={@in_use.get(term.run)} may_withdraw={@is_coach}/>
        }
      </ul>
    </div>
    if @is_coach {
      <div class="stack"><WaitingRequests/> <ExemptForm/></div>
    } else {
      <aside class="card stack">
        <h2>"Is one missing?"</h2>
        <p>
          "If a phrase on your list is simply what it's called in your language, ask your coach to exempt it."
        </p>
        <a href="/habits">"Find it among your habits"</a>
      </aside>
    }
  </div>
}

view TermRow(term: Term, usage: Usage?, may_withdraw: Bool) {
  <li>
    <div>
      <Wording class="phrase" text={term.wording}/>
      if not term.meaning.is_blank() { <small><bdi>{term.meaning}</bdi></small> }
      <InUse usage={usage}/>
    </div>
    if may_withdraw {
      <button
        class="ghost small"
        aria-label="Stop exempting {term.wording}"
        on.click={await Server.terms.withdraw(term.run)}
      >
        "Stop exempting"
      </button>
    }
  </li>
}

view InUse(usage: Usage?) {
  match usage {
    none => <small class="said">"Not said yet"</small>
    some(Usage { answers, example, trainee_name, exercise }) => {
      <small class="said">"In {answers.with_noun("answer", "answers")}"</small>
      <figure>
        <blockquote dir={direction.of(example.before + example.term + example.after).name}>
          if example.is_start_cut { "…" }
          {example.before} <mark>{example.term}</mark> {example.after}
          if example.is_end_cut { "…" }
        </blockquote>
        <figcaption>
          <bdi>{trainee_name}</bdi> " · " <a href="/exercises/{exercise}">"Exercise {exercise}"</a>
        </figcaption>
      </figure>
    }
  }
}
