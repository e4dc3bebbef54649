// A trainee asks for a habit to be exempted, and a coach sees who is waiting. Agreeing to a request
// is in exempting.stet.
import widgets/dialog
import ../../src/progress { Habit }
import ../../src/requests { Waiting }
import ./exempting { ExemptDialog, GivenMeaning }
import ./layout { Field }
import ./wording { Wording }

// ## For a trainee

pub view AskButton(habit: Habit, on.ask) {
  match habit.request {
    :waiting => <small class="muted">"Asked"</small>
    :declined => <small class="muted">"Your coach said no"</small>
    :unasked => if habit.standing is :barred | :allowed {
      <button class="link small" aria-label="Ask to exempt {habit.wording}" on.click={on.ask()}>
        "Ask to exempt"
      </button>
    }
  }
}

pub view AskDialog(habit: Habit, on.close) {
  <dialog.Dialog aria-label="Ask for an exemption" on.close={on.close()}>
    <form
      on.submit={
        await Server.requests.ask(habit.run, form)
        on.close()
      }
    >
      <h2>"Is “" <Wording text={habit.wording}/> "” a cricket term?"</h2>
      <p class="muted">
        "If your coach agrees, it joins the course's terms with this meaning, but without your name."
      </p>
      <Field
        label="What does it mean?"
        name="meaning"
        dir="auto"
        required
        autofocus
        autocomplete="off"
      />
      <footer>
        <button type="button" on.click={on.close()}>"Cancel"</button>
        <button class="primary">"Ask my coach"</button>
      </footer>
    </form>
  </dialog.Dialog>
}

// ## For a coach

pub view WaitingRequests() {
  var granting: Waiting? = none
  live waiting = Server.requests.waiting()

  if @waiting is some(waiting) and not waiting.is_empty() {
    <aside class="card stack">
      <h2>"Are these cricket terms?"</h2>
      <ul class="list requests">
        for request in waiting {
          <RequestRow request={request} on.exempt={@granting = request}/>
        }
      </ul>
    </aside>
  }
  if @granting is some(request) {
    <ExemptDialog
      wording={request.wording}
      asked={request}
      waiting={@waiting else []}
      on.close={@granting = none}
    />
  }
}

view RequestRow(request: Waiting, on.exempt) {
  <li>
    <div>
      <Wording class="phrase" text={request.wording}/>
      <GivenMeaning request={request}/>
      <div class="row">
        <button
          class="small"
          aria-label="Exempt {request.wording} for {request.trainee_name}"
          on.click={on.exempt()}
        >
          "Exempt for everyone"
        </button>
        <button
          class="ghost small"
          aria-label="Decline {request.wording} for {request.trainee_name}"
          on.click={await Server.requests.decline(request.trainee_id, request.id)}
        >
          "Decline"
        </button>
      </div>
    </div>
  </li>
}
