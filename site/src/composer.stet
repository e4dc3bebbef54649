// Where a trainee writes an answer, with its barred list beside it.
import calls
import drafts
import editing { Draft }
import icons { Icon }
import widgets/dialog
import ../../share/barring
import ../../share/direction
import ../../share/limits { max_answer_characters }
import ../../share/phrases { Phrase }
import ../../share/runs { Run }
import ../../src/answering { Sheet }
import ../../src/rows { Commentary }
import ../../src/wordings { WordedBar }
import ./wording { BarredList, MarkedText, Wording }

pub view Composer(sheet: Sheet) {
  var draft = Draft<Commentary>.blank()
  live text = @draft.text()
  live reads = direction.of(@text)
  live decision = calls.deciding_on(sheet)
  live listed = sheet.barred.map(bar => bar.run)
  live breach = barring.breach(@text, @listed)

  <div class="with-aside aside-first">
    <form
      class="card"
      edits={edit @draft}
      key={sheet.exercise}
      on.submit={await Server.answering.send(@decision.seen, form)}
    >
      <h2><label for="commentary">"What would you say on air?"</label></h2>
      <div>
        // A textarea can't highlight its text, so a marked copy lies exactly beneath it.
        <div class="script">
          <div class="underlay" aria-hidden="true" dir={@reads.name}>
            <MarkedText text={@text} marked={@breach.phrases}/>
          </div>
          <textarea
            id="commentary"
            value={edit @draft}
            dir={@reads.name}
            placeholder="In whichever language you broadcast…"
            required
            autofocus
          ></textarea>
        </div>
      </div>
      <Verdict used={bars_for(sheet, @breach.habits)} length={@text.char_count()}/>
      // The form goes for a moment when the trainee takes a fresh list, and its words mustn't.
      <drafts.Autosave name="answer"/>
      <footer>
        <button
          type="button"
          class="ghost"
          on.click={
            if @text.is_blank() or await confirm_discard() {
              form.reset()
              await Server.answering.put_back(sheet.exercise)
            }
          }
        >
          "Put back"
        </button>
        <button class="primary" disabled={not @breach.habits.is_empty()}>
          <Icon name={icons.mic}/>"Go on air"
        </button>
      </footer>
    </form>
    <aside class="card stack">
      <h2>"Barred from this answer"</h2>
      <BarredList barred={sheet.barred} breached={@breach.habits}/>
      <FreshListOffer sheet={sheet}/>
    </aside>
  </div>
}

fn bars_for(sheet: Sheet, habits: [Run]) -> List<WordedBar> {
  sheet.barred.filter(bar => habits.has(bar.run))
}

fn confirm_discard() -> Bool {
  await dialog.confirm(
    "Put this answer back?",
    detail: "What you've typed won't be kept.",
    accept: "Put it back",
  )
}

// An open answer's list never changes, so a later exemption only helps if it's opened again.
view FreshListOffer(sheet: Sheet) {
  live exempt = Server.answering.my_freed()
  live freed =
    bars_for(sheet, barring.habits_with(@exempt else [], sheet.barred.map(bar => bar.run)))

  if not @freed.is_empty() {
    <p>
      "Your coach has exempted "
      for i, bar in @freed {
        if i > 0 { ", " }
        if not is_whole_in(bar, @exempt else []) { "part of " }
        "“" <Wording text={bar.wording}/> "”"
      }
      " since you opened this answer."
    </p>
    <button on.click={reopen(sheet.exercise)}>"Take a fresh list"</button>
  } else if not sheet.barred.is_empty() {
    <small class="muted">
      "Is one of these a cricket term? " <a href="/habits">"Ask to exempt it"</a> "."
    </small>
  }
}

fn is_whole_in(bar: WordedBar, several: [Phrase]) -> Bool {
  runs.phrases_in(bar.run).all(phrase => several.has(phrase))
}

action reopen(exercise: Int) {
  skip if running

  await Server.answering.put_back(exercise)
  await Server.answering.open(exercise)
}

view Verdict(used: [WordedBar], length: Int) {
  <div class="verdict">
    <p role="status">
      if used.is_empty() {
        <span class="muted">"Once it's on air, it can't be changed."</span>
      } else {
        <strong class="danger">
          "Find another phrase for "
          for i, bar in used {
            if i > 0 { ", " }
            "“" <Wording text={bar.wording}/> "”"
          }
          "."
        </strong>
      }
    </p>
    <small class="number" class.danger={length > max_answer_characters}>
      "{length.with_commas()} / {max_answer_characters.with_commas()}"
    </small>
  </div>
}
