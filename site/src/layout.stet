// What the screens share.
import avatar { Avatar }
import calls
import drafts
import icons { Icon }
import router
import widgets/dialog
import widgets/menus
import widgets/toasts
import widgets/tooltips
import ../../src/account
import ./sign_in { SignInAgain }

// Goes around every screen, including the sign-in form.
pub view Layout(children: view()) {
  <title>"Find Another Phrase"</title>
  if Server.session_ended { <SignInAgain/> }

  // An invisible screen keeps its typing and its scroll position.
  <div class.signed-out={Server.session_ended}>children()</div>
  <dialog.ConfirmDialog/>
  <toasts.ToastList/>
  <tooltips.Tooltips/>

  // The last title wins, and the screen's may be private.
  if Server.session_ended { <title>"Sign in again"</title> }
}

// Goes around the short screens that need no account.
pub view Standalone(children: view()) in Layout {
  <main class="flow narrow standalone"><Brand/> children()</main>
}

// Goes around the screens that need an account.
pub view Shell(children: view()) in Layout {
  live name = await Server.account.my_name()
  live is_coach = await Server.account.is_coach()

  task live { await Server.follow_changes() }

  // Sign out waits for a draft that's being sent, which is stored again if it's refused.
  task erase_refused_drafts { await calls.at_sign_out(() => erase_drafts()) }

  <div class="shell">
    <header>
      <Brand/>
      <Navigation is_coach={@is_coach}/>
      <menus.Menu class="ghost" aria-label="Your account">
        view label() {
          <Avatar name={@name}/>
          <span class="wide-only own-name" dir="auto">{@name}</span>
        }
        <menus.MenuLink href="/account">"Settings"</menus.MenuLink>
        <menus.MenuItem
          on.click={
            erase_drafts()
            Server.sign_out("/")
          }
        >
          "Sign out"
        </menus.MenuItem>
      </menus.Menu>
    </header>
    <main class="flow">children() <drafts.UnsavedDrafts/></main>
  </div>
}

// Trainees may share a computer, so a draft doesn't stay on it after Sign out. The setting
// `erase_unsent_at_sign_out` would also erase it whenever a session just ended.
fn erase_drafts() {
  for draft in copy drafts.all { drafts.discard(draft) }

  // That leaves any that's being sent.
  for key in Storage.keys(:unsent) { _ = Storage.set(:unsent, key, none) }
}

view Navigation(is_coach: Bool) {
  <nav>
    <a href="/" aria-current={current_if(["", "exercises", "new-exercise"])}>
      <Icon name={icons.mic}/>"Exercises"
    </a>
    if is_coach {
      <a href="/trainees" aria-current={current_if(["trainees"])}>
        <Icon name={icons.users}/>"Trainees"
      </a>
    } else {
      <a href="/habits" aria-current={current_if(["habits"])}>
        <Icon name={icons.repeat}/>"Habits"
      </a>
    }
    <a href="/terms" aria-current={current_if(["terms"])}><Icon name={icons.book_open}/>"Terms"</a>
    if is_coach {
      <a href="/people" aria-current={current_if(["people"])}>
        <Icon name={icons.user_cog}/>"People"
      </a>
    }
  </nav>
}

fn current_if(sections: [Str]) -> Literal? {
  if sections.has(router.segments().first() else "") { "page" } else { none }
}

pub view Brand() {
  <a class="brand" href="/">
    <svg viewBox="0 0 24 24" width="26" height="26" aria-hidden="true">
      <circle cx="12" cy="12" r="11" fill="#b3261e"/>
      <path
        d="M7 3.5Q13 11 9.5 22M11 2Q17 10 13.5 22"
        fill="none"
        stroke="#fff6e0"
        stroke-width="1.2"
        stroke-dasharray="1.6 1.3"
      />
    </svg>
    "Find Another Phrase"
  </a>
}

// An input and its label. If what's typed is refused, Stet puts the reason after the label, inside
// the div.
pub view Field(label: Str, ...input) {<div><label>{label} <input .../></label></div>}
