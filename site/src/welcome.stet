// What a visitor sees: the idea of the course, and the form to sign in or join.
import ./layout { Brand }
import ./sign_in { SignInForm }

pub view Welcome() {
  <main class="welcome">
    <div class="pitch">
      <Brand/>
      <p class="call">
        "“Oh, " <del>"what a shot"</del> "… he's threaded that through the covers like silk.”"
      </p>
      <p>
        "Call each moment as you would on air, in the language that you broadcast in. The phrases that you lean on most are barred from your next answer, so you'll have to find another."
      </p>
    </div>
    <div class="door"><SignInForm/></div>
  </main>
}
