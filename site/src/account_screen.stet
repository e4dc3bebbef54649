// A user's own account.
import editing { Draft }
import widgets/toasts
import ../../src/account { Profile }
import ./layout { Field, Shell }

view AccountScreen() at "/account" in Shell {
  live profile = await Server.account.my_profile()

  <title>"Settings"</title>
  <div class="stack form-width">
    <h1>"Settings"</h1>
    <ProfileForm profile={@profile}/>
    <PasswordForm/>
  </div>
}

view ProfileForm(profile: Profile) {
  var draft = Draft.of(profile)

  <form
    class="card"
    edits={edit @draft}
    key={1}
    on.submit={
      await Server.account.change_profile(form)
      toasts.show("Your details have been saved.", kind: :success)
    }
  >
    <h2>"About you"</h2>
    <Field label="Name" value={edit @draft.name} dir="auto" required autocomplete="name"/>
    <Field label="Language you broadcast in" value={edit @draft.language} dir="auto"/>
    <button class="primary">"Save"</button>
  </form>
}

view PasswordForm() {
  <form
    class="card"
    on.submit={
      await Server.account.change_password(form)
      form.reset()
      toasts.show("Your password has been changed.", kind: :success)
    }
  >
    <h2>"Password"</h2>
    <Field
      label="Current password"
      name="old_password"
      type="password"
      required
      autocomplete="current-password"
    />
    <Field
      label="New password"
      name="new_password"
      type="password"
      required
      autocomplete="new-password"
    />
    <button>"Change password"</button>
  </form>
}
