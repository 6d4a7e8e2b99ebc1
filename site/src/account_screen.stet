// A user's own account.
import editing { Draft }
import widgets/toasts
import ../../share/shifts { job_title }
import ../../src/account { UserName }
import ./layout { Field, Shell }

view AccountScreen() at "/account" in Shell {
  live me = await Server.account.me()

  <title>"Your account"</title>
  <header><hgroup><h1>"Your account"</h1><p>{job_title(@me.shift)}</p></hgroup></header>
  <div class="columns">
    <div><NameForm name={@me.name}/></div>
    <PasswordForm/>
  </div>
}

view NameForm(name: UserName) {
  var draft = Draft.of(name)

  <form
    class="card"
    edits={edit @draft}
    key="name"
    on.submit={
      await Server.account.rename(form)
      toasts.show("Your name has been changed.", kind: :success)
    }
  >
    <Field label="Your name" value={edit @draft} required autocomplete="name"/>
    <footer><button>"Change name"</button></footer>
  </form>
}

view PasswordForm() {
  <form
    class="card"
    on.submit={
      await Server.account.change_password(form)
      form.reset()
      toasts.show("Your password has been changed.", kind: :success)
    }
  >
    <Field
      label="Current password"
      name="old_password"
      type="password"
      required
      autocomplete="current-password"
    />
    <Field
      label="New password"
      name="new_password"
      type="password"
      required
      autocomplete="new-password"
    />
    <footer><button>"Change password"</button></footer>
  </form>
}
