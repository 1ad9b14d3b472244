// A user's own account.
import editing { Draft }
import widgets/toasts
import ../../src/account
import ./layout { Field, Settings }

view AccountScreen() at "/account" in Settings {
  live me = await Server.account.me()

  <title>"Your account"</title>
  <div class="columns">
    if @me.may_supervise {
      <NameForm name={@me.name}/>
    } else {
      <div class="card stack own-name">
        <h2>"Your name"</h2>
        <p>{@me.name}</p>
        <p class="muted">"To change it, ask a supervisor."</p>
      </div>
    }
    <PasswordForm/>
  </div>
}

view NameForm(name: account.UserName) {
  var draft = Draft.of(name)

  <form
    class="card"
    edits={edit @draft}
    key="name"
    on.submit={
      await Server.account.rename(form)
      toasts.show("Your name has been saved.", kind: :success)
    }
  >
    <h2>"Your name"</h2>
    <Field label="As others see it beside your work" value={edit @draft} required/>
    <footer><button>"Save name"</button></footer>
  </form>
}

view PasswordForm() {
  var is_changed = false

  <form
    class="card"
    on.submit={
      @is_changed = false
      await Server.account.change_password(form)
      form.reset()
      @is_changed = true
    }
  >
    <h2>"Your password"</h2>
    <Field
      label="Current password"
      name="old_password"
      type="password"
      required
      autocomplete="current-password"
    />
    <Field
      label="New password"
      name="new_password"
      type="password"
      required
      autocomplete="new-password"
    />
    <footer><button>"Change password"</button></footer>
    <p role="status">
      if @is_changed { "Your password has been changed." }
    </p>
  </form>
}
