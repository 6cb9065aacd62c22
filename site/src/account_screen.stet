// A user's own account.
import editing { Draft }
import messages
import widgets/toasts
import ../../src/account
import ./layout { Field, WithLatestRound }

table Say          | text: Literal? {
  title            | `Your account`
  name             | `Your name`
  rename           | `Change name`
  renamed          | `Your name has been changed.`
  old_password     | `Current password`
  new_password     | `New password`
  change_password  | `Change password`
  password_changed | `Your password has been changed.`
}

Say is translated

view AccountScreen() at "/account" in WithLatestRound {
  live me = await Server.account.me()

  <title>{say(:title)}</title>
  <h1>{say(:title)}</h1>
  <div class="columns">
    <NameForm name={@me.name}/>
    <PasswordForm/>
  </div>
}

view NameForm(name: account.Name) {
  var draft = Draft.of(name)

  <form
    class="card"
    edits={edit @draft}
    key="name"
    on.submit={
      await Server.account.rename(form)
      toasts.show(say(:renamed), kind: :success)
    }
  >
    <Field label={say(:name)} value={edit @draft} required autocomplete="name"/>
    <footer><button>{say(:rename)}</button></footer>
  </form>
}

view PasswordForm() {
  <form
    class="card"
    on.submit={
      await Server.account.change_password(form)
      form.reset()
      toasts.show(say(:password_changed), kind: :success)
    }
  >
    <Field
      label={say(:old_password)}
      name="old_password"
      type="password"
      required
      autocomplete="current-password"
    />
    <Field
      label={say(:new_password)}
      name="new_password"
      type="password"
      required
      autocomplete="new-password"
    />
    <footer><button>{say(:change_password)}</button></footer>
  </form>
}
