// A form that asks for a link by email, and the form that a reset link or an invitation opens.
import messages
import router
import ../../src/account
import ../../src/reset
import ./layout { Field, Layout }
import ./sign_in { Welcome }
import ./sign_out { sign_out }
import ./words

table Say         | text: Literal? {
  forgot          | `Forgot your password?`
  send_link       | `Send a link`
  link_sent       | `If that address has an account, a link is on its way. We send at most one every ten minutes. If your invitation has expired, ask to be invited again.`
  back            | `Back`
  choose          | `Choose a password`
  set_password    | `Set password`
  new_link        | `Get a new link`
  password_set    | `Your password has been set.`
  sign_in_with_it | `Sign in with it`
}

Say is translated

view ForgotPassword() at "/forgot-password" in Layout {
  var is_sent = false

  <title>{say(:forgot)}</title>
  <Welcome>
    <h2>{say(:forgot)}</h2>
    <form
      on.submit={
        @is_sent = false
        await Server.reset.send_link(form)
        @is_sent = true
      }
    >
      <Field
        label={words.say(:email)}
        name="email"
        type="email"
        required
        autocomplete="email"
        autofocus
      />
      <button class="primary">{say(:send_link)}</button>
      <p role="status">
        if @is_sent { {say(:link_sent)} }
      </p>
      <a href="/">{say(:back)}</a>
    </form>
  </Welcome>
}

// The mailed link is /reset#CODE. Opening a second one in the same tab changes only the code.
view ChoosePassword() at "/reset" in Layout {
  var is_set = false

  <title>{say(:choose)}</title>
  <Welcome>
    <h2>{say(:choose)}</h2>
    if @is_set and router.fragment().is_empty() {
      <p role="status">{say(:password_set)}</p>
      <button class="primary" autofocus on.click={await go_to_sign_in()}>
        {say(:sign_in_with_it)}
      </button>
    } else {
      <form
        on.submit={
          await Server.reset.set_password(router.fragment(), form)
          @is_set = true
          router.replace("/reset")
        }
      >
        <Field
          label={words.say(:password)}
          name="password"
          type="password"
          required
          autocomplete="new-password"
        />
        <button class="primary">{say(:set_password)}</button>
        <a href="/forgot-password">{say(:new_link)}</a>
      </form>
    }
  </Welcome>
}

// Someone else may be signed in on this browser, and is signed out. But if the new password has
// ended the session here, nobody is signing out, so its drafts stay.
fn go_to_sign_in() {
  _ = await Server.account.me() catch e {
    if e.kind is not :signed_out { fail e }
    router.replace("/")
    return Nav.reload()
  }

  sign_out()
}
