// Signing in, which loads the page afresh at the same address.
import messages
import ../../src/account
import ./layout { Field, LanguageLink, Logo }
import ./words

table Say             | text: Literal? {
  purpose             | `Teachers pool tallies from willing families, to see in which everyday settings Quechua carries from one generation to the next.`
  sign_in             | `Sign in`
  forgot              | `Forgot your password?`
  by_invitation       | `No account yet? Ask your association's coordinator to invite you.`
  sign_in_again       | `Your session has ended`
  continue_as_visitor | `Continue as a visitor`
}

Say is translated

// What a visitor sees: the app's purpose, beside a form.
pub view Welcome(children: view()) {
  <main class="welcome">
    <div class="welcome-story">
      <Logo/>
      <h1>{words.say(:app_name)}</h1>
      <p>{say(:purpose)}</p>
      <svg class="hills" viewBox="0 0 600 160" preserveAspectRatio="none" aria-hidden="true">
        <polygon points="0,30 110,70 190,20 330,95 420,55 600,120 600,160 0,160"/>
        <polygon points="0,95 140,60 290,120 470,85 600,135 600,160 0,160"/>
        <polygon points="0,130 210,105 380,145 600,115 600,160 0,160"/>
      </svg>
    </div>
    <div class="welcome-form stack">children()</div>
    <div class="welcome-language"><LanguageLink/></div>
  </main>
}

pub view SignInForm() {
  <form on.submit={await Server.account.sign_in(form)}>
    <h2 lang="qu">"Allin hamusqayki"</h2>
    <Field label={words.say(:email)} name="email" type="email" required autocomplete="username"/>
    <Field
      label={words.say(:password)}
      name="password"
      type="password"
      required
      autocomplete="current-password"
    />
    <button class="primary">{say(:sign_in)}</button>
    // This loads a new page, so that SignInAgain doesn't stay over it.
    <a href="/forgot-password" rel="external">{say(:forgot)}</a>
    <p class="muted">{say(:by_invitation)}</p>
  </form>
}

// For a session that ends while a screen is open. The same person signs in with no reload.
pub view SignInAgain() {
  <title>{say(:sign_in_again)}</title>

  // Escape does nothing, since there's no screen to go back to.
  <dialog aria-label={say(:sign_in_again)} class="sign-in-again" on.cancel={}>
    <p class="alert">{say(:sign_in_again)}</p>
    <SignInForm/>
    <button on.click={Nav.reload()}>{say(:continue_as_visitor)}</button>
  </dialog>
}
