// The page. Each screen is a view with an address, in one of the files that are imported here.
import calls { CallError }
import messages
import ./account_screen
import ./changes_screen
import ./communities_screen
import ./community_screen
import ./field_sheet_screen
import ./layout { Layout, Logo }
import ./one_setting_screen
import ./people_screen
import ./reset_screens
import ./settings_screen
import ./sign_in { SignInForm, Welcome }
import ./sign_out
import ./slopes_screen
import ./tally_screens

// No screen signs someone out and leaves their drafts on the device.
claim never uses Server.sign_out except [sign_out.sign_out]

table Say | text: Literal? {
  go_home | `Go to the slopes`
}

Say is translated

// This takes a screen's place if there's no such address, or if a query that the screen awaits is
// refused.
view ErrorPage(error: CallError) at else in Layout {
  // If a session has just ended, the layout is already offering a sign-in.
  if error.kind is :signed_out and not Server.session_ended {
    <Welcome><SignInForm/></Welcome>
  } else {
    <main class="flow narrow refusal">
      <Logo/>
      <h1>{error.message}</h1>
      <a class="button" href="/">{say(:go_home)}</a>
    </main>
  }
}
