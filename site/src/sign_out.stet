// Signing out. A school's computer is often shared, so an unsent tally doesn't stay on it
// afterward. Stet's `erase_unsent_at_sign_out` would also erase one when a session ends by itself.
import calls

pub fn sign_out() {
  erase_drafts()  // The sign-out may wait 30 seconds for a save, and a phone may kill it meanwhile.
  Server.sign_out("/")
}

// A save that's refused while the sign-out waits for it stores its draft again.
task erase_after_saves { await calls.at_sign_out(() => erase_drafts()) }

// `drafts.discard` would leave one that's being sent.
fn erase_drafts() {
  for key in Storage.keys(:unsent) { _ = Storage.set(:unsent, key, none) }
}
