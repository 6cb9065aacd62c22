// The button with which a coordinator finishes the survey.
import icons { Icon }
import locale
import messages
import widgets/dialog
import ../../src/finishing { MissingCommunity }
import ../../src/state { Round }
import ./words

table Say                    | text: Literal? {
  finish                     | `Finish the survey`
  question                   | `Finish the survey?`
  effects                    | `This can't be undone. Nobody will be able to add, correct or remove a tally, and teachers will get the pooled slopes.`
  missing(communities: Text) | `Missing from one or more slopes: {communities}.`
}

Say is translated

pub view FinishButton(round: Round) {
  action finish() {
    skip if running

    missing = await Server.finishing.missing(round)
    if await dialog.confirm(
      say(:question),
      detail: warning(missing),
      accept: say(:finish),
      is_destructive: true,
    ) {
      await Server.finishing.finish(round, missing.map(community => community.id))
    }
  }

  <button on.click={finish()}><Icon name={icons.flag}/>{say(:finish)}</button>
}

// A long dialog opens at its buttons, so what matters most goes last.
fn warning(missing: [MissingCommunity]) -> Text {
  if missing.is_empty() { return say(:effects) }
  names = locale.list(missing.map(community => words.place(community.place)))
  "{say(:missing(names))} {say(:effects)}"
}
