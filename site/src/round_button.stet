// The button with which a coordinator finishes a round, and then starts the next.
import icons { Icon }
import locale
import messages
import widgets/dialog
import ../../src/finishing { MissingCommunity }
import ../../src/rounds { ShownRound }
import ../../src/state { Round }
import ./words

table Say                    | text: Literal? {
  finish(round: Int)         | `Finish round {round}`
  question(round: Int)       | `Finish round {round}?`
  effects                    | `This can't be undone. Nobody will be able to add, correct or remove a tally in this round, and teachers will get its pooled slopes.`
  missing(communities: Text) | `Missing from one or more slopes: {communities}.`
  start(round: Int)          | `Start round {round}`
  start_question(round: Int) | `Start round {round}?`
  start_effects              | `This can't be undone. The new round starts with no tallies, and with the same settings, communities and people. Earlier rounds stay as they are.`
}

Say is translated

// Each action is given its round at the press, since `round` may move on while a question is open.
pub view RoundButton(round: ShownRound, on.start) {
  live is_finished = round.finished_on is not none

  action finish(number: Round) {
    skip if running

    missing = await Server.finishing.missing(number)
    if await dialog.confirm(
      say(:question(number)),
      detail: warning(missing),
      accept: say(:finish(number)),
      is_destructive: true,
    ) {
      await Server.finishing.finish(number, missing.map(community => community.id))
    }
  }

  action start_next(after: Round) {
    skip if running

    if await dialog.confirm(
      say(:start_question(after + 1)),
      detail: say(:start_effects),
      accept: say(:start(after + 1)),
    ) {
      await Server.rounds.start_next(after)
      await on.start()
    }
  }

  // It's one button for both, since a question closes when the button that asked it goes.
  if round.number == round.latest {
    <button on.click={if @is_finished { start_next(round.number) } else { finish(round.number) }}>
      <Icon name={if @is_finished { icons.calendar_plus } else { icons.flag }}/>
      {say(if @is_finished { :start(round.number + 1) } else { :finish(round.number) })}
    </button>
  }
}

// A long dialog opens at its buttons, so what matters most goes last.
fn warning(missing: [MissingCommunity]) -> Text {
  if missing.is_empty() { return say(:effects) }
  names = locale.list(missing.map(community => words.place(community.place)))
  "{say(:missing(names))} {say(:effects)}"
}
