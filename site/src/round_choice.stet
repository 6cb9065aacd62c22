// Which round a screen shows. One that someone has chosen is in the address, as ?round=2.
import locale
import messages
import ../../src/rounds { ShownRound }
import ../../src/state { Round }
import ./words

table Say                         | text: Literal? {
  finished(round: Int, day: Text) | `Round {round} finished on {day}. Its tallies can no longer be changed.`
  unfinished(round: Int)          | `Round {round} is unfinished.`
}

Say is translated

// Names the round, and lets anyone choose another.
pub view RoundBar(round: ShownRound, on.choose: Round) {
  <div class="round-bar">
    <RoundNotice round={round}/>
    if round.latest > 1 {
      <RoundPicker
        label={words.say(:round)}
        chosen={round.number}
        first={1}
        last={round.latest}
        on.choose={on.choose(value)}
      />
    }
  </div>
}

pub view RoundNotice(round: ShownRound) {
  <p class="alert round-notice" role="status">
    if round.finished_on is some(day) {
      {say(:finished(round.number, locale.date(day)))}
    } else {
      {say(:unfinished(round.number))}
    }
  </p>
}

pub view RoundPicker(label: Str, chosen: Round, first: Round, last: Round, on.choose: Round) {
  <select aria-label={label} value={chosen} on.change={on.choose(value)}>
    for number in first..=last key number {
      <option value="{number}">{words.say(:round_name(number))}</option>
    }
  </select>
}
