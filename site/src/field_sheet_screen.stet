// A sheet to print and fill in by hand, for visits where there's no signal.
import icons { Icon }
import messages
import ../../share/generations { Generation }
import ../../src/setting_list
import ./layout { WithLatestRound }
import ./setting_name { SettingName }
import ./words

table Say  | text: Literal? {
  purpose  | `Take this on your visits, and report the totals when you're back.`
  print    | `Print`
  how      | `First ask whether the family is willing to take part. Make one stroke for each person, and write down no names. Cross out a box if you didn't ask that question.`
  group    | `Which families`
  day      | `Date`
  asked    | `People asked`
  speakers | `Of those, who uses Quechua in each setting?`
}

Say is translated

view FieldSheetScreen() at "/field-sheet" in WithLatestRound {
  live settings = await Server.setting_list.current()

  <title>{words.say(:field_sheet)}</title>
  <header>
    <hgroup><h1>{words.say(:field_sheet)}</h1><p>{say(:purpose)}</p></hgroup>
    <button class="primary" on.click={Window.print()}>
      <Icon name={icons.printer}/>{say(:print)}
    </button>
  </header>
  <article class="paper light">
    <h2>{words.say(:app_name)}</h2>
    <p>{say(:how)}</p>
    <div class="blanks">
      <span>{words.say(:community)}</span>
      <span>{say(:group)}</span>
      <span>{say(:day)}</span>
    </div>
    <table>
      <thead>
        <tr>
          <td></td>
          for generation in Generation.all key generation {
            <th scope="col">{words.generation(generation)}</th>
          }
        </tr>
      </thead>
      <tbody>
        <tr><th scope="row">{say(:asked)}</th><Boxes/></tr>
        <tr class="question"><th colspan="4">{say(:speakers)}</th></tr>
        for setting in @settings {
          <tr><th scope="row"><SettingName label={setting.label}/></th><Boxes/></tr>
        }
      </tbody>
    </table>
  </article>
}

view Boxes() {
  for generation in Generation.all key generation { <td></td> }
}
