// Where a coordinator lists the everyday settings that teachers ask about.
import icons { Icon }
import messages
import extra/sortable { Sortable }
import ../../src/setting_list { ListedSetting, SettingLabel }
import ./layout { WithLatestRound }
import ./setting_form { EditSettingDialog, NewSettingDialog }
import ./setting_name { SettingName }

table Say                   | text: Literal? {
  title                     | `Everyday settings`
  purpose                   | `Teachers ask about these, in this order. Drag one to move it.`
  add                       | `Add a setting`
  none_yet                  | `There are no settings yet. Pick some of the suggestions, or add your own.`
  edit_button               | `Edit`
  edit_named(name: Text)    | `Edit {name}`
  retire                    | `Retire`
  retire_named(name: Text)  | `Retire {name}`
  retired                   | `Retired`
  retired_meaning           | `These are left off the forms and the slopes. Their answers are kept.`
  restore                   | `Bring back`
  restore_named(name: Text) | `Bring back {name}`
  suggestions               | `Suggestions`
  suggestions_hint          | `Press one to add it. You can then change its spelling to your region's.`
  add_named(name: Text)     | `Add {name}`
  meals                     | `Meals`
  farm_work                 | `Farm work`
  market                    | `The market`
  phone_calls               | `Phone calls`
  play                      | `Games and play`
  festivals                 | `Festivals`
  meetings                  | `Community meetings`
}

Say is translated

view SettingsScreen() at "/settings" in WithLatestRound {
  live settings = await Server.setting_list.all()
  live in_use = @settings.filter(setting => not setting.is_retired)
  live retired = @settings.filter(setting => setting.is_retired)
  var is_adding = false
  var edited_id: Text? = none

  <title>{say(:title)}</title>
  <header>
    <hgroup><h1>{say(:title)}</h1><p>{say(:purpose)}</p></hgroup>
    <button class="primary" on.click={@is_adding = true}>
      <Icon name={icons.plus}/>{say(:add)}
    </button>
  </header>
  <div class="columns">
    <div class="wide stack">
      if @in_use.is_empty() {
        <p class="empty">{say(:none_yet)}</p>
      } else {
        <SettingsInUse settings={@in_use} on.edit={@edited_id = value}/>
      }
      if not @retired.is_empty() { <RetiredSettings settings={@retired}/> }
    </div>
    <Suggestions settings={@settings}/>
  </div>
  if @is_adding { <NewSettingDialog on.close={@is_adding = false}/> }
  if @settings.first_where(setting => setting.id == @edited_id) is some(edited) {
    <EditSettingDialog setting={edited} on.close={@edited_id = none}/>
  }
}

view SettingsInUse(settings: List<ListedSetting>, on.edit: Text) {
  // A setting stays where it was dropped while the move is being saved.
  live moves = Server.setting_list.move.pending.map(call => (call.args.id, call.args.before))
  live shown = after_moves(settings, @moves)

  <Sortable
    items={@shown}
    id={setting => setting.id}
    name={setting => setting.label.name}
    label={say(:title)}
    on.move={Server.setting_list.move(value.id, value.before)}
  >
    view row(setting) {
      name = setting.label.name
      <div class="setting-row">
        <SettingName label={setting.label}/>
        <button
          class="ghost small"
          aria-label={say(:edit_named(name))}
          on.click={on.edit(setting.id)}
        >
          {say(:edit_button)}
        </button>
        <button
          class="ghost small"
          aria-label={say(:retire_named(name))}
          on.click={await Server.setting_list.set_retired(setting.id, true)}
        >
          {say(:retire)}
        </button>
      </div>
    }
  </Sortable>
}

fn after_moves(take settings: List<ListedSetting>, moves: [(Text, Text?)]) -> List<ListedSetting> {
  for (id, before) in moves {
    moved = settings.remove(settings.find_where(setting => setting.id == id) else continue)
    settings.insert(settings.find_where(setting => setting.id == before) else settings.size, moved)
  }

  settings
}

view RetiredSettings(settings: List<ListedSetting>) {
  <hgroup><h2>{say(:retired)}</h2><p>{say(:retired_meaning)}</p></hgroup>
  <ul class="list retired">
    for setting in settings {
      <li class="setting-row">
        <SettingName label={setting.label}/>
        <button
          class="small"
          aria-label={say(:restore_named(setting.label.name))}
          on.click={await Server.setting_list.set_retired(setting.id, false)}
        >
          {say(:restore)}
        </button>
      </li>
    }
  </ul>
}

view Suggestions(settings: List<ListedSetting>) {
  live left =
    suggested().filter(label => not settings.any(setting => is_like(setting.label, label)))

  if not @left.is_empty() {
    <aside class="card stack">
      <hgroup><h2>{say(:suggestions)}</h2><p>{say(:suggestions_hint)}</p></hgroup>
      <div class="row">
        for label in @left key label.symbol {
          <button
            aria-label={say(:add_named(label.name))}
            on.click={_ = await Server.setting_list.add(label)}
          >
            <Icon name={setting_name.drawing(label.symbol)}/>
            {label.name}
          </button>
        }
      </div>
    </aside>
  }
}

// The picture tells that a suggestion was taken, even if it was renamed or added in another
// language.
fn is_like(a: SettingLabel, b: SettingLabel) -> Bool { a.symbol == b.symbol or a.name == b.name }

fn suggested() -> List<SettingLabel> {
  [
    SettingLabel { name: say(:meals), quechua_name: "Mikhuy", symbol: :meal },
    SettingLabel { name: say(:farm_work), quechua_name: "Chakra llamk'ay", symbol: :field },
    SettingLabel { name: say(:market), quechua_name: "Qhatu", symbol: :market },
    SettingLabel { name: say(:phone_calls), quechua_name: "Karu rimay", symbol: :phone },
    SettingLabel { name: say(:play), quechua_name: "Pukllay", symbol: :play },
    SettingLabel { name: say(:festivals), quechua_name: "Raymi", symbol: :music },
    SettingLabel { name: say(:meetings), quechua_name: "Huñunakuy", symbol: :meeting },
  ]
}
