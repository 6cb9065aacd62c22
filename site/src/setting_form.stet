// The dialogs that add a setting and relabel one.
import editing { Draft }
import icons { Icon }
import messages
import widgets/dialog
import ../../share/symbols { Symbol }
import ../../src/setting_list { ListedSetting, SettingLabel }
import ./layout { Field, FormButtons }
import ./setting_name

table Say            | text: Literal? {
  new_setting        | `New setting`
  edit_setting       | `Edit this setting`
  keep_meaning       | `Answers stay with a setting when it's renamed. To ask about something else, add a new one.`
  name               | `Name`
  quechua_name       | `Name in Quechua (optional)`
  picture            | `Picture`
  symbol(name: Text) | `{name, select, meal {Pot} field {Wheat} market {Basket} phone {Phone} school {School} music {Music} play {Ball} home {House} meeting {People} health {Stethoscope} herd {Paw} other {Speech}}`
}

Say is translated

pub view NewSettingDialog(on.close) {
  var draft = Draft<SettingLabel>.blank()

  <dialog.Dialog aria-label={say(:new_setting)} on.close={on.close()}>
    <form
      edits={edit @draft}
      key="new"
      on.submit={
        _ = await Server.setting_list.add(form)
        form.reset()
        on.close()
      }
    >
      <h2>{say(:new_setting)}</h2>
      <SettingFields label={edit @draft}/>
      <FormButtons on.cancel={on.close()}/>
    </form>
  </dialog.Dialog>
}

pub view EditSettingDialog(setting: ListedSetting, on.close) {
  var draft = Draft.of(setting.label)

  <dialog.Dialog aria-label={say(:edit_setting)} on.close={on.close()}>
    <form
      edits={edit @draft}
      key={setting.id}
      on.submit={
        await Server.setting_list.relabel(setting.id, form)
        on.close()
      }
    >
      <h2>{say(:edit_setting)}</h2>
      <p class="muted">{say(:keep_meaning)}</p>
      <SettingFields label={edit @draft}/>
      <FormButtons on.cancel={on.close()}/>
    </form>
  </dialog.Dialog>
}

view SettingFields(edit label: Draft<SettingLabel>) {
  <Field label={say(:name)} value={edit @label.name} required/>
  <Field label={say(:quechua_name)} value={edit @label.quechua_name} lang="qu"/>
  <fieldset>
    <legend>{say(:picture)}</legend>
    <div class="symbols">
      for symbol in Symbol.all key symbol {
        <label>
          <input
            type="radio"
            value={symbol.name}
            checked={edit @label.symbol}
            aria-label={say(:symbol(symbol.name))}
          />
          <Icon name={setting_name.drawing(symbol)}/>
        </label>
      }
    </div>
  </fieldset>
}
