// How a setting is shown: its picture, its name and its name in Quechua.
import icons { Icon }
import ../../share/symbols { Symbol }
import ../../src/setting_list { SettingLabel }

pub view SettingName(label: SettingLabel) {
  <span class="setting-name">
    <span class="symbol"><Icon name={drawing(label.symbol)}/></span>
    <span>
      <b>{label.name}</b>
      if label.quechua_name is some(name) { <i lang="qu">{name}</i> }
    </span>
  </span>
}

pub table drawing(symbol: Symbol) -> icons.Drawing {
  :talk    => icons.message_circle
  :meal    => icons.cooking_pot
  :field   => icons.wheat
  :market  => icons.shopping_basket
  :phone   => icons.phone
  :school  => icons.school
  :music   => icons.music
  :play    => icons.volleyball
  :home    => icons.house
  :meeting => icons.users
  :health  => icons.stethoscope
  :herd    => icons.paw_print
}
