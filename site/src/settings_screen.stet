// The list of everyday settings.
import ./layout { Shell }
import ../../src/setting_list

view SettingsScreen() at "/" in Shell {
  live settings = await Server.setting_list.all()

  <h1>"Settings"</h1>
  if @settings.is_empty() { <p class="empty">"There are no settings yet."</p> }
  <ul class="list">
    for setting in @settings { <li>{setting.label.name}</li> }
  </ul>
}
