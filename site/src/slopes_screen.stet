// The first screen, which has every setting that's in use.
import ../../src/setting_list
import ./layout { Shell }
import ./setting_name { SettingName }

view SlopesScreen() at "/" in Shell {
  live settings = await Server.setting_list.current()

  for setting in @settings { <SettingName label={setting.label}/> }
}
