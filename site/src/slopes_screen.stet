// The first screen, which has every setting's pooled slope.
import icons { Icon }
import messages
import ../../share/slopes { Slope }
import ../../src/account
import ../../src/figures { PooledSetting }
import ../../src/roles { Role }
import ./layout { Shell }
import ./setting_name { SettingName }
import ./slope_chart { Legend, SlopeChart }
import ./words

table Say     | text: Literal? {
  title       | `From one generation to the next`
  purpose     | `The share of grandparents, parents and children who use Quechua in each everyday setting.`
  no_settings | `The coordinator hasn't listed any settings yet.`
  method      | `Shares come from counts that are summed over the communities. A community enters a setting's slope only when it has answers there from all three generations.`
}

Say is translated

view SlopesScreen() at "/" in Shell {
  live me = await Server.account.me()
  live settings = await Server.figures.pooled()

  <header>
    <hgroup><h1>{say(:title)}</h1><p>{say(:purpose)}</p></hgroup>
    if @me.only_community is some(id) {
      <a class="button primary" href="/communities/{id}/report">
        <Icon name={icons.plus}/>{words.say(:report)}
      </a>
    }
  </header>
  if @settings.is_empty() {
    <p class="empty">{say(:no_settings)}</p>
    return
  }
  <Legend main={words.say(:pooled)}/>
  <div class="slopes">
    for setting in @settings { <PooledCard setting={setting} role={@me.role}/> }
  </div>
  <p class="muted">{say(:method)}</p>
}

view PooledCard(setting: PooledSetting, role: Role) {
  <article class="card slope-card">
    <h3><SettingName label={setting.label}/></h3>
    <SlopeChart slope={setting.pooled?.slope} notice={words.why_no_slope(role)}/>
    if setting.pooled is some(pooled) {
      <footer>
        <span>{words.steepest_step(pooled.slope)}</span>
        <span class="muted">{words.say(:community_count(pooled.communities))}</span>
        if pooled.has_few_answers {
          <span class="badge warning">{words.say(:few_answers)}</span>
        }
      </footer>
    }
  </article>
}
