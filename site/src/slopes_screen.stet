// The first screen, which has every setting's pooled slope.
import icons { Icon }
import messages
import ../../share/slopes { Slope }
import ../../src/account
import ../../src/communities { ListedCommunity }
import ../../src/districts
import ../../src/figures { PooledSetting, SettingCounts }
import ../../src/rounds
import ../../src/pooling { Pooled }
import ../../src/state { DistrictId, Round }
import ./district_choice { InChosenDistrict, slope_scope }
import ./findings { Findings, NamedSlope }
import ./first_steps { FirstSteps }
import ./layout { Shell }
import ./round_button { RoundButton }
import ./round_choice { RoundBar }
import ./slope_cards { PooledCard }
import ./slope_chart { Legend }
import ./spreadsheet { DownloadButton }
import ./words

table Say      | text: Literal? {
  title        | `From one generation to the next`
  purpose      | `The share of grandparents, parents and children who use Quechua in each everyday setting.`
  no_settings  | `The coordinator hasn't listed any settings yet.`
  order        | `Order`
  as_listed    | `As listed`
  by_drop      | `Largest drop first`
  by_strength  | `Strongest first`
  compare      | `Compare with`
  no_community | `No community`
  method       | `Shares come from counts that are summed over the communities. A community enters a setting's slope only when it has answers there from all three generations.`
}

Say is translated

type Order = listed | drop | strength

// `compare` is a community's id. Until one is chosen, a teacher gets their own.
view SlopesScreen(
  edit order: Order = :listed,
  edit compare: Text? = none,
  edit round: Round? = none,
  edit district: DistrictId? = none,
) at "/" in Shell {
  live me = await Server.account.me()
  live shown = await Server.rounds.one(@round)
  live choices = await Server.districts.list()
  live settings = await Server.figures.pooled(@round, @district)
  live scope = slope_scope(@shown, @choices, @district, @settings)
  live places = await Server.communities.list()
  live compared = @places.first_where(it => it.id == (@compare else @me.only_community else ""))
  live compared_name = @compared.map(it => words.place(it.place))
  live compared_counts = Server.figures.of_community(@compared?.id, @shown.number)
  live named = @settings.filter_map(pooled_slope)
  live has_own_figures = @me.role is :teacher and not @places.is_empty()

  <RoundBar round={@shown} on.choose={@round = value}/>
  <header>
    <hgroup><h1>{say(:title)}</h1><p>{say(:purpose)}</p></hgroup>
    if not @named.is_empty() or @compared is not none or @has_own_figures {
      <DownloadButton round={@shown.number} district={@scope.district}/>
    }
    if @me.role is :coordinator { <RoundButton round={@shown} on.start={@round = none}/> }
    if not @scope.is_finished and @me.only_community is some(id) {
      <a class="button primary" href="/communities/{id}/report">
        <Icon name={icons.plus}/>{words.say(:report)}
      </a>
    }
  </header>
  if @me.role is :coordinator
      and @shown.latest == 1
      and @scope.district is none
      and not @scope.is_waiting
      and @named.is_empty() {
    <FirstSteps has_settings={not @settings.is_empty()} places={@places}/>
  }
  if @settings.is_empty() {
    if @me.role is :teacher { <p class="empty">{say(:no_settings)}</p> }
    return
  }

  <InChosenDistrict scope={@scope} on.choose={@district = value}>
    <Findings named={@named} setting_count={@settings.size} is_finished={@scope.is_finished}/>
    <div class="toolbar">
      <Legend main={words.pool(@scope.district)} compared={@compared_name}/>
      <div class="row">
        <ComparePicker
          places={@places}
          chosen={@compared?.id else ""}
          on.choose={@compare = value}
        />
        <OrderPicker order={edit @order}/>
      </div>
    </div>
    <div class="slopes">
      for setting in arranged(@settings, @order) {
        <PooledCard
          setting={setting}
          all={@named.map(it => it.slope)}
          compared={community_slope(@compared_name, @compared_counts else [], setting.id)}
          why_no_slope={words.why_no_slope(@me.role, @scope.is_finished, @scope.district)}
        />
      }
    </div>
    <p class="muted">{say(:method)}</p>
  </InChosenDistrict>
}

fn pooled_slope(setting: PooledSetting) -> NamedSlope? {
  Pooled { slope, has_few_answers, .. } = try setting.pooled
  NamedSlope { name: setting.label.name, slope, has_few_answers }
}

fn community_slope(name: Str?, settings: [SettingCounts], setting_id: Str) -> NamedSlope? {
  NamedSlope.of_counts(try name, (try settings.first_where(it => it.id == setting_id)).counts)
}

// When they're ranked, settings that have no slope go last.
fn arranged(settings: [PooledSetting], order: Order) -> List<PooledSetting> {
  settings.sorted_by(setting => match (order, setting.pooled?.slope) {
    (:listed, _) => 0
    (_, none) => 1
    (:drop, some(slope)) => -slopes.largest_drop(slope)
    (:strength, some(slope)) => -Int(slope.children)
  })
}

view ComparePicker(places: List<ListedCommunity>, chosen: Text, on.choose: Text) {
  if not places.is_empty() {
    <label>
      {say(:compare)}
      <select value={chosen} on.change={on.choose(value)}>
        <option value="">{say(:no_community)}</option>
        for community in places {
          <option value={community.id}>{words.place(community.place)}</option>
        }
      </select>
    </label>
  }
}

view OrderPicker(edit order: Order) {
  <label>
    {say(:order)}
    <select value={edit @order}>
      <option value="listed">{say(:as_listed)}</option>
      <option value="drop">{say(:by_drop)}</option>
      <option value="strength">{say(:by_strength)}</option>
    </select>
  </label>
}
