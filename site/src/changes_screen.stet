// What changed from one round to another.
import locale
import messages
import ../../src/account
import ../../src/comparison { ComparedSetting, Comparison }
import ../../src/state { Round }
import ./change_figures { ChangeChart, ChangeTable }
import ./findings { ChangeFindings, NamedChange }
import ./layout { Shell }
import ./round_choice { RoundNotice, RoundPicker }
import ./setting_name { SettingName }
import ./slope_chart { Legend }
import ./spreadsheet { DownloadChangesButton }
import ./words

table Say                     | text: Literal? {
  title                       | `What changed`
  purpose                     | `Each setting is compared over just the communities that entered its slope in both rounds.`
  only_yours                  | `You see only the communities that you teach in, each by itself.`
  one_round                   | `There's nothing to compare until there's a second round.`
  no_settings                 | `No setting is in use, so there's nothing to compare.`
  earlier                     | `Earlier round`
  later                       | `Later round`
  none_in_both                | `No comparison: no community entered this slope in both rounds.`
  none_of_yours               | `No comparison: no community where you teach entered this slope in both rounds.`
  left_out(communities: Text) | `Left out for entering in only one of the two rounds: {communities}.`
  method                      | `A change is the later round's rounded share minus the earlier's, in percentage points.`
}

Say is translated

view ChangesScreen(edit from: Round? = none, edit to: Round? = none) at "/changes" in Shell {
  live me = await Server.account.me()
  live comparison = await Server.comparison.between(@from, @to)
  live is_coordinator = @me.role is :coordinator

  <title>{say(:title)}</title>
  <header>
    <hgroup>
      <h1>{say(:title)}</h1>
      <p>
        {say(if @is_coordinator { :purpose } else { :only_yours })}
      </p>
    </hgroup>
    if @comparison is some(shown) { <DownloadChangesButton comparison={shown}/> }
  </header>
  if @comparison is some(shown) {
    <PairPicker comparison={shown} on.choose={(@from, @to) = (value.0, value.1)}/>
    for round in [shown.earlier, shown.later] key round.number {
      if round.finished_on is none { <RoundNotice round={round}/> }
    }
    <Changes comparison={shown} is_coordinator={@is_coordinator}/>
  } else {
    <p class="empty">{say(:one_round)}</p>
  }
}

// A choice that would pass the other round moves that one along.
view PairPicker(comparison: Comparison, on.choose: (Round, Round)) {
  live earlier = comparison.earlier.number
  live later = comparison.later.number
  live latest = comparison.later.latest

  <div class="row">
    <RoundPicker
      label={say(:earlier)}
      chosen={@earlier}
      first={1}
      last={@latest - 1}
      on.choose={on.choose((value, max(@later, value + 1)))}
    />
    <span aria-hidden="true">"→"</span>
    <RoundPicker
      label={say(:later)}
      chosen={@later}
      first={2}
      last={@latest}
      on.choose={on.choose((min(@earlier, value - 1), value))}
    />
  </div>
}

view Changes(comparison: Comparison, is_coordinator: Bool) {
  live earlier = words.say(:round_name(comparison.earlier.number))
  live later = words.say(:round_name(comparison.later.number))

  if comparison.settings.is_empty() {
    <p class="empty">{say(:no_settings)}</p>
    return
  }

  <ChangeFindings named={comparison.settings.filter_map(pooled_change)}/>
  <div><Legend main={@later} compared={@earlier}/></div>
  <div class={if is_coordinator { "stack" } else { "slopes" }}>
    for setting in comparison.settings {
      <SettingCard
        setting={setting}
        earlier={@earlier}
        later={@later}
        is_coordinator={is_coordinator}
      />
    }
  </div>
  <p class="muted">{say(:method)}</p>
}

fn pooled_change(setting: ComparedSetting) -> NamedChange? {
  NamedChange { name: setting.label.name, change: try setting.pooled }
}

// `earlier` and `later` are the rounds' names.
view SettingCard(setting: ComparedSetting, earlier: Str, later: Str, is_coordinator: Bool) {
  <article class="card slope-card">
    <h3><SettingName label={setting.label}/></h3>
    if setting.compared.is_empty() {
      <p class="muted">
        {say(if is_coordinator { :none_in_both } else { :none_of_yours })}
      </p>
    } else if setting.pooled is some(pooled) {
      title = words.say(:pooled_over(setting.compared.size))
      <div class="pooled-and-each">
        <ChangeChart title={title} change={pooled} earlier={earlier} later={later}/>
        <ChangeTable label={setting.label.name} communities={setting.compared}/>
      </div>
    } else {
      for community in setting.compared {
        title = words.place(community.place)
        <ChangeChart title={title} change={community.change} earlier={earlier} later={later}/>
      }
    }
    if not setting.left_out.is_empty() {
      <footer class="muted">
        {say(:left_out(locale.list(setting.left_out.map(it => words.place(it.place)))))}
      </footer>
    }
  </article>
}
