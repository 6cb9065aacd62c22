// One setting's slope, with the figures of each community that the person may see.
import fields
import messages
import extra/data_table
import ../../share/counts { Count, Counts, Percent }
import ../../share/generations { Generation, PerGeneration }
import ../../src/account
import ../../src/districts
import ../../src/figures { CommunityCounts }
import ../../src/rounds
import ../../src/state { DistrictId, Round }
import ./district_choice { InChosenDistrict, slope_scope }
import ./layout { BackLink, Shell }
import ./links { in_chosen_district }
import ./round_choice { RoundBar }
import ./setting_name { SettingName }
import ./slope_cards { CountsRow, PooledFooter, Standing }
import ./slope_chart { Legend, SlopeChart }
import ./table_name { TableName }
import ./words
import ../../share/slopes

table Say        | text: Literal? {
  each_community | `Each community`
  by_community   | `Community by community`
  only_yours     | `You see only the communities that you teach in.`
  pick_one       | `Press a community's name to pick out its line.`
  largest_drop   | `Drop, in points`
  standing       | `Standing`
}

Say is translated

view OneSettingScreen(
  id: Text,
  edit round: Round? = none,
  edit district: DistrictId? = none,
) at "/slopes/{id}" in Shell {
  live me = await Server.account.me()
  live figures = await Server.figures.of_setting(id, @round, @district)
  live shown = await Server.rounds.one(@round)
  live choices = await Server.districts.list()
  live setting = @figures.setting
  live scope = slope_scope(@shown, @choices, @district, [@setting])
  var picked_id: Text? = @me.only_community
  live picked =
    @figures.communities.first_where(it => it.id == @picked_id and counts.is_complete(it.counts))
  live others = @figures.communities
    .filter(it => it.id != @picked?.id)
    .filter_map(it => slopes.slope_of(it.counts))

  <title>{@setting.label.name}</title>
  <RoundBar round={@shown} on.choose={@round = value}/>
  <BackLink href={in_chosen_district("/")} label={words.say(:slopes)}/>
  <h1><SettingName label={@setting.label}/></h1>
  <InChosenDistrict scope={@scope} on.choose={@district = value}>
    <article class="card slope-card large">
      <Legend
        main={words.pool(@scope.district)}
        compared={@picked.map(it => words.place(it.place))}
        behind={if @others.is_empty() { none } else { say(:each_community) }}
      />
      <SlopeChart
        slope={@setting.pooled?.slope}
        compared={if @picked is some(it) { slopes.slope_of(it.counts) } else { none }}
        behind={@others}
      >
        if @setting.pooled?.counts is some(sums) { <CountsRow counts={sums}/> }
      </SlopeChart>
      <PooledFooter
        pooled={@setting.pooled}
        why_no_slope={words.why_no_slope(@me.role, @scope.is_finished, @scope.district)}
      />
    </article>
  </InChosenDistrict>

  // This stays while it's waiting, so that its table keeps its order.
  <CommunityFigures
    communities={if @scope.is_waiting { [] } else { @figures.communities }}
    is_coordinator={@me.role is :coordinator}
    is_finished={@scope.is_finished}
    picked_id={edit @picked_id}
  />
}

// The table sorts by these shares, and draws the counts beside them.
data Row { id: Text, name: TableName, shares: PerGeneration<Percent?>, drop: Int?, counts: Counts }

Row is fields.Fields

fn row_for(community: CommunityCounts) -> Row {
  Row {
    id: community.id,
    name: TableName(words.place(community.place)),
    shares: PerGeneration(generation => community.counts.among(generation).percent()),
    drop: slopes.slope_of(community.counts).map(slopes.largest_drop),
    counts: community.counts,
  }
}

view CommunityFigures(
  communities: List<CommunityCounts>,
  is_coordinator: Bool,
  is_finished: Bool,
  edit picked_id: Text?,
) {
  live columns = [
    data_table.column("name.for_sorting", words.say(:community)),
    data_table.column("shares.grandparents", words.generation(:grandparents)),
    data_table.column("shares.parents", words.generation(:parents)),
    data_table.column("shares.children", words.generation(:children)),
    data_table.column("drop", say(:largest_drop)),
    data_table.column("standing", say(:standing), width: 230, cell_class: "wrap", has_data: false),
  ]
  live table = data_table.table(communities.map(row_for), row => row.id, @columns, is_paged: false)

  if communities.is_empty() { return }

  <hgroup>
    <h2>{say(:by_community)}</h2>
    <p>
      {say(if is_coordinator { :pick_one } else { :only_yours })}
    </p>
  </hgroup>
  <data_table.Table table={@table} label={say(:by_community)}>
    view cell(row, field) {
      match field {
        "name.for_sorting" if row.drop is not none => <button
          class="link"
          aria-pressed={@picked_id == row.id}
          on.click={@picked_id = if @picked_id == row.id { none } else { row.id }}
        >
          {row.name.shown}
        </button>
        "name.for_sorting" => "{row.name.shown}"
        "shares.grandparents" => <Share count={row.counts.grandparents}/>
        "shares.parents" => <Share count={row.counts.parents}/>
        "shares.children" => <Share count={row.counts.children}/>
        "standing" => <Standing counts={row.counts} is_finished={is_finished}/>
        else => "{@table.cell_text(row, field)}"
      }
    }
  </data_table.Table>
}

view Share(count: Count) {
  if count.percent() is some(share) { <b>{words.percent(share)}</b> }
  <small class="muted below">{words.count(count)}</small>
}
