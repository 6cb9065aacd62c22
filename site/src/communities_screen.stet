// The communities that someone may see: a teacher's own, or all of them for a coordinator.
import fields
import icons { Icon }
import locale
import messages
import extra/data_table
import ../../src/account
import ../../src/communities { ListedCommunity }
import ../../src/figures { Coverage }
import ../../src/rounds
import ../../src/state { Round }
import ./community_form { NewCommunityDialog }
import ./layout { Shell }
import ./links { in_chosen_round }
import ./round_choice { RoundBar }
import ./table_name { TableName }
import ./words

table Say        | text: Literal? {
  purpose        | `A community's figures are shown only to its teachers and the coordinators.`
  add            | `Add a community`
  none_yet       | `There are no communities yet. Add the first, and then give it a teacher.`
  none_of_yours  | `You don't have a community yet. Ask the coordinator to add you to yours.`
  district       | `District`
  no_teacher     | `No teacher yet`
  people_asked   | `People asked`
  slopes_entered | `Slopes entered`
}

Say is translated

data Row { id: Text, name: TableName, district: Text, teachers: Text, coverage: Coverage }

Row is fields.Fields

// The two queries may be answered a moment apart, so a new community may have no coverage yet.
fn row_for(community: ListedCommunity, coverage: [Coverage]) -> Row? {
  Row {
    id: community.id,
    name: TableName(community.place.name),
    district: community.place.district else "",
    teachers: locale.list(community.teachers.map(teacher => teacher.name)),
    coverage: try coverage.first_where(it => it.id == community.id),
  }
}

view CommunitiesScreen(edit round: Round? = none) at "/communities" in Shell {
  live me = await Server.account.me()
  live listed = await Server.communities.list()
  live shown = await Server.rounds.one(@round)
  live coverage = await Server.figures.coverage(@round)
  live is_coordinator = @me.role is :coordinator
  var is_adding = false

  <title>{words.say(:communities)}</title>
  <RoundBar round={@shown} on.choose={@round = value}/>
  <header>
    <hgroup><h1>{words.say(:communities)}</h1><p>{say(:purpose)}</p></hgroup>
    if @is_coordinator {
      <button class="primary" on.click={@is_adding = true}>
        <Icon name={icons.plus}/>{say(:add)}
      </button>
    }
  </header>
  if @listed.is_empty() {
    <p class="empty">
      {say(if @is_coordinator { :none_yet } else { :none_of_yours })}
    </p>
  } else {
    <CommunityTable rows={@listed.filter_map(it => row_for(it, @coverage))}/>
  }
  if @is_adding { <NewCommunityDialog on.close={@is_adding = false}/> }
}

view CommunityTable(rows: List<Row>) {
  live columns = [
    data_table.column("name.for_sorting", words.say(:community), also_shows: ["name.shown"]),
    data_table.column("district", say(:district)),
    data_table.column("teachers", words.say(:teachers), cell_class: "wrap"),
    data_table.column("coverage.tallies", words.say(:tallies)),
    data_table.column("coverage.people_asked", say(:people_asked)),
    data_table.column("coverage.slopes_entered", say(:slopes_entered)),
  ]
  live table = data_table.table(rows, row => row.id, @columns, is_paged: false)

  if rows.size > 10 { <data_table.Search table={@table}/> }
  <data_table.Table table={@table} label={words.say(:communities)}>
    view cell(row, field) {
      match field {
        "name.for_sorting" => <a class="row-link" href={in_chosen_round("/communities/{row.id}")}>
          {row.name.shown}
        </a>
        "teachers" if row.teachers.is_empty() => <span class="muted">{say(:no_teacher)}</span>
        "coverage.slopes_entered" => <SlopesEntered coverage={row.coverage}/>
        else => "{@table.cell_text(row, field)}"
      }
    }
  </data_table.Table>
}

view SlopesEntered(coverage: Coverage) {
  <span
    class="badge"
    class.success={coverage.slopes_entered > 0 and coverage.slopes_entered == coverage.settings}
    class.warning={coverage.tallies > 0 and coverage.slopes_entered < coverage.settings}
  >
    {words.say(:out_of(coverage.slopes_entered, coverage.settings))}
  </span>
}
