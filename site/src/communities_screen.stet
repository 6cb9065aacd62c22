// The communities that someone may see: a teacher's own, or all of them for a coordinator.
import fields
import icons { Icon }
import locale
import messages
import extra/data_table
import ../../src/account
import ../../src/communities { ListedCommunity }
import ./community_form { NewCommunityDialog }
import ./layout { Shell }
import ./words

table Say       | text: Literal? {
  all_purpose   | `A community's figures are shown only to its teachers and the coordinators.`
  add           | `Add a community`
  none_yet      | `There are no communities yet. Add the first, and then give it a teacher.`
  none_of_yours | `You don't have a community yet. Ask the coordinator to add you to yours.`
  district      | `District`
  no_teacher    | `No teacher yet`
}

Say is translated

data Row { id: Text, name: Text, district: Text, teachers: Text }
Row is fields.Fields

fn row_for(community: ListedCommunity) -> Row {
  Row {
    id: community.id,
    name: community.place.name,
    district: community.place.district else "",
    teachers: locale.list(community.teachers.map(teacher => teacher.name)),
  }
}

view CommunitiesScreen() at "/communities" in Shell {
  live me = await Server.account.me()
  live listed = await Server.communities.list()
  live is_coordinator = @me.role is :coordinator
  var is_adding = false

  <title>{words.say(:communities)}</title>
  <header>
    <hgroup><h1>{words.say(:communities)}</h1><p>{say(:all_purpose)}</p></hgroup>
    if @is_coordinator {
      <button class="primary" on.click={@is_adding = true}>
        <Icon name={icons.plus}/>{say(:add)}
      </button>
    }
  </header>
  if @listed.is_empty() {
    <p class="empty">
      {say(if @is_coordinator { :none_yet } else { :none_of_yours })}
    </p>
  } else {
    <CommunityTable rows={@listed.map(row_for)}/>
  }
  if @is_adding { <NewCommunityDialog on.close={@is_adding = false}/> }
}

view CommunityTable(rows: List<Row>) {
  live columns = [
    data_table.column("name", words.say(:community)),
    data_table.column("district", say(:district)),
    data_table.column("teachers", words.say(:teachers), cell_class: "wrap"),
  ]
  live table = data_table.table(rows, row => row.id, @columns, is_paged: false)

  if rows.size > 10 { <data_table.Search table={@table}/> }
  <data_table.Table table={@table} label={words.say(:communities)}>
    view cell(row, field) {
      match field {
        "name" => <a class="row-link" href="/communities/{row.id}">{row.name}</a>
        "teachers" if row.teachers.is_empty() => <span class="muted">{say(:no_teacher)}</span>
        else => "{@table.cell_text(row, field)}"
      }
    }
  </data_table.Table>
}
