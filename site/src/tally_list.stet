// A community's tallies.
import locale
import messages
import extra/data_table
import ../../share/generations { Generation }
import ../../src/tallies { ListedTally }
import ./links { in_chosen_round }
import ./words

table Say   | text: Literal? {
  none_yet  | `No tallies have been reported here yet.`
  none_came | `No tallies were reported here in this round.`
  group     | `Families`
  purpose   | `How many people were asked each time. Open a tally to see their answers.`
  day       | `Asked on`
}

Say is translated

pub view TallyList(tallies: List<ListedTally>, is_finished: Bool) {
  live columns = [
    data_table.column("group", say(:group), cell_class: "wrap"),
    data_table.column("day", say(:day)),
    data_table.column("asked.grandparents", words.generation(:grandparents)),
    data_table.column("asked.parents", words.generation(:parents)),
    data_table.column("asked.children", words.generation(:children)),
  ]
  live table = data_table.table(tallies, tally => tally.version.id, @columns, is_paged: false)

  <hgroup><h2>{words.say(:tallies)}</h2><p>{say(:purpose)}</p></hgroup>
  if tallies.is_empty() {
    <p class="empty">
      {say(if is_finished { :none_came } else { :none_yet })}
    </p>
  } else {
    <data_table.Table table={@table} label={words.say(:tallies)}>
      view cell(tally, field) {
        if field == "group" {
          <a
            class="row-link"
            href={in_chosen_round(
              "/communities/{tally.version.community_id}/tallies/{tally.version.id}"
            )}
          >
            {tally.group}
          </a>
          <small class="muted below">{tally.reporter}</small>
        } else if field == "day" {
          "{locale.date(tally.day)}"
        } else if Generation.all.any(
          it => field == "asked.{it.name}" and tally.asked.among(it) == 0
        ) {
          <span class="muted">{words.say(:not_asked)}</span>
        } else {
          "{@table.cell_text(tally, field)}"
        }
      }
    </data_table.Table>
  }
}
