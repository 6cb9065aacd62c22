// The figures of a change between two rounds, as a drawing and as a table of communities.
import fields
import messages
import extra/data_table
import ../../share/changes { Change }
import ../../share/counts { Counts }
import ../../share/generations { Generation, PerGeneration }
import ../../share/slopes { Slope }
import ../../src/comparison { ComparedCommunity }
import ./few_answers { FewAnswers }
import ./slope_cards { CountsRow }
import ./slope_chart { SlopeChart }
import ./table_name { TableName }
import ./words

table Say                     | text: Literal? {
  by_community(setting: Text) | `{setting}, community by community`
}

Say is translated

// Both slopes on one drawing, with the earlier one dashed. `earlier` and `later` name their rounds.
pub view ChangeChart(title: Str, change: Change, earlier: Str, later: Str) {
  <div class="change-chart">
    <h4>{title}<FewAnswers is_shown={change.has_few_answers()}/></h4>
    <SlopeChart slope={change.later_slope()} compared={change.earlier_slope()}>
      <div class="compared-figures">
        <RoundFigures name={earlier} slope={change.earlier_slope()} counts={change.earlier}/>
      </div>
      <div class="later-figures">
        <RoundFigures name={later} slope={change.later_slope()} counts={change.later}/>
      </div>
      <div class="change-figures">
        <small>{words.say(:change_in_points)}</small>
        <div class="by-generation">
          for generation in Generation.all key generation {
            <Points points={change.points(generation)}/>
          }
        </div>
      </div>
    </SlopeChart>
  </div>
}

view RoundFigures(name: Str, slope: Slope, counts: Counts) {
  <small>{name}</small>
  <div class="by-generation">
    for generation in Generation.all key generation {
      <b>{words.percent(slope.among(generation))}</b>
    }
  </div>
  <CountsRow counts={counts}/>
}

view Points(points: Int) {
  <b class="points" class.gain={points > 0} class.loss={points < 0}>{words.signed(points)}</b>
}

// The table sorts by these points, and draws the shares and the counts beside them.
data Row { id: Text, name: TableName, points: PerGeneration<Int>, change: Change }
Row is fields.Fields

fn row_for(community: ComparedCommunity) -> Row {
  Row {
    id: community.id,
    name: TableName(words.place(community.place)),
    points: PerGeneration(generation => community.change.points(generation)),
    change: community.change,
  }
}

pub view ChangeTable(label: Str, communities: List<ComparedCommunity>) {
  live columns = [
    data_table.column("name.for_sorting", words.say(:community), cell_class: "wrap"),
    data_table.column("points.grandparents", words.generation(:grandparents)),
    data_table.column("points.parents", words.generation(:parents)),
    data_table.column("points.children", words.generation(:children)),
  ]
  live table = data_table.table(communities.map(row_for), row => row.id, @columns, is_paged: false)

  <data_table.Table table={@table} label={say(:by_community(label))}>
    view cell(row, field) {
      match field {
        "points.grandparents" => <ChangeCell change={row.change} generation={:grandparents}/>
        "points.parents" => <ChangeCell change={row.change} generation={:parents}/>
        "points.children" => <ChangeCell change={row.change} generation={:children}/>
        else => <span class="community">
          <b>{row.name.shown}</b><FewAnswers is_shown={row.change.has_few_answers()}/>
        </span>
      }
    }
  </data_table.Table>
}

view ChangeCell(change: Change, generation: Generation) {
  live before = words.percent(change.earlier_slope().among(generation))
  live after = words.percent(change.later_slope().among(generation))

  <div class="change-cell">
    <Points points={change.points(generation)}/>
    <div><span>"{@before} →"</span>" "<span>{@after}</span></div>
    <small class="muted">
      <span>"{words.count(change.earlier.among(generation))} →"</span>
      " "
      <span>{words.count(change.later.among(generation))}</span>
    </small>
  </div>
}
