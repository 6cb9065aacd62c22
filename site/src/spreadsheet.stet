// Spreadsheets of all that the person may see of a round, or of a comparison between two.
import browser
import csv
import icons { Icon }
import messages
import ../../share/changes { Change }
import ../../share/counts { Count, Percent }
import ../../share/generations { Generation }
import ../../src/comparison { ComparedSetting, Comparison }
import ../../src/districts { District }
import ../../src/figures { PooledSetting, SettingFigures }
import ../../src/rounds { ShownRound }
import ../../src/state { Round }
import ./words

table Say                                  | text: Literal? {
  download                                 | `Download the figures`
  file_name(round: Int)                    | `quechua-figures-round-{round}.csv`
  file_name_in(round: Int, district: Text) | `quechua-figures-round-{round}-{district}.csv`
  file_name_outside(round: Int)            | `quechua-figures-round-{round}-no-district.csv`
  setting                                  | `Setting`
  generation                               | `Generation`
  asked                                    | `Asked`
  speakers                                 | `Use Quechua`
  percent                                  | `Percent`
  round_finished                           | `Round finished`
  yes                                      | `yes`
  no                                       | `no`
  download_changes                         | `Download the comparison`
  changes_file_name(earlier: Int, later: Int) | `quechua-changes-round-{earlier}-to-{later}.csv`
  unfinished(round: Int)                   | `Round {round} (unfinished)`
  note                                     | `Note`
  compared_pool                            | `Compared communities, pooled`
  no_comparison                            | `No comparison`
  left_out                                 | `Left out for entering in only one of the two rounds`
}

Say is translated

// ## Either file

// It has a cell for each of its sheet's rows.
data Column { heading: Text, cells: List<Text>, format: csv.ColumnFormat }

fn column(heading: Str, take cells: List<Text>, format: csv.ColumnFormat = :general) -> Column {
  Column { heading, cells, format }
}

fn save(file_name: Str, columns: [Column]) {
  var sheet = csv.Writer.for_people(',', columns.map(it => it.format))
  sheet.write_row(columns.map(it => it.heading))
  for row in 0..columns[0].cells.size { sheet.write_row(columns.map(it => it.cells[row])) }

  // Without the mark at the start, Excel garbles letters such as ñ.
  Files.download(File(["\u{feff}{sheet.take_text()}"], file_name))
}

fn number(value: Int?) -> Text {
  if value is some(known) { "{known}" } else { "" }
}

fn yes_or_no(answer: Bool?) -> Text {
  is_yes = answer else return ""
  say(if is_yes { :yes } else { :no })
}

// ## A round

pub view DownloadButton(round: Round, district: District?) {
  <button on.click={await download(round, district)}>
    <Icon name={icons.download}/>
    {say(:download)}
  </button>
}

fn download(round: Round, district: District?) {
  settings = await Server.figures.of_every_setting(round, district?.id)
  rows = settings.flat_map(it => pooled_rows(it.setting, district) + community_rows(it))
  save(name_for(round, district), round_columns(rows))
}

fn name_for(round: Round, district: District?) -> Text {
  chosen = district else return say(:file_name(round))
  say(
    if chosen.name is some(name) { :file_name_in(round, name) } else { :file_name_outside(round) }
  )
}

// One generation's figures in a setting, for the pool or for a community. None is a blank cell.
data RoundRow {
  setting: PooledSetting,
  community: Text,
  generation: Generation,
  count: Count?,
  share: Percent,
  is_in_the_pool: Bool?,
  has_few_answers: Bool?,
}

fn round_columns(rows: [RoundRow]) -> List<Column> {
  [
    column(words.say(:round), rows.map(it => number(it.setting.round))),
    column(say(:setting), rows.map(it => it.setting.label.name), :words),
    column(words.say(:community), rows.map(it => it.community), :words),
    column(say(:generation), rows.map(it => words.generation(it.generation))),
    column(say(:asked), rows.map(it => number(it.count?.asked))),
    column(say(:speakers), rows.map(it => number(it.count?.speakers))),
    column(say(:percent), rows.map(it => number(it.share))),
    column(words.say(:in_the_pool), rows.map(it => yes_or_no(it.is_in_the_pool))),
    column(words.say(:few_answers), rows.map(it => yes_or_no(it.has_few_answers))),
    column(say(:round_finished), rows.map(it => yes_or_no(it.setting.is_finished))),
  ]
}

fn pooled_rows(setting: PooledSetting, district: District?) -> List<RoundRow> {
  pooled = setting.pooled else return []
  Generation.all.map(generation => RoundRow {
    setting,
    community: words.pool(district),
    generation,
    count: pooled.counts?.among(generation),
    share: pooled.slope.among(generation),
    is_in_the_pool: none,
    has_few_answers: pooled.has_few_answers,
  })
}

// A generation that wasn't asked has no row.
fn community_rows(figures: SettingFigures) -> List<RoundRow> {
  figures.communities.flat_map(community => {
    has_slope = counts.is_complete(community.counts)
    Generation.all.filter_map(generation => RoundRow {
      setting: figures.setting,
      community: words.place(community.place),
      generation,
      count: community.counts.among(generation),
      share: try community.counts.among(generation).percent(),
      is_in_the_pool: has_slope,
      has_few_answers: if has_slope { counts.has_few_answers(community.counts) } else { none },
    })
  })
}

// ## The comparison

pub view DownloadChangesButton(comparison: Comparison) {
  live file_name = say(:changes_file_name(comparison.earlier.number, comparison.later.number))

  <button on.click={save(@file_name, change_columns(comparison))}>
    <Icon name={icons.download}/>
    {say(:download_changes)}
  </button>
}

// One generation's change in a setting, or else just a note.
data ChangeRow {
  setting: Text,
  community: Text = "",
  generation: Generation? = none,
  earlier: Count? = none,
  later: Count? = none,
  points: Int? = none,
  note: Text,
}

fn change_columns(comparison: Comparison) -> List<Column> {
  rows = comparison.settings.flat_map(setting_rows)
  [
    column(say(:setting), rows.map(it => it.setting), :words),
    column(words.say(:community), rows.map(it => it.community), :words),
    column(say(:generation), rows.map(it => it.generation.map(words.generation) else "")),
  ]
    + count_columns(comparison.earlier, rows.map(it => it.earlier))
    + count_columns(comparison.later, rows.map(it => it.later))
    + [
      column(words.say(:change_in_points), rows.map(it => number(it.points))),
      column(say(:note), rows.map(it => it.note)),
    ]
}

fn count_columns(round: ShownRound, counted: [Count?]) -> List<Column> {
  name = if round.finished_on is none {
    say(:unfinished(round.number))
  } else {
    words.say(:round_name(round.number))
  }

  [
    column("{name}: {say(:asked)}", counted.map(it => number(it?.asked))),
    column("{name}: {say(:speakers)}", counted.map(it => number(it?.speakers))),
    column("{name}: {say(:percent)}", counted.map(it => number(it?.percent()))),
  ]
}

fn setting_rows(shown: ComparedSetting) -> List<ChangeRow> {
  setting = shown.label.name
  var rows = List<ChangeRow>()
  if shown.pooled is some(pooled) {
    rows.append(change_rows(setting, say(:compared_pool), pooled))
  }

  for community in shown.compared {
    rows.append(change_rows(setting, words.place(community.place), community.change))
  }

  if shown.compared.is_empty() { rows.push(ChangeRow { setting, note: say(:no_comparison) }) }
  for community in shown.left_out {
    rows.push(ChangeRow { setting, community: words.place(community.place), note: say(:left_out) })
  }

  rows
}

fn change_rows(setting: Str, community: Str, change: Change) -> List<ChangeRow> {
  Generation.all.map(generation => ChangeRow {
    setting,
    community,
    generation,
    earlier: change.earlier.among(generation),
    later: change.later.among(generation),
    points: change.points(generation),
    note: if change.has_few_answers() { words.say(:few_answers) } else { "" },
  })
}
