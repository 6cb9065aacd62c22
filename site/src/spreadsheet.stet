// Spreadsheets of all that the person may see of a round, or of a comparison between two.
import browser
import csv
import icons { Icon }
import messages
import ../../share/changes { Change }
import ../../share/counts { Count }
import ../../share/generations { Generation }
import ../../src/comparison { Comparison }
import ../../src/districts { District }
import ../../src/figures { SettingFigures }
import ../../src/rounds { ShownRound }
import ../../src/state { Round }
import ./words

table Say                                  | text: Literal? {
  download                                 | `Download the figures`
  file_name(round: Int)                    | `quechua-figures-round-{round}.csv`
  file_name_in(round: Int, district: Text) | `quechua-figures-round-{round}-{district}.csv`
  file_name_outside(round: Int)            | `quechua-figures-round-{round}-no-district.csv`
  setting                                  | `Setting`
  generation                               | `Generation`
  asked                                    | `Asked`
  speakers                                 | `Use Quechua`
  percent                                  | `Percent`
  round_finished                           | `Round finished`
  yes                                      | `yes`
  no                                       | `no`
  download_changes                         | `Download the comparison`
  changes_file_name(earlier: Int, later: Int) | `quechua-changes-round-{earlier}-to-{later}.csv`
  unfinished(round: Int)                   | `Round {round} (unfinished)`
  note                                     | `Note`
  compared_pool                            | `Compared communities, pooled`
  no_comparison                            | `No comparison`
  left_out                                 | `Left out for entering in only one of the two rounds`
}

Say is translated

pub view DownloadButton(round: Round, district: District?) {
  <button on.click={await download(round, district)}>
    <Icon name={icons.download}/>
    {say(:download)}
  </button>
}

fn download(round: Round, district: District?) {
  settings = await Server.figures.of_every_setting(round, district?.id)
  save(name_for(round, district), spreadsheet(round, district, settings))
}

fn name_for(round: Round, district: District?) -> Text {
  chosen = district else return say(:file_name(round))
  say(
    if chosen.name is some(name) { :file_name_in(round, name) } else { :file_name_outside(round) }
  )
}

// Without the mark at the start, Excel garbles letters such as ñ.
fn save(file_name: Str, text: Str) { Files.download(File(["\u{feff}{text}"], file_name)) }

fn spreadsheet(round: Round, district: District?, settings: [SettingFigures]) -> Text {
  var sheet = csv.Writer.for_people(',', [:general, :words, :words])
  sheet.write_row([
    words.say(:round),
    say(:setting),
    words.say(:community),
    say(:generation),
    say(:asked),
    say(:speakers),
    say(:percent),
    words.say(:in_the_pool),
    words.say(:few_answers),
    say(:round_finished),
  ])

  for figures in settings {
    write_pooled(edit sheet, round, district, figures)
    write_communities(edit sheet, round, figures)
  }

  sheet.take_text()
}

fn write_pooled(
  edit sheet: csv.Writer,
  round: Round,
  district: District?,
  figures: SettingFigures,
) {
  pooled = figures.setting.pooled else return
  for generation in Generation.all {
    count = pooled.counts?.among(generation)
    sheet.write_row([
      cell(round),
      figures.setting.label.name,
      words.pool(district),
      words.generation(generation),
      cell(count?.asked),
      cell(count?.speakers),
      cell(pooled.slope.among(generation)),
      "",
      yes_or_no(pooled.has_few_answers),
      yes_or_no(figures.setting.is_finished),
    ])
  }
}

fn write_communities(edit sheet: csv.Writer, round: Round, figures: SettingFigures) {
  for community in figures.communities {
    has_slope = counts.is_complete(community.counts)
    for generation in Generation.all {
      count = community.counts.among(generation)
      share = count.percent() else continue
      sheet.write_row([
        cell(round),
        figures.setting.label.name,
        words.place(community.place),
        words.generation(generation),
        cell(count.asked),
        cell(count.speakers),
        cell(share),
        yes_or_no(has_slope),
        if has_slope { yes_or_no(counts.has_few_answers(community.counts)) } else { "" },
        yes_or_no(figures.setting.is_finished),
      ])
    }
  }
}

fn yes_or_no(answer: Bool) -> Text {
  say(if answer { :yes } else { :no })
}

fn cell(number: Int?) -> Text {
  if number is some(known) { "{known}" } else { "" }
}

// ## The comparison

pub view DownloadChangesButton(comparison: Comparison) {
  live file_name = say(:changes_file_name(comparison.earlier.number, comparison.later.number))

  <button on.click={save(@file_name, changes_spreadsheet(comparison))}>
    <Icon name={icons.download}/>
    {say(:download_changes)}
  </button>
}

fn changes_spreadsheet(comparison: Comparison) -> Text {
  var sheet = csv.Writer.for_people(',', [:words, :words])
  sheet.write_row(
    [say(:setting), words.say(:community), say(:generation)]
      + round_headings(comparison.earlier)
      + round_headings(comparison.later)
      + [words.say(:change_in_points), say(:note)]
  )

  for setting in comparison.settings {
    name = setting.label.name
    if setting.pooled is some(pooled) {
      write_change(edit sheet, name, say(:compared_pool), pooled)
    }

    for community in setting.compared {
      write_change(edit sheet, name, words.place(community.place), community.change)
    }

    if setting.compared.is_empty() { write_note(edit sheet, name, "", say(:no_comparison)) }
    for community in setting.left_out {
      write_note(edit sheet, name, words.place(community.place), say(:left_out))
    }
  }

  sheet.take_text()
}

fn round_headings(round: ShownRound) -> List<Text> {
  name = if round.finished_on is none {
    say(:unfinished(round.number))
  } else {
    words.say(:round_name(round.number))
  }

  [say(:asked), say(:speakers), say(:percent)].map(heading => "{name}: {heading}")
}

fn write_change(edit sheet: csv.Writer, setting: Str, community: Str, change: Change) {
  for generation in Generation.all {
    (earlier, later) = (change.earlier.among(generation), change.later.among(generation))
    sheet.write_row([
      setting,
      community,
      words.generation(generation),
      cell(earlier.asked),
      cell(earlier.speakers),
      cell(change.earlier_slope().among(generation)),
      cell(later.asked),
      cell(later.speakers),
      cell(change.later_slope().among(generation)),
      cell(change.points(generation)),
      if change.has_few_answers() { words.say(:few_answers) } else { "" },
    ])
  }
}

// A row with no generation and no figures.
fn write_note(edit sheet: csv.Writer, setting: Str, community: Str, note: Str) {
  sheet.write_row([setting, community, "", "", "", "", "", "", "", "", note])
}
