// A spreadsheet of all of a round's figures that the person may see.
import browser
import csv
import icons { Icon }
import messages
import ../../share/counts { Count }
import ../../share/generations { Generation }
import ../../src/figures { SettingFigures }
import ../../src/state { Round }
import ./words

table Say               | text: Literal? {
  download              | `Download the figures`
  file_name(round: Int) | `quechua-figures-round-{round}.csv`
  setting               | `Setting`
  generation            | `Generation`
  asked                 | `Asked`
  speakers              | `Use Quechua`
  percent               | `Percent`
  yes                   | `yes`
  no                    | `no`
}

Say is translated

pub view DownloadButton(round: Round) {
  <button on.click={await download(round)}>
    <Icon name={icons.download}/>
    {say(:download)}
  </button>
}

fn download(round: Round) {
  text = spreadsheet(round, await Server.figures.of_every_setting(round))
  Files.download(File([text], say(:file_name(round))))
}

fn spreadsheet(round: Round, settings: [SettingFigures]) -> Text {
  var sheet = csv.Writer.for_people(',', [:general, :words, :words])
  sheet.write_row([
    words.say(:round),
    say(:setting),
    words.say(:community),
    say(:generation),
    say(:asked),
    say(:speakers),
    say(:percent),
    words.say(:in_the_pool),
  ])

  for figures in settings {
    write_pooled(edit sheet, round, figures)
    write_communities(edit sheet, round, figures)
  }

  // Without this mark at the start, Excel garbles letters such as ñ.
  "\u{feff}{sheet.take_text()}"
}

fn write_pooled(edit sheet: csv.Writer, round: Round, figures: SettingFigures) {
  pooled = figures.setting.pooled else return
  for generation in Generation.all {
    count = pooled.counts?.among(generation)
    sheet.write_row([
      cell(round),
      figures.setting.label.name,
      words.say(:pooled),
      words.generation(generation),
      cell(count?.asked),
      cell(count?.speakers),
      cell(pooled.slope.among(generation)),
      "",
    ])
  }
}

fn write_communities(edit sheet: csv.Writer, round: Round, figures: SettingFigures) {
  for community in figures.communities {
    for generation in Generation.all {
      count = community.counts.among(generation)
      share = count.percent() else continue
      sheet.write_row([
        cell(round),
        figures.setting.label.name,
        words.place(community.place),
        words.generation(generation),
        cell(count.asked),
        cell(count.speakers),
        cell(share),
        say(if counts.is_complete(community.counts) { :yes } else { :no }),
      ])
    }
  }
}

fn cell(number: Int?) -> Text {
  if number is some(known) { "{known}" } else { "" }
}
