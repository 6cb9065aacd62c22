// A spreadsheet of all the figures that the person may see.
import browser
import csv
import icons { Icon }
import messages
import ../../share/counts { Count }
import ../../share/generations { Generation }
import ../../src/figures { SettingFigures }
import ./words

table Say    | text: Literal? {
  download   | `Download the figures`
  file_name  | `quechua-figures.csv`
  setting    | `Setting`
  generation | `Generation`
  asked      | `Asked`
  speakers   | `Use Quechua`
  percent    | `Percent`
  yes        | `yes`
  no         | `no`
}

Say is translated

pub view DownloadButton() {
  <button
    on.click={
      text = spreadsheet(await Server.figures.of_every_setting())
      Files.download(File([text], say(:file_name)))
    }
  >
    <Icon name={icons.download}/>
    {say(:download)}
  </button>
}

fn spreadsheet(settings: [SettingFigures]) -> Text {
  var sheet = csv.Writer.for_people(',', [:words, :words])
  sheet.write_row([
    say(:setting),
    words.say(:community),
    say(:generation),
    say(:asked),
    say(:speakers),
    say(:percent),
    words.say(:in_the_pool),
  ])

  for figures in settings {
    write_pooled(edit sheet, figures)
    write_communities(edit sheet, figures)
  }

  // Without this mark at the start, Excel garbles letters such as ñ.
  "\u{feff}{sheet.take_text()}"
}

fn write_pooled(edit sheet: csv.Writer, figures: SettingFigures) {
  pooled = figures.setting.pooled else return
  for generation in Generation.all {
    count = pooled.counts?.among(generation)
    sheet.write_row([
      figures.setting.label.name,
      words.say(:pooled),
      words.generation(generation),
      cell(count?.asked),
      cell(count?.speakers),
      cell(pooled.slope.among(generation)),
      "",
    ])
  }
}

fn write_communities(edit sheet: csv.Writer, figures: SettingFigures) {
  for community in figures.communities {
    for generation in Generation.all {
      count = community.counts.among(generation)
      share = count.percent() else continue
      sheet.write_row([
        figures.setting.label.name,
        words.place(community.place),
        words.generation(generation),
        cell(count.asked),
        cell(count.speakers),
        cell(share),
        say(if counts.is_complete(community.counts) { :yes } else { :no }),
      ])
    }
  }
}

fn cell(number: Int?) -> Text {
  if number is some(known) { "{known}" } else { "" }
}
