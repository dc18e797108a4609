// Accepted totals as a spreadsheet, for the ward's own report to the city.
import browser
import csv
import icons { Icon }
import ../../share/totals { Totals, all_lines }

// One row: its `labels`, and then a cell for each line of the return. Those are blank if it has no
// totals, so that a missing return isn't taken for one of zeros.
pub data Record { labels: List<Text>, totals: Totals? }

pub view DownloadButton(name: Str, headings: [Text], records: [Record]) {
  <button class="ghost" on.click={Files.download(File([as_csv(headings, records)], name))}>
    <Icon name={icons.download}/>"Spreadsheet"
  </button>
}

fn as_csv(headings: [Text], records: [Record]) -> Text {
  var sheet = csv.Writer.for_people(',', headings.map(_ => csv.ColumnFormat.words))
  sheet.write_row(headings + all_lines.map(line => line.label()))
  for record in records {
    counts =
      all_lines.map(line => if record.totals is some(figures) { "{figures.on(line)}" } else { "" })
    sheet.write_row(record.labels + counts)
  }

  // Without this mark, Excel garbles Japanese names.
  "\u{feff}{sheet.take_text()}"
}
