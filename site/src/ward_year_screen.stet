// The ward's accepted figures for a year, month by month.
import fields
import time { Date }
import extra/data_table
import ../../share/calendar { FiscalYear }
import ../../src/ward { MonthSummary }
import ./dates { YearStepper, month_title, year_span }
import ./figures { MainTotals, TopicBars }
import ./layout { Shell }
import ./spreadsheet { DownloadButton, Record }

pub data SummaryRow {
  first_day: Date,
  returns: Text,
  visits: Int,
  consultations: Int,
  active_days: Int,
}

pub SummaryRow is fields.Fields

fn row_for(summary: MonthSummary) -> SummaryRow {
  SummaryRow {
    first_day: summary.month.first_day(),
    returns: "{summary.accepted} of {summary.listed}",
    visits: summary.totals.visits,
    consultations: summary.totals.consultations,
    active_days: summary.totals.active_days,
  }
}

view WardYearScreen(year: FiscalYear? = none) at "/figures" in Shell {
  live shown = await Server.ward.year(year)
  live columns = [
    data_table.column("first_day", "Month"),
    data_table.column("returns", "Returns accepted", sortable: false),
    data_table.column("visits", "Visits"),
    data_table.column("consultations", "Consultations"),
    data_table.column("active_days", "Active days"),
  ]
  live rows = @shown.months.map(row_for)
  live table = data_table.table(@rows, row => "{row.first_day}", @columns)

  <title>"The ward's year, {@shown.year}"</title>
  <main class="flow">
    <header>
      <YearStepper section="figures" year={@shown.year} latest={@shown.this_year}/>
      <hgroup>
        <h1>"The ward's year, {@shown.year}"</h1>
        <p>"{year_span(@shown.year)}. Only accepted returns count."</p>
      </hgroup>
      <DownloadButton
        name="ward-year-{@shown.year}.csv"
        headings={["Month", "Returns accepted"]}
        records={@shown.months.map(it => Record {
          labels: [month_title(it.month), "{it.accepted}"],
          totals: it.totals,
        })}
      />
    </header>
    <MainTotals figures={@shown.totals}/>
    <TopicBars figures={@shown.totals}/>
    <div class="card">
      <data_table.Table table={@table} label="Months" empty="There are no returns for this year.">
        view cell(row, field) {
          month = row.first_day.year_month()
          match field {
            "first_day" => <a class="row-link" href="/ward?month={month}">{month_title(month)}</a>
            else => "{@table.cell_text(row, field)}"
          }
        }
      </data_table.Table>
    </div>
  </main>
}
