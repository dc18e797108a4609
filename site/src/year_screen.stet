// A commissioner's returns for a year.
import fields
import time { Date }
import extra/data_table
import ../../share/calendar { FiscalYear }
import ../../share/versions { Status }
import ../../src/progress { OwnMonth }
import ./dates { YearStepper, month_title, year_span }
import ./figures { MainTotals, TopicBars }
import ./layout { Shell }
import ./reminders { Reminders }
import ./sheet { StatusBadge }

pub data MonthRow {
  first_day: Date,
  status: Status,
  has_changed: Bool,
  visits: Int,
  consultations: Int,
  active_days: Int,
}

pub MonthRow is fields.Fields

fn row_for(own: OwnMonth) -> MonthRow {
  MonthRow {
    first_day: own.month.first_day(),
    status: own.status,
    has_changed: own.has_changed,
    visits: own.totals.visits,
    consultations: own.totals.consultations,
    active_days: own.totals.active_days,
  }
}

view YearScreen(year: FiscalYear? = none) at "/returns" in Shell {
  live shown = await Server.progress.year(year)
  live to_do = await Server.progress.to_do()
  live columns = [
    data_table.column("first_day", "Month"),
    data_table.column("status", "Status", cell_class: "card-top"),
    data_table.column("visits", "Visits"),
    data_table.column("consultations", "Consultations"),
    data_table.column("active_days", "Active days"),
  ]
  live rows = @shown.months.map(row_for)
  live table =
    data_table.table(@rows, row => "{row.first_day}", @columns, default_sort: "-first_day")

  <title>"Your returns, {@shown.year}"</title>
  <main class="flow">
    <header>
      <YearStepper
        section="returns"
        year={@shown.year}
        latest={calendar.fiscal_year_of(@shown.this_month)}
      />
      <hgroup><h1>"Your returns, {@shown.year}"</h1><p>{year_span(@shown.year)}</p></hgroup>
    </header>
    <Reminders to_do={@to_do}/>
    <div class="card">
      <data_table.Table table={@table} label="Months" empty="You have no returns for this year.">
        view cell(row, field) {
          month = row.first_day.year_month()
          match field {
            "first_day" => <a class="row-link" href="/returns/{month}">{month_title(month)}</a>
            "status" if month == @shown.this_month => <span class="muted">"In progress"</span>
            "status" => {
              <StatusBadge status={row.status}/>
              if row.has_changed { " " <small class="muted">"diary changed since"</small> }
            }
            else => "{@table.cell_text(row, field)}"
          }
        }
      </data_table.Table>
    </div>
    <section class="stack">
      <hgroup>
        <h2>"Your year so far"</h2>
        <p>"What you handed in, and your diary for the other months"</p>
      </hgroup>
      <MainTotals figures={@shown.totals}/>
      <TopicBars figures={@shown.totals}/>
    </section>
  </main>
}
