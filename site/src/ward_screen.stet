// The clerk's desk: where each commissioner's return stands for one month.
import fields
import icons { Icon }
import locale
import time { Date, YearMonth }
import extra/data_table { DataTable, FilterOption }
import widgets/dialog
import widgets/toasts
import ../../share/versions { ReturnMonth, Status }
import ../../src/chasing
import ../../src/ward { Standing, Waiting }
import ./dates { MonthStepper, month_title }
import ./figures { MainTotals, TopicBars }
import ./layout { Shell }
import ./sheet { StatusBadge }
import ./spreadsheet { DownloadButton, Record }

// In the order that a clerk attends to them.
const statuses: List<Status> = [:waiting, :questioned, :not_handed_in, :accepted]

pub data StandingRow {
  id: Text,
  name: Text,
  district: Text,
  status: Status,
  is_correction: Bool,
  visits: Int?,
  consultations: Int?,
  active_days: Int?,
  chased_on: Date?,
}

pub StandingRow is fields.Fields

fn row_for(standing: Standing) -> StandingRow {
  StandingRow {
    id: standing.id,
    name: standing.name,
    district: standing.district,
    status: standing.status,
    is_correction: standing.accepted is not none and standing.status is not :accepted,
    visits: standing.latest?.on(:visits),
    consultations: standing.latest?.on(:consultations),
    active_days: standing.latest?.on(:active_days),
    chased_on: standing.chased_on,
  }
}

fn record_for(standing: Standing) -> Record {
  Record { labels: [standing.name, standing.district], totals: standing.accepted }
}

view WardScreen(month: ReturnMonth? = none) at "/ward" in Shell {
  live shown = await Server.ward.month(month)
  live queue = await Server.ward.waiting()
  live accepted = @shown.standings.count(it => it.accepted is not none)

  <title>"Returns for {month_title(@shown.month)}"</title>
  <main class="flow">
    <header>
      <MonthStepper screen={:ward} month={@shown.month} latest={@shown.this_month}/>
      <hgroup>
        <h1>"Returns for {month_title(@shown.month)}"</h1>
        <p>"You see only the totals that commissioners hand in."</p>
      </hgroup>
      if @shown.month < @shown.this_month {
        <button on.click={await chase(@shown.month)}>
          <Icon name={icons.mail}/>"Send reminders"
        </button>
      }
      if @queue.first_where(it => it.month == @shown.month) is some(next) {
        <a class="button primary" href="/ward/{next.month}/{next.commissioner_id}">
          <Icon name={icons.inbox}/>"Start reviewing"
        </a>
      }
    </header>
    <OtherMonths queue={@queue.filter(it => it.month != @shown.month)}/>
    if @shown.month >= @shown.this_month {
      <p class="alert standing">"This month isn't over, so nobody can hand it in yet."</p>
    }
    if @shown.standings.is_empty() {
      <p class="empty">
        "No returns are due for this month."
        <a class="button" href="/people">"Invite commissioners"</a>
      </p>
    } else {
      <Progress standings={@shown.standings}/>
      <Standings standings={@shown.standings} month={@shown.month}/>
      <section class="stack">
        <header>
          <hgroup>
            <h2>"The ward's figures"</h2>
            <p>
              "From {@accepted.with_noun("accepted return", "accepted returns")}, out of {@shown.standings.size}"
            </p>
          </hgroup>
          <DownloadButton
            name="ward-{@shown.month}.csv"
            headings={["Commissioner", "District"]}
            records={@shown.standings.map(record_for)}
          />
        </header>
        <MainTotals figures={@shown.totals}/>
        <TopicBars figures={@shown.totals}/>
      </section>
    }
  </main>
}

fn chase(month: ReturnMonth) {
  is_sure = await dialog.confirm(
    "Send reminders for {month_title(month)}?",
    detail: "Each serving commissioner whose return is missing or questioned will get a mail, unless they've already been chased about it today.",
    accept: "Send the reminders",
  )
  if not is_sure { return }
  count = await Server.chasing.chase(month)
  if count == 0 { return toasts.show("There was nobody to chase.") }
  toasts.show("{count.with_noun("commissioner was", "commissioners were")} chased.", kind: :success)
}

view OtherMonths(queue: [Waiting]) {
  if not queue.is_empty() {
    <p class="alert row other-months" role="status">
      <span>"Also waiting:"</span>
      for month in Set.of(queue.map(it => it.month)) key month {
        <a href="/ward?month={month}">
          "{month_title(month)} ({queue.count(it => it.month == month)})"
        </a>
      }
    </p>
  }
}

view Progress(standings: [Standing]) {
  <div class="progress">
    <div class="segments" aria-hidden="true">
      for status in statuses key status {
        count = standings.count(it => it.status == status)
        if count > 0 {
          <span class="is-{status.name}" style.flex-grow="{count}"></span>
        }
      }
    </div>
    <ul>
      for status in statuses key status {
        <li class="is-{status.name}">
          <b>"{standings.count(it => it.status == status)}"</b> " {status.label}"
        </li>
      }
    </ul>
  </div>
}

view Standings(standings: [Standing], month: YearMonth) {
  live options = statuses.map(status => FilterOption { value: status.name, label: status.label })
  live columns = [
    data_table.column("name", "Commissioner", cell_class: "wrap"),
    data_table.column("district", "District", cell_class: "wrap"),
    data_table.column("status", "Status", options: @options, cell_class: "card-top"),
    data_table.column("visits", "Visits"),
    data_table.column("consultations", "Consultations"),
    data_table.column("active_days", "Active days"),
    data_table.column("chased_on", "Last chased", searchable: false),
  ]
  live table =
    data_table.table(standings.map(row_for), row => row.id, @columns, default_sort: "name")

  <div class="card stack standings">
    <DataTable table={@table} label="Commissioners">
      view cell(row, field) {
        match field {
          "name" => <a class="row-link" href="/ward/{month}/{row.id}">{row.name}</a>
          "status" => {
            <StatusBadge status={row.status}/>
            if row.is_correction { " " <small class="muted">"correction"</small> }
          }
          "chased_on" => if row.chased_on is some(date) { "{locale.date(date)}" }
          else => "{@table.cell_text(row, field)}"
        }
      }
    </DataTable>
  </div>
}
