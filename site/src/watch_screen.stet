// A commissioner's watch list, with those who have waited longest first.
import calls
import fields
import icons { Icon }
import locale
import time { Date }
import extra/data_table { Query }
import widgets/dialog
import ../../share/households { ListedHousehold, Watched }
import ../../src/watch_list
import ./household_entries { HouseholdSheet }
import ./household_form { EditHouseholdDialog, NewHouseholdDialog }
import ./layout { Shell }
import ./round_form { RoundDialog }

view WatchScreen() at "/watch" in Shell {
  live list = await Server.watch_list.list()
  var is_adding = false
  var is_on_round = false
  var editing: ListedHousehold? = none
  var open_id: Text? = none

  <title>"Watch list"</title>
  <main class="flow">
    <header>
      <hgroup>
        <h1>"Watch list"</h1>
        <p class="private"><Icon name={icons.lock}/>"Only you can read your list"</p>
      </hgroup>
      <button on.click={@is_adding = true}><Icon name={icons.plus}/>"Add a household"</button>
      if not @list.rows.is_empty() {
        <button class="primary" on.click={@is_on_round = true}>
          <Icon name={icons.list_checks}/>"Write a round"
        </button>
      }
    </header>
    if @list.rows.is_empty() {
      <p class="empty">"Add the households that you call on, to see when each is due a visit."</p>
    } else {
      <Households
        rows={@list.rows}
        today={@list.today}
        on.open={@open_id = value}
        on.edit={@editing = value}
      />
    }
  </main>
  if @is_on_round {
    <RoundDialog rows={@list.rows} today={@list.today} on.close={@is_on_round = false}/>
  }
  if @is_adding {
    <NewHouseholdDialog on.close={@is_adding = false}/>
  }
  if @editing is some(opened) {
    saved = @list.rows.first_where(it => it.id == opened.id)?.household
    <EditHouseholdDialog key={opened.id} opened={opened} saved={saved} on.close={@editing = none}/>
  }
  if @list.rows.first_where(it => it.id == @open_id) is some(row) {
    <HouseholdSheet row={row.listed()} on.close={@open_id = none}/>
  }
}

pub data HouseholdRow { id: Text, name: Text }

pub HouseholdRow is fields.Fields

// They're all on one page, in the server's order.
view Households(rows: [Watched], today: Date, on.open: Text, on.edit: ListedHousehold) {
  live columns = [
    data_table.column("name", "Household", sortable: false, cell_class: "wrap"),
    data_table.column("last_seen", "Last seen", has_data: false),
    data_table.column("due", "Due", has_data: false),
    data_table.actions_column("Actions", width: 96),
  ]
  live table = data_table.table(
    rows.map(it => HouseholdRow { id: it.id, name: it.household.name }),
    row => row.id,
    @columns,
    Query { page_size: data_table.max_server_page_size },
  )
  live by_id = Map.of(rows, row => (row.id, row))

  <div class="card stack">
    <data_table.Table table={@table} label="Households" class="households">
      view cell(shown, field) {
        row = @by_id.get(shown.id) else return
        match field {
          "name" => <button class="link" on.click={on.open(row.id)}>{row.household.name}</button>
          "last_seen" => <LastSeen row={row}/>
          "due" => <DueDate row={row} today={today}/>
          else => <HouseholdButtons row={row.listed()} on.edit={on.edit(row.listed())}/>
        }
      }
    </data_table.Table>
  </div>
}

view LastSeen(row: Watched) {
  <div class="two-lines">
    <span>
      if row.last_seen is some(date) { "{locale.date(date)}" } else { "Never seen" }
    </span>
    if row.unanswered > 0 { " " <small>"{row.unanswered} unanswered"</small> }
  </div>
}

view DueDate(row: Watched, today: Date) {
  match row.due {
    none => <DueBadge when="now"/>
    some(date) if row.is_due(today) => <DueBadge when={locale.date(date)}/>
    some(date) => "{locale.date(date)}"
  }
}

// On a phone, the column's heading is already beside the badge.
view DueBadge(when: Str) {
  <span class="badge due"><span><span class="wide-only">"Due "</span>{when}</span></span>
}

view HouseholdButtons(row: ListedHousehold, on.edit) {
  live decision = calls.deciding_on(row)
  live name = row.household.name

  action remove() {
    skip if running

    if await dialog.confirm(
      "Remove this household?",
      detail: "{@name} will leave your watch list. Your diary won't change.",
      accept: "Remove",
      is_destructive: true,
    ) {
      await Server.watch_list.remove(@decision.seen)
    }
  }

  <div class="entry-buttons">
    <button class="ghost icon" aria-label="Edit {@name}" data-tip="Edit" on.click={on.edit()}>
      <Icon name={icons.pencil}/>
    </button>
    <button class="ghost icon" aria-label="Remove {@name}" data-tip="Remove" on.click={remove()}>
      <Icon name={icons.trash_2}/>
    </button>
  </div>
}
