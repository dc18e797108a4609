// A commissioner's diary, a month at a time.
import icons { Icon }
import router
import time { Date, YearMonth }
import ../../share/totals
import ../../src/diary
import ./dates { MonthStepper, month_name, month_title }
import ./entry_form { NewEntryDialog }
import ./entry_list { EntryDays }
import ./figures { MainTotals }
import ./layout { Shell }
import ./month_calendar { MonthCalendar }

view DiaryScreen(month: YearMonth? = none) at "/diary" in Shell {
  live page = await Server.diary.month(month)
  live activities = @page.entries.map(row => row.entry.activity)
  var writing_for: Date? = none

  <title>"Diary, {month_title(@page.month)}"</title>
  <main class="flow">
    <header>
      <MonthStepper screen={:diary} month={@page.month} latest={@page.today.year_month()}/>
      <hgroup>
        <h1>{month_title(@page.month)}</h1>
        <p class="private"><Icon name={icons.lock}/>"Only you can read your diary"</p>
      </hgroup>
      <button class="primary" on.click={@writing_for = min(@page.today, @page.month.last_day())}>
        <Icon name={icons.plus}/>"New entry"
      </button>
    </header>
    <div class="with-aside">
      <div class="stack">
        <MainTotals figures={totals.tally(@activities)}/>
        <div class="diary">
          if @page.entries.is_empty() {
            <p class="empty">"Nothing is written for {month_name(@page.month)} yet."</p>
          }
          <EntryDays entries={@page.entries}/>
        </div>
      </div>
      <aside class="stack">
        <div class="card stack">
          <MonthCalendar
            month={@page.month}
            today={@page.today}
            activities={@activities}
            on.pick={@writing_for = value}
          />
          <small class="muted">"Active days are circled. Press a day to write about it."</small>
        </div>
      </aside>
    </div>
  </main>
  if @writing_for is some(date) {
    <NewEntryDialog
      date={date}
      on.close={@writing_for = none}
      on.written={
        @writing_for = none
        if value != @page.month { router.push("/diary?month={value}") }
      }
    />
  }
}
