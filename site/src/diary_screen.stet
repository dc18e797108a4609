// A commissioner's diary, a month at a time.
import icons { Icon }
import router
import time { Date }
import ../../share/totals { Totals }
import ../../share/versions { ReturnMonth }
import ../../src/diary { DiaryMonth }
import ../../src/progress
import ../../src/watch_list
import ./dates { MonthStepper, month_name, month_title }
import ./entry_list { EntryDays }
import ./figures { MainTotals }
import ./layout { Shell }
import ./month_calendar { MonthCalendar }
import ./new_entry { NewEntryDialog }
import ./reminders { Reminders }
import ./sheet { StatusBadge }

view DiaryScreen(month: ReturnMonth? = none) at "/diary" in Shell {
  live page = await Server.diary.month(month)
  live to_do = await Server.progress.to_do()
  live due_count = await Server.watch_list.due_count()
  live activities = @page.entries.map(row => row.entry.activity)
  live figures = totals.tally(@activities)
  var writing_for: Date? = none

  <title>"Diary, {month_title(@page.month)}"</title>
  <main class="flow">
    <header>
      <MonthStepper screen={:diary} month={@page.month} latest={@page.today.year_month()}/>
      <hgroup>
        <h1>{month_title(@page.month)}</h1>
        <p class="private"><Icon name={icons.lock}/>"Only you can read your diary"</p>
      </hgroup>
      <button class="primary" on.click={@writing_for = min(@page.today, @page.month.last_day())}>
        <Icon name={icons.plus}/>"New entry"
      </button>
    </header>
    <Reminders to_do={@to_do}/>
    if @due_count > 0 {
      <a class="alert households-due" href="/watch">
        <Icon name={icons.house_heart}/>
        <span>"{@due_count.with_noun("household is", "households are")} due a visit"</span>
        <Icon name={icons.chevron_right}/>
      </a>
    }
    <div class="with-aside">
      <div class="stack">
        <MainTotals figures={@figures}/>
        <div class="diary">
          if @page.entries.is_empty() {
            <p class="empty">"Nothing is written for {month_name(@page.month)} yet."</p>
          }
          <EntryDays entries={@page.entries}/>
        </div>
      </div>
      <aside class="stack">
        <div class="card stack">
          <MonthCalendar
            month={@page.month}
            today={@page.today}
            activities={@activities}
            on.pick={@writing_for = value}
          />
          <small class="muted">"Active days are circled. Press a day to write about it."</small>
        </div>
        <ReturnCard page={@page} figures={@figures}/>
      </aside>
    </div>
  </main>
  if @writing_for is some(date) {
    <NewEntryDialog
      date={date}
      on.close={@writing_for = none}
      on.written={
        @writing_for = none
        if value != @page.month { router.push("/diary?month={value}") }
      }
    />
  }
}

view ReturnCard(page: DiaryMonth, figures: Totals) {
  live is_over = page.month < page.today.year_month()

  <div class="card stack return-card">
    <div class="row">
      <h2>"{month_name(page.month)}'s return"</h2>
      if @is_over {
        <span class="end"><StatusBadge status={page.handed_in?.status else :not_handed_in}/></span>
      }
    </div>
    <small class="muted">
      match page.handed_in {
        some(version)
          if version.totals
            != figures => "Your diary has changed, and the ward office still has the totals that you handed in."
        some(_) => "What you handed in matches your diary."
        none if @is_over => "It's worked out for you. Check it, and hand it in."
        none => "It adds itself up as you write. You can hand it in once the month is over."
      }
    </small>
    <a class="button" href="/returns/{page.month}">"Open the return"</a>
  </div>
}
