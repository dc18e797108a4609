// A commissioner's diary, a month at a time.
import icons { Icon }
import time { YearMonth }
import ../../share/totals
import ../../src/diary
import ./dates { MonthStepper, month_name, month_title }
import ./entry_list { EntryDays }
import ./figures { MainTotals }
import ./layout { Shell }

view DiaryScreen(month: YearMonth? = none) at "/diary" in Shell {
  live page = await Server.diary.month(month)
  live activities = @page.entries.map(row => row.entry.activity)

  <title>"Diary, {month_title(@page.month)}"</title>
  <main class="flow">
    <header>
      <MonthStepper section="diary" month={@page.month} latest={@page.today.year_month()}/>
      <hgroup>
        <h1>{month_title(@page.month)}</h1>
        <p class="private"><Icon name={icons.lock}/>"Only you can read your diary"</p>
      </hgroup>
    </header>
    <MainTotals figures={totals.tally(@activities)}/>
    <div class="diary">
      if @page.entries.is_empty() {
        <p class="empty">"Nothing is written for {month_name(@page.month)} yet."</p>
      }
      <EntryDays entries={@page.entries.reversed()}/>
    </div>
  </main>
}
