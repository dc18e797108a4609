// A commissioner's diary, a month at a time.
import time { YearMonth }
import ../../src/diary
import ./layout { Layout }

view DiaryScreen(month: YearMonth? = none) at "/" in Layout {
  live page = await Server.diary.month(month)

  <button on.click={Server.sign_out("/")}>"Sign out"</button>
  <ul class="list">
    for row in @page.entries {
      <li>"{row.entry.activity.date}: {row.entry.activity.kind.label}"</li>
    }
  </ul>
}
