// A month's days, with a seal on each active one. Pressing a day begins an entry for it.
import locale
import time { Date, YearMonth }
import ../../share/activity { Activity }

// Japanese calendars begin the week on Sunday.
const weekdays: List<Text> = ["Sun", "Mon", "Tue", "Wed", "Thu", "Fri", "Sat"]

pub view MonthCalendar(month: YearMonth, today: Date, activities: [Activity], on.pick: Date) {
  <div class="calendar" role="group" aria-label="Write an entry for a day">
    for weekday in weekdays key weekday { <small aria-hidden="true">{weekday}</small> }
    for blank in 0..month.first_day().weekday() % 7 key blank { <span class="blank"></span> }
    for date in month.first_day().through(month.last_day()) key date {
      count = activities.count(it => it.date == date)
      <button
        class="plain"
        class.active={count > 0}
        aria-label="{locale.date(date, :month_and_day)}, {count.with_noun("entry", "entries")}"
        aria-current={if date == today { "date" }}
        disabled={date > today}
        on.click={on.pick(date)}
      >
        "{date.day}"
      </button>
    }
  </div>
}
