// How a commissioner stands with their returns: what needs doing, and their year so far.
import time { YearMonth }
import server/backend { Now, User }
import server/private_rows { Reader }
import ../share/calendar { FiscalYear }
import ../share/totals { Totals }
import ../share/versions { Status }
import ./access
import ./state { State, counted_totals }
import ./submissions

pub data ToDo { key month: YearMonth, status: Status }

// The returns that have been questioned, and then those that are due, each with the oldest first.
export query to_do(user: User, db: State, now: Now) -> List<ToDo> {
  // No month is left with totals that its diary no longer has, unless there's a reminder.
  claim if succeeds {
    every month: YearMonth {
      if is_out_of_date(db, user.id, month) { result.any(it => it.month == month) }
    }
  }

  id = access.own_diary(user).owner
  last_month = calendar.month_before(calendar.today(now).year_month())
  questioned =
    submissions.months_of(db, id).filter(month => status_in(db, id, month) is :questioned)
  due = db.appointments.get(id)?.first_month?.through(last_month) else []
  missing = due.filter(month => status_in(db, id, month) is :not_handed_in)
  (questioned + missing).map(month => ToDo { month, status: status_in(db, id, month) })
}

fn status_in(db: State, id: Str, month: YearMonth) -> Status {
  versions.status_of(submissions.versions_of(db, id, month))
}

// The month has been handed in, and its latest version's totals aren't the diary's.
spec fn is_out_of_date(db: State, id: Str, month: YearMonth) -> Bool {
  db.submissions.row((id, month, 1)) is not none
    and submissions.versions_of(db, id, month).last()?.totals
      != counted_totals(db.countable(private_rows.read_as(id), month))
}

// `totals` is what was last handed in, or else what the diary has.
pub data OwnMonth { month: YearMonth, status: Status, totals: Totals, has_changed: Bool }

pub data OwnYear { year: FiscalYear, this_month: YearMonth, months: List<OwnMonth>, totals: Totals }

// It has the months that have begun, apart from empty ones before the commissioner's first.
export query year(user: User, db: State, now: Now, year: FiscalYear?) -> OwnYear {
  reader = access.own_diary(user)
  this_month = calendar.today(now).year_month()
  shown = year else calendar.reporting_year(this_month)
  first_month = db.appointments.get(reader.owner)?.first_month else this_month
  begun = calendar.months_of(shown).filter(month => month <= this_month)
  var months = begun.map(month => own_month(db, reader, month))
  months.retain(
    it => it.month >= first_month or it.status is not :not_handed_in or it.totals.active_days > 0
  )
  OwnYear { year: shown, this_month, months, totals: totals.add_up(months.map(it => it.totals)) }
}

fn own_month(db: State, reader: Reader, month: YearMonth) -> OwnMonth {
  handed_in = submissions.versions_of(db, reader.owner, month)
  in_diary = counted_totals(db.countable(reader, month))
  figures = handed_in.last()?.totals else in_diary
  OwnMonth {
    month,
    status: versions.status_of(handed_in),
    totals: figures,
    has_changed: figures != in_diary,
  }
}
