// How a commissioner stands with their returns: what needs doing, and their year so far.
import time { YearMonth }
import server/backend { Now, User }
import server/private_rows { Reader }
import ../share/calendar { FiscalYear }
import ../share/totals { Totals }
import ../share/versions { Status }
import ./access
import ./people
import ./state { State, counted_totals }
import ./submissions

// A month that's waiting or accepted is one to correct.
pub data ToDo { key month: YearMonth, status: Status }

// The returns that have been questioned, then those whose diary has other totals now, and then
// those that are due, each with the oldest first.
export query to_do(user: User, db: State, now: Now) -> List<ToDo> {
  // No month is left with totals that its diary no longer has, unless there's a reminder.
  claim if succeeds {
    every month: YearMonth {
      if is_out_of_date(db, user.id, month) { result.any(it => it.month == month) }
    }
  }

  reader = access.own_diary(user)
  id = reader.owner
  just_ended = calendar.month_before(calendar.today(now).year_month())
  handed_in = submissions.months_of(db, id).map(month => own_month(db, reader, month))
  questioned = handed_in.filter(it => it.status is :questioned)
  changed = handed_in.filter(it => it.has_changed and it.status is not :questioned)
  prove every month: YearMonth {
    if is_out_of_date(db, id, month) { handed_in.any(it => it.month == month and it.has_changed) }
  }

  prove every month: YearMonth {
    if is_out_of_date(db, id, month) { (questioned + changed).any(it => it.month == month) }
  }

  ended = db.appointments.get(id)?.first_month?.through(just_ended) else []
  due = ended.filter(month => people.owes_return(db, id, true, month))
  missing = due.filter(month => status_in(db, id, month) is :not_handed_in)
  (questioned + changed).map(it => ToDo { month: it.month, status: it.status })
    + missing.map(month => ToDo { month, status: :not_handed_in })
}

fn status_in(db: State, id: Str, month: YearMonth) -> Status {
  versions.status_of(submissions.versions_of(db, id, month))
}

// The month has been handed in, and its latest version's totals aren't the diary's.
spec fn is_out_of_date(db: State, id: Str, month: YearMonth) -> Bool {
  db.submissions.row((id, month, 1)) is not none
    and submissions.versions_of(db, id, month).last()?.totals
      != counted_totals(db.countable(private_rows.read_as(id), month))
}

// `totals` is what was last handed in, or else what the diary has.
pub data OwnMonth { month: YearMonth, status: Status, totals: Totals, has_changed: Bool }

pub data OwnYear { year: FiscalYear, this_month: YearMonth, months: List<OwnMonth>, totals: Totals }

// It has the months that have begun, apart from empty ones before the commissioner's first.
export query year(user: User, db: State, now: Now, year: FiscalYear?) -> OwnYear {
  reader = access.own_diary(user)
  this_month = calendar.today(now).year_month()
  shown = year else calendar.reporting_year(this_month)
  first_month = db.appointments.get(reader.owner)?.first_month else this_month
  begun = calendar.months_of(shown).filter(month => month <= this_month)
  var months = begun.map(month => own_month(db, reader, month))
  months.retain(
    it => it.month >= first_month or it.status is not :not_handed_in or it.totals.active_days > 0
  )
  OwnYear { year: shown, this_month, months, totals: totals.add_up(months.map(it => it.totals)) }
}

fn own_month(db: State, reader: Reader, month: YearMonth) -> OwnMonth {
  claim result.month == month
  claim if is_out_of_date(db, reader.owner, month) { result.has_changed }

  handed_in = submissions.versions_of(db, reader.owner, month)
  in_diary = counted_totals(db.countable(reader, month))
  figures = handed_in.last()?.totals else in_diary
  OwnMonth {
    month,
    status: versions.status_of(handed_in),
    totals: figures,
    has_changed: figures != in_diary,
  }
}
