// The ward's calendar.
import time { Date, YearMonth }

// An earlier year is taken for a slip.
pub const first_year = 2000

// Japan is nine hours ahead of UTC all year.
pub fn today(now: Moment) -> Date { time.date(now + 9h) }

pub fn month_before(month: YearMonth) -> YearMonth {
  month.plus_months(-1) else panic("it isn't the year 0")
}
