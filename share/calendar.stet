// The ward's calendar.
import time { Date, YearMonth }

// An earlier year is taken for a slip.
pub const first_year = 2000

// Japan is nine hours ahead of UTC all year.
pub fn today(now: Moment) -> Date {
  // So a day there begins at 15:00 UTC on the day before. A Date has no year past 9999.
  claim if 0 <= now.ms() < 250_000_000_000_000 {
    result.start_of_day() - 9h <= now < result.start_of_day() + 15h
  }

  time.date(now + 9h)
}

pub fn month_before(month: YearMonth) -> YearMonth {
  month.plus_months(-1) else panic("it isn't the year 0")
}

// The ward's year runs from April to March, and is named for the year in which it begins.
pub type FiscalYear = Int where first_year <= it <= 9998

pub fn fiscal_year_of(month: YearMonth) -> Int {
  if month.month >= 4 { month.year } else { month.year - 1 }
}

pub fn months_of(year: FiscalYear) -> List<YearMonth> {
  claim every month: YearMonth {
    result.has(month)
      == ((month.year == year and month.month >= 4)
        or (month.year == year + 1 and month.month <= 3))
  }

  claim result.size == 12 and every i in 1..12 { result[i - 1] < result[i] }

  YearMonth { year, month: 4 }.through(YearMonth { year: year + 1, month: 3 })
}

// The year that holds the month which has just ended. In April that's still the old one.
pub fn reporting_year(this_month: YearMonth) -> FiscalYear {
  FiscalYear.of(fiscal_year_of(month_before(this_month))) else panic("the clock is set")
}
