// The ward's calendar.
import time { Date }

// An earlier year is taken for a slip.
pub const first_year = 2000

// Japan is nine hours ahead of UTC all year.
pub fn today(now: Moment) -> Date { time.date(now + 9h) }
