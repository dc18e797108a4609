// The ward's calendar.
import time { Date }

// Japan is nine hours ahead of UTC all year.
pub fn today(now: Moment) -> Date { time.date(now + 9h) }
