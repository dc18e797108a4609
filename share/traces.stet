// Which entries a return lists for one of its totals.
import time { YearMonth }
import ./activity { Activity }
import ./entries { DiaryEntry, Entry }
import ./totals { Line }

// An entry as the latest version counted it, and as it is now. It wasn't `counted` if it has come
// into the month since, and it has no `current` if it has been deleted.
pub data Trace { key id: Text, counted: Activity?, current: Entry? }

// The entries that made up this line when it was handed in.
pub fn counted_under(traces: [Trace], line: Line) -> List<Trace> {
  traces.filter(trace => was_counted(trace, line))
}

// The entries that would count towards this line now, and didn't when it was handed in.
pub fn uncounted_under(traces: [Trace], line: Line, month: YearMonth) -> List<DiaryEntry> {
  // The page starts a new day wherever the date changes.
  claim every i in 1..result.size {
    result[i - 1].entry.activity.date <= result[i].entry.activity.date
  }

  traces
    .filter_map(trace => if_uncounted(trace, line, month))
    .sorted_by(row => row.entry.activity.date)
}

pub fn if_uncounted(trace: Trace, line: Line, month: YearMonth) -> DiaryEntry? {
  entry = try trace.current
  if was_counted(trace, line) or not counts_in(entry.activity, line, month) { return none }
  DiaryEntry { id: trace.id, entry }
}

pub fn was_counted(trace: Trace, line: Line) -> Bool {
  trace.counted is some(activity) and line.includes(activity)
}

pub fn counts_in(activity: Activity, line: Line, month: YearMonth) -> Bool {
  activity.date.year_month() == month and line.includes(activity)
}
