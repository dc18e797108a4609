// What the claims in ward.stet compare the ward's figures with, and their lemmas.
part of ward

// What the ward's figure for a month has to be: each person's latest accepted version, once.
spec fn ward_count(db: State, everyone: [Member], month: YearMonth, line: Line) -> Int {
  everyone.sum(member => count_in(submissions.last_accepted(db, member.id, month), line))
}

spec fn count_before(
  db: State,
  everyone: [Member],
  months: [YearMonth],
  end: YearMonth,
  line: Line,
) -> Int {
  months.sum(month => if month < end { ward_count(db, everyone, month, line) } else { 0 })
}

spec fn is_true_to(row: MonthSummary, db: State, everyone: [Member]) -> Bool {
  every line: Line {
    count_of(row.totals, line) == ward_count(db, everyone, row.month, line)
  }
}

spec fn count_in(accepted: Totals?, line: Line) -> Int {
  if accepted is some(figures) { count_of(figures, line) } else { 0 }
}

proof fn skips_only_zeros(standings: [Standing], line: Line) {
  claim standings.filter_map(it => it.accepted).sum(it => count_of(it, line))
    == standings.sum(it => count_in(it.accepted, line))

  if standings.size > 0 { skips_only_zeros(standings[..standings.size - 1], line) }
}

// A month for which nobody is listed has no row, and nothing is lost by that.
proof fn rows_add_up(
  rows: [MonthSummary],
  months: [YearMonth],
  db: State,
  everyone: [Member],
  line: Line,
) {
  require rows.size == months.size
  require every i in 0..rows.size {
    count_of(rows[i].totals, line) == ward_count(db, everyone, months[i], line)
  }

  require every row in rows { row.listed > 0 or count_of(row.totals, line) == 0 }
  claim rows.filter(it => it.listed > 0).sum(it => count_of(it.totals, line))
    == months.sum(it => ward_count(db, everyone, it, line))

  if rows.size > 0 {
    rows_add_up(rows[..rows.size - 1], months[..rows.size - 1], db, everyone, line)
  }
}
