// The whole ward's returns, for its clerks.
part ward_proofs

import time { Date, YearMonth }
import server/backend { Now, Staff }
import server/members { Member, Members }
import ../share/calendar { FiscalYear }
import ../share/totals { Line, Totals, count_of }
import ../share/versions { ReturnMonth, Status }
import ./access
import ./account
import ./people
import ./state { State, database }
import ./submissions

// One commissioner's month. `latest` and `accepted` differ while a correction is being looked at.
pub data Standing {
  key id: Text,
  name: Text,
  district: Text,
  status: Status,
  latest: Totals?,
  accepted: Totals?,
  chased_on: Date?,
}

pub data Waiting { commissioner_id: Text, month: YearMonth }

// `totals` adds up what has been accepted.
pub data WardMonth {
  month: YearMonth,
  this_month: YearMonth,
  standings: List<Standing>,
  totals: Totals,
}

// With no `month`, this gives the one that has just ended.
export query month(_: Staff, now: Now, month: ReturnMonth?) -> WardMonth {
  claim if succeeds {
    any month_in(_, everyone, at, asked) returned made {
      at == now
        and asked == month
        and identical(result, made)
        and any Members.list(_, _, _) returned page { everyone == page.items }
    }
  }

  // The accounts are read first, so that anyone whom they show as gone has their `left_in`.
  accounts = database.members().list().items
  month_in(database.state(), accounts, now, month)
}

// A query that reads the members can't be given a State, so the proofs are about this.
pub fn month_in(db: State, everyone: [Member], now: Moment, month: ReturnMonth?) -> WardMonth {
  claim if succeeds {
    every line: Line {
      count_of(result.totals, line) == ward_count(db, everyone, result.month, line)
    }
  }

  claim if succeeds and month is some(asked) { result.month == asked }

  this_month = calendar.today(now).year_month()
  shown = month else calendar.month_before(this_month)
  standings = standings_in(db, everyone, shown)
  WardMonth { month: shown, this_month, standings, totals: accepted_in(standings) }
}

// `accepted` is how many of the `listed` commissioners' returns are in the totals.
pub data MonthSummary { month: YearMonth, listed: Int, accepted: Int, totals: Totals }

pub data WardYear { year: FiscalYear, this_year: Int, months: List<MonthSummary>, totals: Totals }

// It has the months that have ended, and for which anyone was listed.
export query year(_: Staff, now: Now, year: FiscalYear?) -> WardYear {
  claim if succeeds {
    any year_in(_, everyone, at, asked) returned made {
      at == now
        and asked == year
        and identical(result, made)
        and any Members.list(_, _, _) returned page { everyone == page.items }
    }
  }

  accounts = database.members().list().items  // first, as in `month`
  year_in(database.state(), accounts, now, year)
}

pub fn year_in(db: State, everyone: [Member], now: Moment, year: FiscalYear?) -> WardYear {
  spec current = calendar.today(now).year_month()
  claim if succeeds and year is some(asked) { result.year == asked }

  // No month that has ended is lost or counted twice, in the totals or in the rows.
  claim if succeeds {
    every line: Line {
      count_of(result.totals, line)
        == count_before(db, everyone, calendar.months_of(result.year), current, line)
    }
  }

  claim if succeeds {
    every line: Line {
      count_of(result.totals, line) == result.months.sum(it => count_of(it.totals, line))
    }
  }

  claim if succeeds {
    every row in result.months {
      row.month < current
        and calendar.months_of(result.year).has(row.month)
        and is_true_to(row, db, everyone)
    }
  }

  this_month = calendar.today(now).year_month()
  shown = year else calendar.reporting_year(this_month)
  ended = calendar.months_of(shown).filter(it => it < this_month)
  summaries = ended.map(it => summary_of(db, everyone, it))
  months = summaries.filter(it => it.listed > 0)
  prove every line: Line {
    months.map(it => it.totals).sum(it => count_of(it, line))
      == months.sum(it => count_of(it.totals, line))
  }

  prove every line: Line {
    months.sum(it => count_of(it.totals, line))
      == count_before(db, everyone, calendar.months_of(shown), this_month, line)
  } by {
    rows_add_up(summaries, ended, db, everyone, line)
    filter_sum(
      calendar.months_of(shown),
      it => it < this_month,
      it => ward_count(db, everyone, it, line),
    )
  }

  WardYear {
    year: shown,
    this_year: calendar.fiscal_year_of(this_month),
    months,
    totals: totals.add_up(months.map(it => it.totals)),
  }
}

fn summary_of(db: State, everyone: [Member], shown: YearMonth) -> MonthSummary {
  claim if succeeds { result.month == shown and is_true_to(result, db, everyone) }
  claim if succeeds and result.listed <= 0 {
    every line: Line { count_of(result.totals, line) == 0 }
  }

  standings = standings_in(db, everyone, shown)
  MonthSummary {
    month: shown,
    listed: standings.size,
    accepted: standings.count(it => it.accepted is not none),
    totals: accepted_in(standings),
  }
}

// Every return that needs a clerk, oldest month first, so that a late correction isn't missed.
export query waiting(_: Staff, db: State) -> List<Waiting> {
  keys = db.submissions.all_by(it => it.waiting).keys()
  keys.map(((commissioner_id, month, _)) => Waiting { commissioner_id, month })
}

// Lists everyone who has handed in this month's return, or owes it.
fn standings_in(db: State, everyone: [Member], month: YearMonth) -> List<Standing> {
  claim succeeds
  claim if succeeds {
    every line: Line {
      result.sum(it => count_in(it.accepted, line)) == ward_count(db, everyone, month, line)
    }
  }

  var standings = List<Standing>()
  for at, member in everyone {
    invariant every line: Line {
      standings.sum(it => count_in(it.accepted, line))
        == ward_count(db, everyone[..at], month, line)
    }

    handed_in = submissions.versions_of(db, member.id, month)
    proof submissions.finds_last_accepted(handed_in, db, member.id, month)
    is_due = people.owes_return(db, member.id, access.is_serving(member), month)
    if handed_in.is_empty() and not is_due { continue }
    standings.push(Standing {
      id: member.id,
      name: account.name_of(db, member.id),
      district: people.appointment_of(db, member.id).district,
      status: versions.status_of(handed_in),
      latest: handed_in.last()?.totals,
      accepted: versions.accepted_totals(handed_in),
      chased_on: db.chases.get((member.id, month))?.date,
    })
  }

  standings
}

fn accepted_in(standings: [Standing]) -> Totals {
  claim every line: Line {
    count_of(result, line) == standings.sum(it => count_in(it.accepted, line))
  }

  prove every line: Line {
    standings.filter_map(it => it.accepted).sum(it => count_of(it, line))
      == standings.sum(it => count_in(it.accepted, line))
  } by {
    skips_only_zeros(standings, line)
  }

  totals.add_up(standings.filter_map(it => it.accepted))
}
