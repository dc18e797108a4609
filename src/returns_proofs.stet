// Proofs that a commissioner is shown exactly the entries behind a total. Nothing calls these. Each
// goes from the saved rows, through the query, to the list that the page draws.
part of returns

// Once a month is handed in, they're the entries that its latest version counted.
pub fn lists_what_was_handed_in(
  user: User,
  db: State,
  now: Now,
  shown: ReturnMonth,
  line: Line,
) -> ProofOnly<Bool> {
  proved require db.is_valid()
  claim if succeeds { result }

  own = month(user, db, now, shown)
  latest = own.offer.latest else return proof_only(true)
  listed = traces.counted_under(own.traces, line)
  proof state.latest_has_its_record(db, user.id, shown, latest.number)
  spec entries = db.record_of(user.id, shown)?.entries else []
  proof keeps_the_counted(own.traces, entries, line)
  proof_only(
    db.record_of(user.id, shown) is some(record)
      and record.number == latest.number
      and listed.map(it => (it.id, it.counted))
        == record.entries
          .filter(it => line.includes(it.activity))
          .map(it => (it.id, some(it.activity)))
      and hand_count(listed.filter_map(it => it.counted), line) == count_of(latest.totals, line)
  )
}

// Until then, they're the entries in the diary, in the order of their dates.
pub fn lists_what_is_in_the_diary(
  user: User,
  db: State,
  now: Now,
  shown: ReturnMonth,
  line: Line,
) -> ProofOnly<Bool> {
  proved require db.is_valid()
  claim if succeeds { result }

  own = month(user, db, now, shown)
  if own.offer.latest is not none { return proof_only(true) }
  listed = traces.uncounted_under(own.traces, line, shown)
  reader = access.own_diary(user)
  rows = db.entries_in(reader, shown)
  wanted = rows.filter(it => line.includes(it.entry.activity))
  proof state.no_record_without_a_version(db, user.id, shown)
  counted = db.countable(reader, shown)
  prove counted.map(it => it.activity) == rows.map(it => it.entry.activity)
  proof keeps_the_uncounted(own.traces, rows, line, shown)
  prove is_permutation(listed, wanted)
  proof_only(
    is_permutation(listed, wanted)
      and hand_count(wanted.map(it => it.entry.activity), line) == count_of(own.offer.totals, line)
  )
}

// The traces begin with these entries, and none of the rest was counted.
spec fn are_traces_of(found: [Trace], entries: [CountedEntry]) -> Bool {
  entries.size <= found.size and every i in 0..found.size {
    if i < entries.size {
      found[i].id == entries[i].id and found[i].counted == entries[i].activity
    } else {
      found[i].counted is none
    }
  }
}

proof fn keeps_the_counted(found: [Trace], entries: [CountedEntry], line: Line) {
  require are_traces_of(found, entries)

  spec listed = found.filter(it => traces.was_counted(it, line))
  claim listed.map(it => (it.id, it.counted))
    == entries.filter(it => line.includes(it.activity)).map(it => (it.id, some(it.activity)))
  claim listed.filter_map(it => it.counted)
    == entries.map(it => it.activity).filter(it => line.includes(it))

  if found.size > 0 {
    keeps_the_counted(found[..found.size - 1], entries[..min(entries.size, found.size - 1)], line)
  }
}

proof fn keeps_the_uncounted(found: [Trace], rows: [DiaryEntry], line: Line, shown: YearMonth) {
  require found.size == rows.size
  require every i in 0..rows.size {
    found[i] == Trace { id: rows[i].id, counted: none, current: rows[i].entry }
      and rows[i].entry.activity.date.year_month() == shown
  }

  spec wanted = rows.filter(it => line.includes(it.entry.activity))
  claim found.filter_map(it => traces.if_uncounted(it, line, shown)) == wanted
  claim wanted.map(it => it.entry.activity)
    == rows.map(it => it.entry.activity).filter(it => line.includes(it))

  if rows.size > 0 {
    keeps_the_uncounted(found[..rows.size - 1], rows[..rows.size - 1], line, shown)
  }
}
