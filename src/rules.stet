// The tests that `State.rules` and `State.invariants` make of every change. Each compares the State
// before and after it.
part of state

fn is_by_clerk(tx: Tx) -> Bool { tx.role >= Role.clerk.rank() }

fn is_unchanged<K: store.SavedKey, V: Equal + Owned + Copy, By: store.Indexes<K, V>>(
  before: store.Table<K, V, store.InMemory, By>,
  after: store.Table<K, V, store.InMemory, By>,
) -> Bool {
  after.all_changes(before, (_, _, _) => false)
}

fn changes_only_one_table(before: State, after: State) -> Bool {
  // This names every field, so that a new table won't compile until it's counted here.
  State { names, appointments, submissions, chases, entries, counted, households } = after
  unchanged = [
    is_unchanged(before.names, names),
    is_unchanged(before.appointments, appointments),
    is_unchanged(before.submissions, submissions),
    is_unchanged(before.chases, chases),
    is_unchanged(before.entries, entries),
    is_unchanged(before.counted, counted),
    is_unchanged(before.households, households),
  ]

  unchanged.count(it => not it) == 1
}

// ## People

// Clerks read the names, so a call that can open a diary mustn't be able to write one.
fn leaves_names_to_clerks(before: State, after: State, tx: Tx) -> Bool {
  is_own_new_name =
    after.names.all_changes(before.names, (id, was, _) => id == tx.user_id and was is none)
  is_own_new_name or is_by_clerk(tx)
}

fn leaves_appointments_to_clerks(before: State, after: State, tx: Tx) -> Bool {
  is_unchanged(before.appointments, after.appointments) or is_by_clerk(tx)
}

// ## The diary

fn changes_only_own_diary(before: State, after: State, tx: Tx) -> Bool {
  after.entries.all_changes(before.entries, ((owner, _, _), _, entry) => {
    owner == tx.user_id and not is_by_clerk(tx) and (entry?.owner else owner) == owner
  })
}

fn dates_entries_truly(before: State, after: State, tx: Tx, reader: Reader) -> Bool {
  after.entries.all_changes(before.entries, ((_, month, _), _, stored) => {
    date = stored?.read(reader)?.entry.activity.date else return true
    date.year_month() == month and date <= calendar.today(tx.now)
  })
}

// So an edit can't hand in a return by itself, or leave a mark where a clerk would see it.
fn changes_a_diary_alone(before: State, after: State) -> Bool {
  is_unchanged(before.entries, after.entries) or changes_only_one_table(before, after)
}

// ## The watch list

fn changes_only_own_watch_list(before: State, after: State, tx: Tx) -> Bool {
  after.households.all_changes(before.households, ((owner, _), _, household) => {
    owner == tx.user_id and not is_by_clerk(tx) and (household?.owner else owner) == owner
  })
}

// So it changes no entry, and leaves no mark where a clerk would see it.
fn changes_a_watch_list_alone(before: State, after: State) -> Bool {
  is_unchanged(before.households, after.households) or changes_only_one_table(before, after)
}

// ## Handing in

fn keeps_what_was_handed_in(before: State, after: State) -> Bool {
  after.submissions.all_changes(before.submissions, (_, old_row, new_row) => {
    was = old_row else return true
    new_row is some(now) and now.totals == was.totals and now.handed_in_at == was.handed_in_at
  })
}

fn hands_in_own_finished_month(before: State, after: State, tx: Tx) -> Bool {
  after.submissions.all_changes(before.submissions, ((owner, month, _), old_row, _) => {
    is_over = month < calendar.today(tx.now).year_month()
    old_row is not none or (owner == tx.user_id and not is_by_clerk(tx) and is_over)
  })
}

// A new version has the diary's totals, and comes with a record of the entries that it counted.
fn hands_in_the_diary(before: State, after: State, reader: Reader) -> Bool {
  after.submissions.all_changes(before.submissions, ((owner, month, number), old_row, new_row) => {
    if old_row is not none { return true }
    entries = before.countable(reader, month)
    new_row?.totals == counted_totals(entries)
      and after.counted.get((owner, month))?.read(reader) == Counted { number, entries }
  })
}

fn recounts_only_at_hand_in(before: State, after: State, reader: Reader) -> Bool {
  after.counted.all_changes(before.counted, ((owner, month), _, stored) => {
    counted = stored?.read(reader) else return false
    key = (owner, month, counted.number)
    after.submissions.has(key) and not before.submissions.has(key)
  })
}

// At a start, every version counts as new. A clerk's decision adds none, so it opens no record.
fn lists_the_latest_entries(before: State, after: State) -> Bool {
  after.submissions.all_changes(before.submissions, ((owner, month, number), old_row, new_row) => {
    if old_row is not none or after.submissions.has((owner, month, number + 1)) { return true }
    stored = after.counted.get((owner, month)) else return false
    counted = stored.read(private_rows.read_as(owner)) else return false
    counted.number == number and new_row?.totals == counted_totals(counted.entries)
  })
}

// So only the latest version can be waiting for a clerk.
fn follows_the_last_version(before: State, after: State) -> Bool {
  after.submissions.all_changes(before.submissions, ((owner, month, number), old_row, new_row) => {
    if old_row is not none { return true }
    previous = after.submissions.get((owner, month, number - 1))
    new_row?.outcome == :waiting
      and (number == 1 or (previous is some(row) and row.outcome is not :waiting))
  })
}

// ## Deciding, and a return's history

fn decides_in_turn(before: State, after: State, tx: Tx) -> Bool {
  after.submissions.all_changes(before.submissions, ((owner, month, number), old_row, new_row) => {
    (some(was), some(now)) = (old_row, new_row) else return true
    is_latest = not after.submissions.has((owner, month, number + 1))
    match (was.outcome, now.outcome) {
      (:waiting, :decided(decision)) =>
        is_by_another_clerk(decision, owner, tx) and now.earlier_question is none
      (:waiting, :replaced) => owner == tx.user_id and not is_latest
      (:decided(first), :decided(second))
        if first.verdict is :questioned(_) and second.verdict is :accepted =>
          is_by_another_clerk(second, owner, tx) and is_latest
      (earlier, later) => earlier == later and now.earlier_question == was.earlier_question
    }
  })
}

fn is_by_another_clerk(decision: Decision, owner: Str, tx: Tx) -> Bool {
  is_by_clerk(tx) and decision.clerk_id == tx.user_id and owner != tx.user_id
}

fn keeps_every_decision(before: State, after: State) -> Bool {
  after.submissions.all_changes(before.submissions, (_, old_row, new_row) => {
    was = old_row else return true
    now = new_row else return false
    if was.earlier_question is some(question) and not has_decision(now, question) { return false }
    if was.outcome is :decided(decision) { has_decision(now, decision) } else { true }
  })
}

fn has_decision(version: Submission, decision: Decision) -> Bool {
  version.outcome == :decided(decision) or version.earlier_question == decision
}

fn times_versions_truly(before: State, after: State, tx: Tx) -> Bool {
  after.submissions.all_new_values(before.submissions, it => it.handed_in_at, at => at == tx.now)
    and after.submissions.all_new_values(
      before.submissions,
      it => it.outcome,
      outcome => {
        if outcome is :decided(decision) { decision.at == tx.now } else { true }
      },
    )
}

// ## Chasing

fn chases_finished_month(before: State, after: State, tx: Tx) -> Bool {
  after.chases.all_changes(before.chases, ((_, month), _, _) => {
    is_by_clerk(tx) and month < calendar.today(tx.now).year_month()
  })
}

// A chase's date is never removed, and only moves on to today.
fn chases_once_a_day(before: State, after: State, tx: Tx) -> Bool {
  today = calendar.today(tx.now)
  after.chases.all_changes(before.chases, (_, old_row, new_row) => {
    new_row?.date == today and if old_row is some(last) { last.date < today } else { true }
  })
}

fn changes_chases_alone(before: State, after: State) -> Bool {
  is_unchanged(before.chases, after.chases) or changes_only_one_table(before, after)
}
