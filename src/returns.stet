// A commissioner's own returns.
part returns_proofs

import calls { Seen }
import time { Date, YearMonth }
import server/backend { Now, Tx, User }
import server/private_rows { Reader }
import ../share/calendar
import ../share/entries { DiaryEntry }
import ../share/totals { Line, Totals, count_of, hand_count }
import ../share/traces { Trace }
import ../share/versions { Obstacle, ReturnMonth, Version }
import ./access
import ./state { Counted, CountedEntry, State, Submission, counted_totals }
import ./submissions

// What a commissioner is looking at when they hand in: the diary's totals, and what they follow.
pub data Offer { month: ReturnMonth, totals: Totals, latest: Version? }

pub data OwnReturn {
  offer: Offer,
  today: Date,
  obstacle: Obstacle?,
  versions: List<Version>,
  traces: List<Trace>,
}

export query month(user: User, db: State, now: Now, month: ReturnMonth) -> OwnReturn {
  reader = access.own_diary(user)
  (offer, today) = (offer_for(db, reader, month), calendar.today(now))
  OwnReturn {
    offer,
    today,
    obstacle: versions.obstacle(month, today, offer.totals, offer.latest),
    versions: submissions.versions_of(db, reader.owner, month),
    traces: traces_for(db, reader, month),
  }
}

fn traces_for(db: State, reader: Reader, month: YearMonth) -> List<Trace> {
  claim are_traces_of(result, db.record_of(reader.owner, month)?.entries else [])
  claim if db.record_of(reader.owner, month) is none {
    result == db.entries_in(reader, month)
      .map(it => Trace { id: it.id, counted: none, current: it.entry })
  }

  counted = db.counted_entries(reader, month)
  ids = Set.of(counted.map(it => it.id))
  added = db.entries_in(reader, month).filter(it => not ids.has(it.id))

  // A counted entry is looked up by its id, since it may have moved to another month.
  counted.map(it => Trace {
    id: it.id,
    counted: it.activity,
    current: db.entry(reader, it.id)?.entry,
  }) + added.map(it => Trace { id: it.id, counted: none, current: it.entry })
}

fn offer_for(db: State, reader: Reader, month: ReturnMonth) -> Offer {
  claim result.month == month
  claim if result.latest is some(latest) {
    db.submissions.row((reader.owner, month, latest.number))?.totals == latest.totals
  }

  claim every number: Int {
    if db.submissions.row((reader.owner, month, number)) is not none {
      result.latest is some(latest) and number <= latest.number
    }
  }

  Offer {
    month,
    totals: counted_totals(db.countable(reader, month)),
    latest: submissions.versions_of(db, reader.owner, month).last(),
  }
}

// The totals in `seen` are only compared. Those that are saved come from the diary.
export mutation hand_in(edit db: State, edit tx: Tx, seen: Seen<Offer>) {
  claim if succeeds and (old db).is_valid() { db.is_valid() }

  // What's saved is what the commissioner saw, and it follows the version that they saw.
  spec next = (seen.value.latest?.number else 0) + 1
  claim if succeeds {
    db.submissions.row((tx.user_id, seen.value.month, next)) is some(saved)
      and saved.totals == seen.value.totals
      and saved.outcome is :waiting
  }

  reader = access.diary_to_change(tx)
  (owner, month) = (reader.owner, seen.value.month)
  offer = offer_for(db, reader, month)
  seen.check_unchanged(
    offer,
    "Your diary or this return has changed. Please check the totals again.",
  )
  if versions.obstacle(month, calendar.today(tx.now), offer.totals, offer.latest)
      is some(obstacle) {
    fail calls.invalid(obstacle.message)
  }

  entries = db.countable(reader, month)
  if offer.latest is some(latest) { replace_if_waiting(edit db, owner, month, latest.number) }
  counted = Counted { number: (offer.latest?.number else 0) + 1, entries }
  submission = Submission { totals: counted_totals(entries), handed_in_at: tx.now }
  db.submissions.insert((owner, month, counted.number), submission)
  db.put_counted(reader, month, counted)

  // Only this month's rows have changed, and the new record matches the new version.
  prove identical(db.record_of(owner, month), some(counted))
  prove db.has_its_version(owner, month)
  prove if (old db).is_valid() { db.is_valid() } by {
    state.valid_after_hand_in(old db, db, owner, month, counted)
  }
}

fn replace_if_waiting(edit db: State, owner: Str, month: YearMonth, number: Int) {
  saved = db.submissions.get((owner, month, number)) else panic("that's the latest version")
  if saved.outcome is :waiting {
    db.submissions.put((owner, month, number), Submission { ..saved, outcome: :replaced })
  }
}
