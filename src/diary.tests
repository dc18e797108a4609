import tasks
import server/scenarios { TestClient, anonymous, kill, move_clock, start }
import ../share/activity { Activity, Kind, Topic }
import ../share/rounds { Outcome }
import ./account { joined, signed_in }
import ./main { play }
import ./watch_list { listed_as }

// Scenes begin on 1 March 2027, so February has just ended.
pub const january = YearMonth { year: 2027, month: 1 }
pub const february = YearMonth { year: 2027, month: 2 }
pub const march = YearMonth { year: 2027, month: 3 }

pub fn entry_on(date: Str, kind: Kind = :visit, topic: Topic? = none, who: Str = "") -> Entry {
  Entry { activity: Activity { date: Date.parse(date) else never, kind, topic }, who }
}

pub fn no_answer_on(date: Str, who: Str) -> Entry {
  Entry { ..entry_on(date, who: who), no_answer: true }
}

pub fn write(commissioner: TestClient, entry: Entry) {
  _ = commissioner.send(Server.diary.add(entry))
}

pub fn entries_of(commissioner: TestClient, shown: YearMonth = february) -> List<DiaryEntry> {
  copy commissioner.send(Server.diary.month(shown)).entries
}

pub fn correct(commissioner: TestClient, row: DiaryEntry, entry: Entry) {
  _ = commissioner.send(Server.diary.update(row.id, Edit.of(row.entry, entry)))
}

pub fn erase(commissioner: TestClient, row: DiaryEntry) {
  commissioner.send(Server.diary.delete(Seen.of(row)))
}

pub fn stop_at(commissioner: TestClient, name: Str, outcome: Outcome = :seen) -> Stop {
  Stop { household_id: listed_as(commissioner, name).id, name, outcome }
}

pub fn round_on(date: Str, stops: [Stop]) -> Round {
  Round { date: Date.parse(date) else never, stops }
}

pub fn write_round(commissioner: TestClient, date: Str, stops: [Stop]) {
  commissioner.send(Server.diary.add_round(round_on(date, stops)))
}

test "a month has just its own entries, newest first" with scenarios {
  play(() => {
    (ann, bo) = (joined("ann"), joined("bo"))
    for date in ["2027-02-28", "2027-01-31", "2027-03-01", "2027-02-01", "2026-02-10"] {
      write(ann, entry_on(date))
    }

    write(bo, entry_on("2027-02-15"))
    expect entries_of(ann).map(it => "{it.entry.activity.date}") == ["2027-02-28", "2027-02-01"]
    expect ann.send(Server.diary.month(none)).month == march
  })
}

test "a day can be written about once it has begun in Japan" with scenarios {
  play(() => {
    ann = joined("ann")
    move_clock(5h)
    expect write(ann, entry_on("2027-03-02")) fails e and e.message == "That day hasn't come yet."
    move_clock(1h)
    write(ann, entry_on("2027-03-02"))
  })
}

test "a consultation needs a topic, and nothing else may have one" with scenarios {
  play(() => {
    ann = joined("ann")
    for (activity, status) in [
      (`{"date": "2027-02-01", "kind": "consultation", "topic": "work"}`, 200),
      (`{"date": "2027-02-01", "kind": "consultation"}`, 400),
      (`{"date": "2027-02-01", "kind": "visit", "topic": "work"}`, 400),
      (`{"date": "0027-02-01", "kind": "visit"}`, 400),
    ] {
      body = `{"entry": {"activity": ` + activity + "}}"
      expect ann.post("/_calls/diary/add", body).status() == status
    }

    expect entries_of(ann).size == 1
  })
}

test "only a plain visit can be marked No answer" with scenarios {
  play(() => {
    ann = joined("ann")
    for kind in Kind.all {
      topic = if kind.is_consultation { `"work"` } else { "null" }
      activity = `{"date": "2027-02-01", "kind": "` + kind.name + `", "topic": ` + topic + "}"
      body = `{"entry": {"no_answer": true, "activity": ` + activity + "}}"
      expect ann.post("/_calls/diary/add", body).status() == if kind is :visit { 200 } else { 400 }
    }

    expect entries_of(ann).map(it => it.entry) == [no_answer_on("2027-02-01", "")]
  })
}

test "neither the ward office nor a visitor has a diary" with scenarios {
  play(() => {
    expect entries_of(signed_in("admin")) fails e and e.kind is :forbidden
    expect write(signed_in("admin"), entry_on("2027-02-01")) fails e and e.kind is :forbidden
    expect entries_of(anonymous()) fails e and e.kind is :signed_out
  })
}

test "an entry is written once, even if it's sent again after the server is killed" with scenarios {
  play(() => {
    ann = joined("ann")
    same_call = ann.with_header("idempotency-key", "k1")
    write(same_call, entry_on("2027-02-01"))
    kill()
    start([])
    write(same_call, entry_on("2027-02-01"))
    expect entries_of(ann).size == 1
  })
}

test "an entry can be moved to another month, but not into the future" with scenarios {
  play(() => {
    ann = joined("ann")
    write(ann, entry_on("2027-02-28"))
    row = copy entries_of(ann)[0]
    expect correct(ann, row, entry_on("2099-02-28")) fails e and e.message.contains("hasn't come")
    correct(ann, row, entry_on("2027-03-01"))
    expect entries_of(ann).is_empty() and entries_of(ann, march).map(it => it.id) == [row.id]
  })
}

test "a screen that's behind can't overwrite or delete an entry" with scenarios {
  play(() => {
    ann = joined("ann")
    write(ann, entry_on("2027-02-10"))
    as_it_was = copy entries_of(ann)[0]
    correct(ann, as_it_was, entry_on("2027-02-11"))
    expect correct(ann, as_it_was, entry_on("2027-02-12")) fails e and e.code == "changed_elsewhere"
    expect erase(ann, as_it_was) fails e and e.code == "changed_elsewhere"

    erase(ann, entries_of(ann)[0])
    expect entries_of(ann).is_empty()
    expect correct(ann, as_it_was, entry_on("2027-02-12")) fails e
      and e.message == "That entry has been deleted."
  })
}

test "nobody else can change an entry, even if they know its id" with scenarios {
  play(() => {
    (ann, bo, admin) = (joined("ann"), joined("bo"), signed_in("admin"))
    write(ann, entry_on("2027-02-10"))
    row = copy entries_of(ann)[0]
    expect correct(bo, row, entry_on("2027-02-11")) fails e and e.kind is :not_found
    expect erase(bo, row) fails e and e.kind is :not_found
    expect erase(admin, row) fails e and e.kind is :forbidden
    expect entries_of(ann) == [row]
  })
}

test "a search finds one's own entries that have every word, newest first" with scenarios {
  play(() => {
    (ann, bo) = (joined("ann"), joined("bo"))
    write(ann, entry_on("2027-02-03", :consultation, :housing, "Mrs Satō"))
    write(ann, entry_on("2026-11-20", who: "Mr Sato"))
    write(ann, Entry { ..entry_on("2027-01-05", who: "田中さん"), note: "膝が痛い" })
    write(bo, entry_on("2027-02-04", who: "Ms Sato"))
    for (words, names) in [
      ("SATO", "Mrs Satō, Mr Sato"),
      ("housing sato", "Mrs Satō"),
      ("田中\u{3000}膝", "田中さん"),
      (" ", ""),
    ] {
      found = ann.send(Server.diary.search(words))
      expect found.entries.map(it => it.entry.who).join(", ") == names and not found.has_more
    }
  })
}

test "a search finds a Japanese name that was typed another way" with scenarios {
  play(() => {
    ann = joined("ann")
    for name in ["ﾔﾏﾀﾞ", "佐藤\u{3000}花子"] { write(ann, entry_on("2027-02-03", who: name)) }
    expect ["ヤマダ", "佐藤花子"].map(words => ann.send(Server.diary.search(words)).entries.size)
      == [1, 1]
  })
}

test "a search says when there are more entries than it shows" with scenarios {
  play(() => {
    ann = joined("ann")
    for _ in 0..100 { write(ann, entry_on("2027-02-03")) }
    expect not ann.send(Server.diary.search("visit")).has_more
    write(ann, entry_on("2027-01-03"))
    found = ann.send(Server.diary.search("visit"))
    expect found.has_more and found.entries.size == 100
  })
}

test "a diary takes a thousand new entries in a day, and no more" with scenarios {
  set_time_limit(3m)
  play(() => {
    ann = joined("ann")
    for _ in 0..1_000 { write(ann, entry_on("2027-02-03")) }
    expect write(ann, entry_on("2027-02-03")) fails e and e.message.contains("tomorrow")
  })
}

test "the day's limit covers every month and device, and stops nothing else" with scenarios {
  set_time_limit(3m)
  play(() => {
    (ann, bo) = (joined("ann"), joined("bo"))
    for i in 0..999 {
      write(ann, entry_on("{february.last_day().plus_days(-i) else never}"))
    }

    kill()
    start([])
    devices = [copy ann, signed_in("ann"), signed_in("ann")]
    adding = Server.diary.add(entry_on("2027-03-01"))
    expect tasks.map_index(3, i => devices[i].post_call(adding).status()).count(it => it == 200)
      == 1

    write(bo, entry_on("2027-03-01"))
    correct(ann, entries_of(ann)[0], entry_on("2027-02-01", :meeting))
    move_clock(5h + 50m)
    expect ann.send(adding) fails e and e.kind is :invalid
    move_clock(10m)  // midnight in Japan
    _ = ann.send(adding)
  })
}
