import server/scenarios { TestClient, anonymous, kill, move_clock, start }
import ../share/activity { Activity, Kind, Topic }
import ./account { joined, signed_in }
import ./main { play }

// Scenes begin on 1 March 2027, so this month has just ended.
pub const february = YearMonth { year: 2027, month: 2 }
pub const march = YearMonth { year: 2027, month: 3 }

pub fn entry_on(date: Str, kind: Kind = :visit, topic: Topic? = none, who: Str = "") -> Entry {
  Entry { activity: Activity { date: Date.parse(date) else never, kind, topic }, who }
}

pub fn write(commissioner: TestClient, entry: Entry) { commissioner.send(Server.diary.add(entry)) }

pub fn entries_of(commissioner: TestClient, shown: YearMonth = february) -> List<DiaryEntry> {
  copy commissioner.send(Server.diary.month(shown)).entries
}

test "a month has just its own entries, by date" with scenarios {
  play(() => {
    (ann, bo) = (joined("ann"), joined("bo"))
    for date in ["2027-02-28", "2027-01-31", "2027-03-01", "2027-02-01", "2026-02-10"] {
      write(ann, entry_on(date))
    }

    write(bo, entry_on("2027-02-15"))
    expect entries_of(ann).map(it => "{it.entry.activity.date}") == ["2027-02-01", "2027-02-28"]
    expect ann.send(Server.diary.month(none)).month == march
  })
}

test "a day can be written about once it has begun in Japan" with scenarios {
  play(() => {
    ann = joined("ann")
    move_clock(5h)
    expect write(ann, entry_on("2027-03-02")) fails e and e.message == "That day hasn't come yet."
    move_clock(1h)
    write(ann, entry_on("2027-03-02"))
  })
}

test "a consultation needs a topic, and nothing else may have one" with scenarios {
  play(() => {
    ann = joined("ann")
    for (activity, status) in [
      (`{"date": "2027-02-01", "kind": "consultation", "topic": "work"}`, 200),
      (`{"date": "2027-02-01", "kind": "consultation"}`, 400),
      (`{"date": "2027-02-01", "kind": "visit", "topic": "work"}`, 400),
      (`{"date": "0027-02-01", "kind": "visit"}`, 400),
    ] {
      body = `{"entry": {"activity": ` + activity + "}}"
      expect ann.post("/_calls/diary/add", body).status() == status
    }

    expect entries_of(ann).size == 1
  })
}

test "neither the ward office nor a visitor has a diary" with scenarios {
  play(() => {
    expect entries_of(signed_in("admin")) fails e and e.kind is :forbidden
    expect write(signed_in("admin"), entry_on("2027-02-01")) fails e and e.kind is :forbidden
    expect entries_of(anonymous()) fails e and e.kind is :signed_out
  })
}

test "an entry is written once, even if it's sent again after the server is killed" with scenarios {
  play(() => {
    ann = joined("ann")
    same_call = ann.with_header("idempotency-key", "k1")
    write(same_call, entry_on("2027-02-01"))
    kill()
    start([])
    write(same_call, entry_on("2027-02-01"))
    expect entries_of(ann).size == 1
  })
}
