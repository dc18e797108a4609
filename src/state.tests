// These tests break each rule in `State.rules` on purpose. The mutations never do, so nothing else
// would notice if a rule were weakened or removed.
import time { Date }
import ../share/activity { Kind }
import ../share/totals
import ./diary { february, january, march }

const now = time.parse("2027-03-01T09:00:00Z") else never

fn entry_of(owner: Str, date: Str, kind: Kind = :visit) -> Private<SavedEntry> {
  entry = Entry { activity: Activity { date: Date.parse(date) else never, kind } }
  Private(owner, SavedEntry { entry, written_at: now })
}

// Ann has made one visit in February, and her return for January is waiting.
fn sample_state() -> State {
  var sample = State {}
  sample.entries.insert(("ann", february, "1"), entry_of("ann", "2027-02-10"))
  force_hand_in(edit sample, january)
  sample
}

// Saves a version of Ann's return, with none of the mutation's checks.
fn force_hand_in(edit db: State, month: YearMonth, number: Int = 1) {
  entries = db.countable(private_rows.read_as("ann"), month)
  figures = totals.tally(entries.map(it => it.activity))
  db.submissions.put(("ann", month, number), Submission { totals: figures, handed_in_at: now })
  db.counted.put(("ann", month), Private("ann", Counted { number, entries }))
}

fn edit_version(edit db: State, month: YearMonth, change: fn(edit Submission)) {
  expect db.submissions.update(("ann", month, 1), change)
}

// Returns the name of the rule that this edit breaks, or "" if it's allowed.
fn broken_by(
  user_id: Str,
  role: Role = :commissioner,
  before: State = sample_state(),
  make_edit: fn(edit State),
) -> Text {
  var after = copy before, tx = saved_state.fake_tx(user_id, now, role.rank())
  make_edit(edit after)
  saved_state.run_rules(before, after, edit tx)
  tx.broken_rule.map(error => "{error.text()}") else ""
}

test "only a clerk can set someone else's name" {
  expect broken_by("ann", db => db.names.put("ann", "Ann")) == ""
  expect broken_by("bo", :clerk, db => db.names.put("ann", "Ann")) == ""
  expect broken_by("bo", db => db.names.put("ann", "Ann")).contains("someone else's name")
}

test "a commissioner's change can't rewrite their own name" {
  var named = sample_state()
  named.names.put("ann", "Ann")
  expect broken_by("ann", before: named, db => db.names.put("ann", "Ann saw Mr Ito"))
    .contains("only a clerk can change a name")
}

test "only a clerk can set an appointment" {
  expect broken_by("cy", :clerk, db => db.appointments.put("ann", Appointment {})) == ""
  expect broken_by("ann", db => db.appointments.put("ann", Appointment {}))
    == "only a clerk can set an appointment"
}

test "only its commissioner can change a diary" {
  rule = "only its commissioner can change a diary"
  anns = entry_of("ann", "2027-02-11")
  expect broken_by("ann", db => db.entries.put(("ann", february, each("1", "2")), anns)) == ""
  expect broken_by("ann", db => db.entries.remove(("ann", february, "1"))) == ""
  expect broken_by("bo", each(Role.all), db => db.entries.remove(("ann", february, "1"))) == rule
  expect broken_by("bo", db => db.entries.put((each("ann", "bo"), february, "2"), anns)) == rule
  expect broken_by("ann", :clerk, db => db.entries.put(("ann", february, "2"), anns)) == rule
}

test "an entry is filed under its own month, and is never ahead of its day" {
  key = ("ann", march, "2")
  expect broken_by("ann", db => db.entries.put(key, entry_of("ann", "2027-03-01"))) == ""
  expect broken_by(
    "ann",
    db => db.entries.put(key, entry_of("ann", each("2027-03-02", "2027-02-28"))),
  ) == "an entry is filed under its own month, and is never ahead of its day"
}

test "a change to a diary changes nothing else" {
  rule = "a change to a diary changes nothing else"
  is_handed_in = each(true, false)
  expect broken_by("ann", db => {
    if is_handed_in { force_hand_in(edit db, february) } else { db.names.put("ann", "Ann (1)") }
    db.entries.remove(("ann", february, "1"))
  }) == rule
}

fn list_abe(edit db: State, under: Str = "ann", owner: Str = "ann") {
  db.households.put((under, "1"), Private(owner, SavedHousehold {
    household: Household { name: "Abe" },
  }))
}

test "only its commissioner can change a watch list" {
  rule = "only its commissioner can change a watch list"
  expect broken_by("ann", db => list_abe(edit db)) == ""
  expect broken_by("ann", :clerk, db => list_abe(edit db)) == rule
  expect broken_by("bo", db => list_abe(edit db, under: each("ann", "bo"))) == rule

  var listed = sample_state()
  list_abe(edit listed)
  expect broken_by("ann", before: listed, db => db.households.remove(("ann", "1"))) == ""
  expect broken_by("bo", each(Role.all), listed, db => db.households.remove(("ann", "1"))) == rule
}

test "a change to a watch list changes nothing else" {
  other_change = each("entry", "return", "name")
  expect broken_by("ann", db => {
    list_abe(edit db)
    match other_change {
      "entry" => db.entries.remove(("ann", february, "1"))
      "return" => force_hand_in(edit db, february)
      else => db.names.put("ann", "Ann (1)")
    }
  }).contains("changes nothing else")
}

test "what was handed in never changes" {
  rule = "what was handed in never changes"
  role = each(Role.all)
  expect broken_by("ann", role, db => edit_version(edit db, january, it => {
    it.totals.visits = 9
  })) == rule

  expect broken_by("ann", role, db => edit_version(edit db, january, it => {
    it.handed_in_at += 1s
  })) == rule

  expect broken_by("ann", role, db => db.submissions.remove(("ann", january, 1))) == rule
}

test "only its commissioner hands in a month, once it's over" {
  rule = "only its commissioner hands in a month, once it's over"
  expect broken_by("ann", db => force_hand_in(edit db, february)) == ""
  expect broken_by("ann", db => force_hand_in(edit db, march)) == rule
  expect broken_by("ann", :clerk, db => force_hand_in(edit db, february)) == rule
  expect broken_by("bo", each(Role.all), db => force_hand_in(edit db, february)) == rule
}

test "a return has the diary's totals and entries" {
  is_total_wrong = each(true, false)
  broken = broken_by("ann", db => {
    force_hand_in(edit db, february)
    if is_total_wrong {
      edit_version(edit db, february, it => { it.totals.active_days = 2 })
    } else {
      db.counted.put(("ann", february), Private("ann", Counted { number: 1, entries: [] }))
    }
  })

  expect broken == "a return has the diary's totals and entries"
}

test "only handing in changes what was counted" {
  rule = "only handing in changes what was counted"
  invented = Counted {
    number: each(1, 2),
    entries: sample_state().countable(private_rows.read_as("ann"), february),
  }

  expect broken_by("ann", db => db.counted.put(("ann", january), Private("ann", invented))) == rule
  expect broken_by("ann", db => db.counted.remove(("ann", january))) == rule
}

test "a new version waits, in place of the last" {
  rule = "a new version waits, in place of the last"
  expect broken_by("ann", db => force_hand_in(edit db, january, each(2, 3))) == rule
  expect broken_by("ann", db => {
    force_hand_in(edit db, february)
    edit_version(edit db, february, it => { it.outcome = :replaced })
  }) == rule
}

fn accept_as(edit db: State, clerk_id: Str, at: Moment = now) {
  decision = Decision { verdict: :accepted, clerk_id, at }
  edit_version(edit db, january, it => { it.outcome = :decided(decision) })
}

const in_turn = "another clerk questions a version at most once, and accepting it is final"

test "a version is decided by a clerk who didn't hand it in, and accepting it is final" {
  rule = in_turn
  expect broken_by("cy", :clerk, db => accept_as(edit db, "cy")) == ""
  expect broken_by("bo", db => accept_as(edit db, "bo")) == rule
  expect broken_by("ann", :clerk, db => accept_as(edit db, "ann")) == rule
  expect broken_by("cy", :clerk, db => accept_as(edit db, "di")) == rule
  expect broken_by(each("ann", "cy"), each(Role.all), db => edit_version(edit db, january, it => {
    it.outcome = :replaced
  })) == rule

  var accepted = sample_state()
  accept_as(edit accepted, "cy")
  expect broken_by("di", :clerk, before: accepted, db => accept_as(edit db, "di")) == rule
}

fn question_by(clerk_id: Str) -> Decision {
  Decision { verdict: :questioned(Question { line: :visits, message: "None?" }), clerk_id, at: now }
}

fn question_as(edit db: State, clerk_id: Str) {
  edit_version(edit db, january, it => { it.outcome = :decided(question_by(clerk_id)) })
}

fn accept_after_all(edit db: State, clerk_id: Str, kept: Decision? = question_by("cy")) {
  accept_as(edit db, clerk_id)
  edit_version(edit db, january, it => { it.earlier_question = kept })
}

test "a questioned version can only be accepted, while it's the latest" {
  var asked = sample_state()
  question_as(edit asked, "cy")
  expect broken_by("di", :clerk, before: asked, db => accept_after_all(edit db, "di")) == ""
  expect broken_by("di", :clerk, before: asked, db => question_as(edit db, "di")) == in_turn
  expect broken_by("bo", before: asked, db => accept_after_all(edit db, "bo")) == in_turn
  expect broken_by("ann", :clerk, before: asked, db => accept_after_all(edit db, "ann")) == in_turn
  expect broken_by("di", :clerk, before: asked, db => accept_after_all(edit db, "cy")) == in_turn

  force_hand_in(edit asked, january, 2)
  expect broken_by("di", :clerk, before: asked, db => accept_after_all(edit db, "di")) == in_turn
}

test "no question is lost, changed or made up" {
  expect broken_by("di", :clerk, db => accept_after_all(edit db, "di")) == in_turn

  var saved = sample_state()
  question_as(edit saved, "cy")
  kept = each(none, some(question_by("di")))
  expect broken_by("di", :clerk, before: saved, db => accept_after_all(edit db, "di", kept))
    == "no question or acceptance is ever lost"

  accept_after_all(edit saved, "di")
  expect broken_by("di", :clerk, before: saved, db => accept_after_all(edit db, "di", kept))
    == in_turn
}

test "a version and its decision have the time when they were made" {
  rule = "a version and its decision have the time when they were made"
  expect broken_by("cy", :clerk, db => accept_as(edit db, "cy", now - 24h)) == rule
  expect broken_by("ann", db => {
    force_hand_in(edit db, february)
    edit_version(edit db, february, it => { it.handed_in_at -= 24h })
  }) == rule
}

fn chase_ann(edit db: State, date: Str, month: YearMonth = january) {
  db.chases.put(("ann", month), Chase { date: Date.parse(date) else never })
}

test "only a clerk chases a month, once it's over" {
  rule = "only a clerk chases a month, once it's over"
  expect broken_by("cy", :clerk, db => chase_ann(edit db, "2027-03-01", february)) == ""
  expect broken_by("cy", :clerk, db => chase_ann(edit db, "2027-03-01", march)) == rule
  expect broken_by(each("ann", "bo"), db => chase_ann(edit db, "2027-03-01")) == rule
}

test "a chase's date only moves on to today" {
  rule = "nobody is chased twice about one month on one day"
  var chased = sample_state()
  chase_ann(edit chased, "2027-02-27")
  expect broken_by("cy", :clerk, chased, db => chase_ann(edit db, "2027-03-01")) == ""
  expect broken_by("cy", :clerk, chased, db => chase_ann(edit db, each("2027-02-28", "2027-03-02")))
    == rule
  expect broken_by("cy", :clerk, chased, db => db.chases.remove(("ann", january))) == rule

  chase_ann(edit chased, "2027-03-02")
  expect broken_by("cy", :clerk, chased, db => chase_ann(edit db, "2027-03-01")) == rule
}

test "chasing changes nothing else" {
  other_change = each("return", "name", "appointment")
  expect broken_by("cy", :clerk, db => {
    chase_ann(edit db, "2027-03-01")
    match other_change {
      "return" => accept_as(edit db, "cy")
      "name" => db.names.put("ann", "Ann (late)")
      else => db.appointments.put("ann", Appointment {})
    }
  }) == "chasing changes nothing else"
}

// As a start does, this compares the rows with an empty State.
fn would_start_on(rows: State) -> Bool { lists_the_latest_entries(State {}, rows) }

test "a release doesn't start on a latest version that isn't made of its entries" {
  var rows = State {}
  for number in 1..=2 {
    rows.entries.insert(("ann", february, "{number}"), entry_of("ann", "2027-02-10"))
    force_hand_in(edit rows, february, number)
  }

  expect would_start_on(rows)
  entries = rows.countable(private_rows.read_as("ann"), february)
  (number, kept) = each((2, 1), (1, 2), (1, 1))
  rows.counted.put(("ann", february), Private("ann", Counted { number, entries: entries[..kept] }))
  expect not would_start_on(rows)
  rows.counted.remove(("ann", february))
  expect not would_start_on(rows)
}
