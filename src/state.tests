// These tests break each rule in `State.rules` on purpose. The mutations never do, so nothing else
// would notice if a rule were weakened or removed.
import ../share/activity { Kind }

const now = time.parse("2027-03-01T09:00:00Z") else never

fn entry_of(owner: Str, date: Str, kind: Kind = :visit) -> Private<SavedEntry> {
  entry = Entry { activity: Activity { date: Date.parse(date) else never, kind } }
  Private(owner, SavedEntry { entry, written_at: now })
}

// Ann has made one visit in February.
fn sample_state() -> State {
  var sample = State {}
  sample.entries.insert(("ann", "1"), entry_of("ann", "2027-02-10"))
  sample
}

// Returns the name of the rule that this edit breaks, or "" if it's allowed.
fn broken_by(user_id: Str, role: Role = :commissioner, make_edit: fn(edit State)) -> Text {
  before = sample_state()
  var after = copy before, tx = saved_state.fake_tx(user_id, now, role.rank())
  make_edit(edit after)
  saved_state.run_rules(before, after, edit tx)
  tx.broken_rule.map(error => "{error.text()}") else ""
}

test "only a clerk can set someone else's name" {
  expect broken_by("ann", db => db.names.put("ann", "Ann")) == ""
  expect broken_by("bo", :clerk, db => db.names.put("ann", "Ann")) == ""
  expect broken_by("bo", db => db.names.put("ann", "Ann")).contains("someone else's name")
}

test "only its commissioner can change a diary" {
  rule = "only its commissioner can change a diary"
  anns = entry_of("ann", "2027-02-11")
  expect broken_by("ann", db => db.entries.put(("ann", each("1", "2")), anns)) == ""
  expect broken_by("ann", db => db.entries.remove(("ann", "1"))) == ""
  expect broken_by("bo", each(Role.all), db => db.entries.remove(("ann", "1"))) == rule
  expect broken_by("bo", db => db.entries.put((each("ann", "bo"), "2"), anns)) == rule
  expect broken_by("ann", :clerk, db => db.entries.put(("ann", "2"), anns)) == rule
}

test "nothing is recorded ahead of its day" {
  expect broken_by("ann", db => db.entries.put(("ann", "1"), entry_of("ann", "2027-03-01"))) == ""
  expect broken_by("ann", db => db.entries.put(("ann", "1"), entry_of("ann", "2027-03-02")))
    == "nothing is recorded ahead of its day"
}
