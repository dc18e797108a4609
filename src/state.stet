// What the server saves, and the rules that it follows. Rows are held in memory, and each change is
// synced to a log on disk before the reply is sent.
part diary_rows
part rules
part valid

import time { Date, YearMonth }
import server/members
import server/private_rows { Private, Reader }
import server/saved_state { Tx }
import server/store
import ../share/activity { Activity }
import ../share/calendar
import ../share/entries { DiaryEntry, Entry, FormId, Source }
import ../share/households { Household, ListedHousehold }
import ../share/totals { Totals }
import ../share/versions { Question, ReturnMonth }
import ./roles { Role }

// A form shows the message that follows each `where`.
pub type UserName = Text
  where not it.is_blank() and it.char_count() <= 100, "Enter a name of up to 100 characters."

pub type District = Text where it.char_count() <= 60, "Keep the district to 60 characters."

// Where a commissioner serves. A return is due for each month from `first_month`, through any
// `last_month`. `left_in` is the month in which they last stopped serving, and matters only until
// they serve again. Early releases didn't save it.
pub data Appointment {
  district: District = "",
  first_month: ReturnMonth? = none,
  last_month: ReturnMonth? = none,
  left_in: YearMonth? = none,
}

// Pages from earlier releases give no `source`.
pub data SavedEntry { entry: Entry, written_at: Moment, source: Source? = none }

// The commissioner's id, the month of the entry's date, and the entry's id.
pub type EntryKey = (Text, YearMonth, Text)

// An entry keeps its id when it's moved to another month.
pub data EntryIndexes { id: store.Index<(Text, Text)> }

pub EntryIndexes is store.Indexes<EntryKey, Private<SavedEntry>> {
  fn add_keys(edit self, key: EntryKey, _stored: Private<SavedEntry>) {
    @id.add_unique((key.0, key.2))
  }
}

pub data SavedHousehold { household: Household }

// The commissioner's id, and the household's.
pub type HouseholdKey = (Text, Text)

pub type Verdict = accepted | questioned(Question)
pub data Decision { verdict: Verdict, clerk_id: Text, at: Moment }

// A version is replaced if its commissioner hands in another before a clerk has decided.
pub type Outcome = waiting | replaced | decided(Decision)

// One version of a return. If it's accepted after all, its question becomes `earlier_question`.
pub data Submission {
  totals: Totals,
  handed_in_at: Moment,
  outcome: Outcome = :waiting,
  earlier_question: Decision? = none,
} where @earlier_question is none or (@outcome is :decided(last) and last.verdict is :accepted)

// The commissioner's id, the month, and the version's number, which starts at 1.
pub type SubmissionKey = (Text, YearMonth, Int)

pub data SubmissionIndexes { waiting: store.Index<YearMonth> }

pub SubmissionIndexes is store.Indexes<SubmissionKey, Submission> {
  fn add_keys(edit self, key: SubmissionKey, submission: Submission) {
    if submission.outcome is :waiting { @waiting.add(key.1) }
  }
}

// The entries that a return's latest version counted, as they were then. Their names and notes
// aren't copied, so that deleting an entry deletes those.
pub data Counted { number: Int, entries: List<CountedEntry> }
pub data CountedEntry { id: Text, activity: Activity }

pub fn counted_totals(entries: [CountedEntry]) -> Totals {
  claim totals.is_made_of(result, entries.map(it => it.activity))

  totals.tally(entries.map(it => it.activity))
}

// The last time that someone was chased about a month. The date is Japan's.
pub data Chase { date: Date }

pub type State {
  pub names: store.Table<Text, UserName> = store.Table(),            // by account id
  pub appointments: store.Table<Text, Appointment> = store.Table(),  // by account id
  pub submissions: store.Table<SubmissionKey, Submission, store.InMemory, SubmissionIndexes> =
    store.Table(),
  pub chases: store.Table<(Text, YearMonth), Chase> = store.Table(),  // by account id and month

  // The diaries and their watch lists. Other modules reach these only through diary_rows.stet.
  entries: store.Table<EntryKey, Private<SavedEntry>, store.InMemory, EntryIndexes> = store.Table(),
  counted: store.Table<(Text, YearMonth), Private<Counted>> = store.Table(),
  households: store.Table<HouseholdKey, Private<SavedHousehold>> = store.Table(),
}

pub State is store.Tables

pub const database = saved_state.Database<State>.new()

// Users sign in with an email address that they've shown is theirs. Their session is in a cookie.
pub const store_options: saved_state.Options = saved_state.Options {
  members: members.Options {
    token_transport: :cookie,
    names: :confirmed_emails,
    // So that an admin who leaves can be removed by another. Any admin can then demote or disable
    // the rest.
    top_role: Role.admin.rank(),
  },
}

pub State is saved_state.Stored {
  keeps_members = true
  keeps_jobs = true
  staff_role = Role.clerk.rank()  // The lowest rank for an export that takes `Staff`.

  // This runs after every change, whichever mutation or job made it. If a rule is broken, nothing
  // is saved. Each `proved require` has the prover show that no change can break the rule above it.
  // The groups follow those in rules.stet, and state.tests breaks each rule on purpose.
  fn rules(before: State, after: State, edit tx: Tx) {
    // A new table won't compile until it's listed here. Decide then who may change it, and how.
    State {
      names: _,
      appointments: _,
      entries: _,
      submissions: _,
      chases: _,
      counted: _,
      households: _,
    } = after

    reader = private_rows.read_as(tx.user_id)

    // ## People

    named = tx.keeps_rule(
      "only a clerk can change a name, or set someone else's name",
      leaves_names_to_clerks(before, after, tx),
    )
    proved require named

    appointed = tx.keeps_rule(
      "only a clerk can set an appointment",
      leaves_appointments_to_clerks(before, after, tx),
    )
    proved require appointed

    // ## The diary

    own_diary = tx.keeps_rule(
      "only its commissioner can change a diary",
      changes_only_own_diary(before, after, tx),
    )
    proved require own_diary

    dated = tx.keeps_rule(
      "an entry is filed under its own month, and is never ahead of its day",
      dates_entries_truly(before, after, tx, reader),
    )
    proved require dated

    unseen = tx.keeps_rule(
      "a change to a diary changes nothing else",
      changes_a_diary_alone(before, after),
    )
    proved require unseen

    // ## The watch list

    own_list = tx.keeps_rule(
      "only its commissioner can change a watch list",
      changes_only_own_watch_list(before, after, tx),
    )
    proved require own_list

    list_alone = tx.keeps_rule(
      "a change to a watch list changes nothing else",
      changes_a_watch_list_alone(before, after),
    )
    proved require list_alone

    // ## Handing in

    unchanged =
      tx.keeps_rule("what was handed in never changes", keeps_what_was_handed_in(before, after))
    proved require unchanged

    own_return = tx.keeps_rule(
      "only its commissioner hands in a month, once it's over",
      hands_in_own_finished_month(before, after, tx),
    )
    proved require own_return

    from_diary = tx.keeps_rule(
      "a return has the diary's totals and entries",
      hands_in_the_diary(before, after, reader),
    )
    proved require from_diary

    same_entries = tx.keeps_rule(
      "only handing in changes what was counted",
      recounts_only_at_hand_in(before, after, reader),
    )
    proved require same_entries

    in_order = tx.keeps_rule(
      "a new version waits, in place of the last",
      follows_the_last_version(before, after),
    )
    proved require in_order

    // ## Deciding, and a return's history

    in_turn = tx.keeps_rule(
      "another clerk questions a version at most once, and accepting it is final",
      decides_in_turn(before, after, tx),
    )
    proved require in_turn

    remembered =
      tx.keeps_rule("no question or acceptance is ever lost", keeps_every_decision(before, after))
    proved require remembered

    timed = tx.keeps_rule(
      "a version and its decision have the time when they were made",
      times_versions_truly(before, after, tx),
    )
    proved require timed

    // ## Chasing

    by_clerk = tx.keeps_rule(
      "only a clerk chases a month, once it's over",
      chases_finished_month(before, after, tx),
    )
    proved require by_clerk

    once_a_day = tx.keeps_rule(
      "nobody is chased twice about one month on one day",
      chases_once_a_day(before, after, tx),
    )
    proved require once_a_day

    chase_alone = tx.keeps_rule("chasing changes nothing else", changes_chases_alone(before, after))
    proved require chase_alone

    // ## All the rows together (valid.stet)

    // The tests that break a rule on purpose skip this.
    if not tx.skips_proof {
      proved require if before.is_valid() { after.is_valid() }
    }
  }

  // The rules never see what an upgrade makes of old rows. A release runs this on all of them, and
  // doesn't start if it's broken.
  fn invariants(before: State, after: State, edit checks: saved_state.Checks) {
    checks.guard_rule(
      "a latest version's totals are made of the entries listed for them",
      lists_the_latest_entries(before, after),
    )
  }
}
