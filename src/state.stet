// What the server saves, and the rules that it follows. Rows are held in memory, and each change is
// synced to a log on disk before the reply is sent.
import time { Date }
import server/members
import server/private_rows { Private }
import server/saved_state
import server/store
import ../share/activity { Activity }
import ../share/calendar
import ./roles { Role }

// A form shows the message that follows each `where`.
pub type UserName = Text
  where not it.is_blank() and it.char_count() <= 100, "Enter a name of up to 100 characters."

pub type Who = Text where it.char_count() <= 100, "Keep this to 100 characters."
pub type Note = Text where it.char_count() <= 2_000, "Keep the note to 2,000 characters."

// One activity in a diary. It has no owner or id, so the page can edit all of it.
pub data Entry { activity: Activity, who: Who = "", note: Note = "" }

pub data SavedEntry { entry: Entry, written_at: Moment }
pub data DiaryEntry { key id: Text, entry: Entry }

// The commissioner's id, and then the entry's.
pub type EntryKey = (Text, Text)

pub data EntryIndexes { date: store.Index<(Text, Date)> }

pub EntryIndexes is store.Indexes<EntryKey, Private<SavedEntry>> {
  fn add_keys(edit self, _key: EntryKey, stored: Private<SavedEntry>) {
    date = stored.read_for_index(@date).entry.activity.date
    @date.add((stored.owner, date))
  }
}

pub type State {
  pub names: store.Table<Text, UserName> = store.Table(),  // by account id
  pub entries: store.Table<EntryKey, Private<SavedEntry>, store.InMemory, EntryIndexes> =
    store.Table(),
}

pub State is store.Tables

pub const database = saved_state.Database<State>.new()

// Users sign in with an email address that they've shown is theirs. Their session is in a cookie.
pub const store_options: saved_state.Options = saved_state.Options {
  members: members.Options {
    token_transport: :cookie,
    names: :confirmed_emails,
    // So that an admin who leaves can be removed by another. Any admin can then demote or disable
    // the rest.
    top_role: Role.admin.rank(),
  },
}

pub State is saved_state.Stored {
  keeps_members = true
  keeps_jobs = true
  staff_role = Role.clerk.rank()  // The lowest rank for an export that takes `Staff`.

  // This runs after every change, whichever mutation or job made it. If a rule is broken, nothing
  // is saved. state.tests breaks each one on purpose.
  fn rules(before: State, after: State, edit tx: saved_state.Tx) {
    State { names, entries } = after
    is_clerk = tx.role >= Role.clerk.rank()

    only_own_name = names.all_changes(before.names, (id, _, _) => id == tx.user_id)
    tx.guard_rule("only a clerk can set someone else's name", only_own_name or is_clerk)

    is_own_diary = entries.all_changes(before.entries, ((owner, _), _, entry) => {
      owner == tx.user_id and not is_clerk and (entry?.owner else owner) == owner
    })

    kept_own_diary = tx.keeps_rule("only its commissioner can change a diary", is_own_diary)
    proved require kept_own_diary

    reader = private_rows.read_as(tx.user_id)
    has_happened = entries.all_changes(before.entries, (_, _, stored) => {
      saved = stored?.read(reader) else return true
      saved.entry.activity.date <= calendar.today(tx.now)
    })

    kept_has_happened = tx.keeps_rule("nothing is recorded ahead of its day", has_happened)
    proved require kept_has_happened
  }
}
