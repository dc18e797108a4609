// What's written in a diary.
import ./activity { Activity }

pub type Who = Text where it.char_count() <= 100, "Keep this to 100 characters."
pub type Note = Text where it.char_count() <= 2_000, "Keep the note to 2,000 characters."

// One activity in a diary. It has no owner or id, so the page can edit all of it.
// `no_answer` isn't in the Activity, since no total depends on it.
pub data Entry { activity: Activity, who: Who = "", note: Note = "", no_answer: Bool = false }
  where not @no_answer or @activity.kind is :visit, "Only a plain visit can have no answer."

pub data DiaryEntry { key id: Text, entry: Entry }

// The page makes one up for each round that's opened, and for each blank entry form.
pub type FormId = Text where it.size <= 64

// The form that wrote an entry, and in a round, the household that it was for. Each writes only
// once, so a save whose reply was lost can be changed and sent again.
pub data Source { form_id: FormId, household_id: Text? = none }

// Ids are in the order that the entries were written.
pub fn newest_first(entries: [DiaryEntry]) -> List<DiaryEntry> {
  entries.sorted_by(row => (row.entry.activity.date, row.id[..])).reversed()
}
