// Visits to several households on one date, which are written at once.
import ./activity { Activity, DiaryDate, Topic }
import ./entries { Entry, Note }
import ./households { Name }

pub type Outcome = seen | no_answer | consulted(Topic)

// One ticked household, with the name that the screen showed for it.
pub data Stop { household_id: Text, name: Name, outcome: Outcome = :seen, note: Note = "" }

pub data Round { date: DiaryDate, stops: List<Stop> }

// The code of the refusal for a household that has been removed or renamed.
pub const list_has_changed = "list_has_changed"

pub fn Stop.entry_on(self, date: DiaryDate) -> Entry {
  claim result.activity.date == date and result.who == @name and result.note == @note
  claim result.activity.kind.is_visit and result.no_answer == (@outcome is :no_answer)
  claim every topic: Topic {
    (result.activity.topic == topic) == (@outcome == :consulted(topic))
  }

  activity = match @outcome {
    :seen | :no_answer => Activity { date, kind: :visit }
    :consulted(topic) => Activity { date, kind: :visit_with_consultation, topic }
  }

  Entry { activity, who: @name, note: @note, no_answer: @outcome is :no_answer }
}
