// Reads what has been handed in. Nothing here comes from a diary, so the ward office's exports can
// use all of it.
import time { YearMonth }
import ../share/versions { Version }
import ./state { State, Submission }

// The oldest is first.
pub fn versions_of(db: State, commissioner_id: Str, month: YearMonth) -> List<Version> {
  db.submissions.all().under((commissioner_id, month)).map(row => shown(row.key().2, row.value()))
}

fn shown(number: Int, saved: Submission) -> Version {
  Version {
    number,
    totals: saved.totals,
    handed_in_at: saved.handed_in_at,
    status: match saved.outcome {
      :waiting => :waiting
      :replaced => :replaced
    },
  }
}
