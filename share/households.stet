// The households that a commissioner keeps watch over.
import time { Date }
import ./entries { Note }
import ./spelling { match_key }

pub const max_spellings = 5

pub type Name = Text
  where not it.is_blank() and it.char_count() <= 100, "Enter a name of up to 100 characters."

pub type Spellings = List<Name> where it.size <= max_spellings, "Keep to five other spellings."
pub type Interval = Int where 1 <= it <= 365, "Enter from 1 to 365 days."

// It has no owner or id, so the page can edit all of it.
pub data Household {
  name: Name,
  spellings: Spellings = [],
  interval: Interval = 30,  // in days
  note: Note = "",
}

pub data ListedHousehold { key id: Text, household: Household }

// The keys of its name and then of its other spellings. Some may be the same.
pub fn Household.keys(self) -> List<Text> {
  claim every key: Text {
    result.has(key) == (key == match_key(@name) or @spellings.any(it => match_key(it) == key))
  }

  [match_key(@name)] + @spellings.map(it => match_key(it))
}

// One row of the list. It has no `due` date if it has never been seen. `unanswered` counts the
// marked visits since it was.
pub data Watched {
  key id: Text,
  household: Household,
  last_seen: Date?,
  due: Date?,
  unanswered: Size,
}

pub fn Watched.is_due(self, today: Date) -> Bool { (@due else today) <= today }

pub fn Watched.listed(self) -> ListedHousehold {
  ListedHousehold { id: @id, household: @household }
}
