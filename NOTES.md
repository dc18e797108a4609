# Notes

## Rules that must always hold
Who may do what:
- A **commissioner** keeps their own diary and watch list, and sees and hands in their own returns.
  They see nothing of anyone else's.
- A **clerk** sees the totals that were handed in, decides on returns, chases, and invites and
  disables commissioners. A clerk has no diary.
- An **admin** is a clerk who also gives out roles.
- A **visitor** can only sign in or ask for a new password. Nobody joins without an invitation.

Privacy:
- Nobody but its commissioner can read or change a diary or a watch list, not even an admin. Nobody
  else can tell that there's a watch list or a "No answer" mark at all.
- The ward office learns of a diary only from the totals that are handed in, and can't tell that it
  has changed until they're handed in again. So nothing about a chase depends on a diary.
- The ward office runs neither the server nor the mail, since whoever does can read any diary.
- Nothing that's typed or opened in a diary or a watch list is left on the device after a sign-out,
  within the limits that README.md gives.

Writing:
- Nothing is recorded for a day that hasn't come yet.
- A change from elsewhere never silently loses what has been put in a form.
- Saving again never writes the same visit twice.
- A round writes exactly one entry for each household that was ticked, or nothing at all.
- Only a plain Visit can be marked "No answer", and the mark changes no total.

The watch list:
- A household's last-seen date is that of its latest answered visit in the diary as it now stands.
- No name or spelling matches another household's on the same list.
- Adding, editing or removing a household changes no entry.

The totals:
- The seven kinds of activity, what each counts as, and the fourteen topics are final.
- Several activities on one date make one active day.
- Each consultation counts under exactly one topic, so the topics add up to the consultations.
- The totals that are handed in are worked out from that month's entries. Nobody types them.
- For any total of a return's latest version, its commissioner can see exactly the entries that made
  it up. A release doesn't start on data where the totals aren't made of those entries.

The return:
- Editing a diary never changes a return. Only handing in again does, and the earlier versions are
  kept as they were.
- Only its commissioner can hand in a return, and only once its month is over.
- Only a clerk can accept or question a return, and never their own.
- A clerk decides on the version that they saw, and a commissioner hands in the totals that they saw.
- A version is questioned at most once, and about one total. Accepting it is final.
- No question or acceptance is ever lost from a return's history. Each keeps its clerk and time.
- The ward's figures count each commissioner's month once, and only totals that a clerk accepted.
- Disabling someone, or making them a clerk, never changes who is listed or what is counted for a
  month that has ended.

Chasing:
- Only a clerk can chase, and only a missing or questioned return for a month that has ended.
- Nobody is chased twice about one month on one day, however many clerks press the button.
- Chasing changes no diary, return or figure.

## Other rules that a user would notice
Everywhere:
- The screens are in English. A diary can be written and searched in any language.
- Days and months are Japan's, wherever the device is. A year runs from April to March.
- From a phone to a desktop, the top bar, a return, the watch list, a round and a clerk's month need
  no sideways scrolling. To fit, the top bar drops its icons and drops or shortens the person's
  name. On a phone, a household's row says "Due" once, and its count is no larger than its date.

Forms:
- A dialog asks before Escape, Back or a reload loses what was typed in it. Cancel doesn't ask.
- A dialog stays open with all that's in it, whatever changes behind it, unless an ended session or
  a changed role hides the diary. Another device's change to its record shows in the form, and stops
  the next Save once. A topic or a mark that no longer suits the kind stays in sight, with a warning.
  If the record has been removed, the dialog says so, and Save is refused.
- A clerk's question isn't in a dialog. If another clerk decides first, its form goes, and its text
  is quoted.
- A reload loses what's typed in an entry, a household, a round, a search or a question. An unsent
  invitation or edit of someone's details is kept on the device until the session is over.
- If a save's reply was lost, the form says what was written as soon as it knows, and Save writes
  only the rest. A round marks those households "Written". A visit stays written even if it's then
  deleted, unless that was before the form had heard of it.
- A later change to such a visit isn't saved. "New entry" refuses it and keeps the text. A round says
  so in that row, and in a message that stays after the dialog has closed.

The diary:
- One entry is one activity, and a blank form is a nameless Visit. Meetings, training, community work
  and contact with a service count only towards active days.
- A diary takes up to 1,000 new entries in a day, whatever dates they're about. A date before the
  year 2000 is taken for a slip, and refused.
- While "Save and add another" waits, the form is dimmed, says so and takes no typing. The next entry
  has the same date and begins at "Who or where", though no field gets the focus if something was
  pressed meanwhile. Save on that form, unchanged or changed back, writes nothing and says so.
- Choosing another kind drops a "No answer" mark. The mark shows wherever the entry does, as it is
  now, even in a return's list of what was counted. A search doesn't look at it.
- The entry form suggests up to six names: households' first, without their other spellings, and then
  the diary's latest.
- A search and those suggestions ignore case, accents, wide and narrow letters, and the spaces in a
  name. Hiragana and katakana don't find each other.

The watch list:
- It has up to 200 households. Each has a name and up to five other spellings, of up to 100
  characters and not blank, an interval of 1 to 365 days (30 by default), and a note of up to 2,000.
- Two names match if they're wholly the same but for case, spaces, and wide and narrow letters.
  Accents and voicing marks count, and ② isn't 2, nor ß ss. A household's own spellings may match.
- A household's entries are those whose "Who or where" matches its present name or a spelling,
  whenever they were written. Opening it shows them all, newest first. Its name and id stay out of
  the address and the title.
- An answered visit is an unmarked Visit or a Visit with consultation. A household with none is due
  now. Its unanswered visits are the marked ones with a later date than any answered one.
- The list has those never seen first, then the earliest due, and ties in the order that they were
  added. The diary says how many are due, if any.
- A round has one date, and writes ordinary entries. A second round may visit a household again on
  the same date.
- A round is refused if any of its entries would be, if nothing is ticked, or if a ticked household
  has been removed or renamed. What was ticked and typed stays. The form lists the households as they
  were when it opened, and shows the new names and the removals once it has been refused.

Returns:
- A month with no entries can be handed in, as a return of zeros.
- Handing in again replaces a version that's waiting. With the same totals it's refused, unless it
  answers a question. That's how a commissioner says that a total is right, and the clerk is told so.
- A correction may follow acceptance. The accepted totals go on counting until it's accepted too.
- Any clerk can accept a questioned version after all, whether or not its commissioner still serves.
- An earlier version keeps only its totals. The latest keeps no names or notes, so once an entry is
  deleted, no screen can show those.
- A commissioner's screens remind them of questions, then of months whose diary totals differ from
  the latest version's, and then of missing returns, each oldest first. They name the first two, and
  link to them. A questioned month has just its question's reminder.
- A printed return has its totals and history, even if a dialog is open.

People:
- A return is due for each month from a commissioner's first month through any last month. Other
  months can still be handed in, and their own year lists the later ones.
- Whoever may edit someone's details can set or clear those months, even after they've left. The form
  offers two years ago to six months ahead, and for a last month, any since the first.
- Someone who stops serving, by being disabled or made a clerk, is excused only the months that
  hadn't yet ended. If they serve again, those are due again. Their returns stay with the ward, and
  their diary and watch list open again if they come back.
- Someone who hasn't accepted their invitation owes no month. Nor does someone who left under a
  release that didn't save when, until they serve again.
- Any admin can demote or disable another.

Mail about a return:
- Each mail names only the month, and links to the return. Only serving commissioners get one.
- A question is mailed, and isn't a chase. Before questioning someone who no longer serves, a clerk
  is warned that no answer can come, and may still send it.
- "Send reminders" asks first, and then mails each commissioner whose return for that month is
  questioned, or due and missing. It skips anyone who has been chased about it today, or on a later
  date if the clock has been set back. The clerk is told how many were chased.
- A chase is dated by the press. The month's list shows each person's last date, which stays once
  they've handed in.
- A mail that's held up outlasts a restart, and is dropped if by then it's no longer wanted. After a
  long outage, reminders from different days can arrive together.
