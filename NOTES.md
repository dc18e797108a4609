# Notes

## Open questions
None.

## Rules that must always hold
Who may see and do what:
- A **commissioner** keeps their own diary, and sees and hands in their own returns. They see
  nothing of anyone else's.
- A **clerk** sees the totals that were handed in, accepts a return or questions one total, and
  invites and disables commissioners. A clerk has no diary.
- An **admin** is a clerk who also gives out roles.
- A **visitor** can only sign in or ask for a new password. Nobody joins without an invitation.

The diary:
- Nobody but me can read or change my diary. That includes clerks and admins.
- The ward office can't tell what's in my diary, except from the totals that I hand in. It can't
  tell that I've changed my diary until I hand in again.
- The ward office runs neither the server nor the mail, since whoever does can read any diary.
- The compiler keeps inviting from reaching a diary. While it does, inviting needs no privacy proof.
- Nothing is recorded for a day that hasn't come yet.
- Nothing that I type or open in my diary or watch list is left on the device after I sign out.
  README.md gives what a page can't prevent.

The forms:
- A change from elsewhere never silently loses what I've put in a form.
- Saving again never writes the same visit twice.

The watch list:
- My watch list and my "No answer" marks are as private as my diary, on my device too. Nobody else
  can even tell that I have any.
- A household's last-seen date is always that of its latest answered visit in my diary as it now
  stands.
- No name or spelling matches another household's on the same list.
- Adding, editing or removing a household changes no entry.
- Only a plain Visit can be marked "No answer", and the mark changes no total.
- A round writes exactly one entry for each household that I ticked, or nothing at all.

The totals:
- The seven kinds of activity, what each counts as, and the fourteen topics are final.
- Several activities on one date make one active day.
- Each consultation counts under exactly one topic, so the topics add up to the consultations.
- The totals that I hand in are worked out from my diary for that month. Nobody types them.
- For any total of a return's latest version, I can see exactly the entries that made it up when I
  handed it in. An earlier version keeps only its totals. A release doesn't start on data where a
  latest version's totals aren't made of those entries.

The return:
- Editing my diary never changes a return that I've handed in. Only handing in again does, and the
  earlier versions are kept as they were.
- Only I can hand in my return, and only once its month is over.
- Only a clerk can accept or question a return, and never their own.
- A clerk decides on the version that they saw, and I hand in the totals that I saw.
- A version is questioned at most once, and about one total. Accepting it is final.
- No question or acceptance is ever lost from a return's history. Each keeps its clerk and time.
- The ward's figures count each commissioner's month once, and only totals that a clerk saw and
  accepted.
- Disabling someone, or making them a clerk, never changes who is listed or what is counted for a
  month that has ended.

Chasing:
- Only a clerk or an admin can chase, and only about a month that has ended.
- Nobody is chased twice about one month on one day, however many clerks press the button.
- Chasing changes no diary, return or figure.
- Who is chased, the count, the dates and the mail never depend on a diary. So a changed diary is
  never chased, and only a missing or questioned return is.

## Other rules that a user would notice
- The screens are in English. A diary can be written and searched in any language.
- Days and months are Japan's, wherever the device is. A year runs from April to March.
- One entry is one activity. A visit with a consultation counts as one of each. Meetings, training,
  community work and contact with a service count only towards active days.
- After "Save and add another", Save writes nothing while the form is as that left it, even if it was
  changed and changed back. It closes the dialog and says so. Otherwise a blank form is a nameless
  Visit.
- While "Save and add another" waits, the form is dimmed, says so and takes no typing. The next entry
  begins at "Who or where", unless something was pressed meanwhile, when no field has the focus.
- A month with no entries can be handed in, as a return of zeros.
- Handing in again with the same totals is refused, unless it answers a question.
- There's no reply in words. To say that a questioned total is right, a commissioner hands it in
  again unchanged, and the clerk is told so.
- Handing in again while a version is waiting replaces that version.
- Any clerk can accept a questioned version after all, while it's the latest and isn't their own,
  whether or not its commissioner still serves. It's then like any accepted version. A clerk whose
  screen didn't yet show the question is refused.
- A correction may follow acceptance. The accepted totals go on counting until it's accepted too.
- A return's latest version keeps the date, kind and topic of each entry that it counted, for its
  commissioner alone. It keeps no names or notes, so once an entry is deleted, no screen can show
  those.
- A return is due for each month from a commissioner's first month, which the clerk sets.
- A commissioner may have a last month, shown under People. Whoever may edit their details can set
  or clear it, even after they've left. Nothing is due after it, so nothing at all if it's before
  the first. It never blocks or hides a hand-in, and their own year still lists the later months.
- The form offers months from two years ago to six months ahead, and for a last month, any since the
  first.
- Someone who stops serving, by being disabled or made a clerk, is excused only the months that
  hadn't yet ended in Japan. If they serve again, those are due again.
- Someone who hasn't accepted their invitation isn't listed as owing any month. Nor is someone who
  left under a release that didn't save when, until they serve again.
- A commissioner is reminded of questions, then of handed-in months whose diary totals differ from
  the latest version's, and then of missing returns, each oldest first. Each links to its return. A
  questioned month has just its question's reminder. One to correct a month lasts until the totals
  agree, sends no mail and blocks no hand-in.
- A commissioner who is made a clerk can't open their diary or their watch list until they're a
  commissioner again. Their returns stay with the ward.
- A diary takes up to 1,000 new entries in a day, whatever dates they're about. There's no other
  limit on a diary's size, and none on a return's versions.
- A date before the year 2000 is taken for a slip, and refused.
- Before a clerk questions someone who is disabled or now a clerk, they're warned that no answer can
  come. They may still send the question.
- A commissioner is mailed a link when a total is questioned, unless they're disabled or now a
  clerk. The mail names only the month, and isn't a chase.
- "Send reminders" asks first, and then chases each serving commissioner whose return for that month
  is questioned, or is due and not handed in. It skips anyone who has been chased about that month
  today, or on a later date if the clock has been set back. The clerk is told how many were chased,
  or that there was nobody.
- Each chase sends one mail, which names only the month and links to the return. No reminder is
  mailed unless the button is pressed.
- A chase is dated by the press, and not by when its mail goes. The month's list shows each person's
  last date, which stays once they've handed in. The spreadsheets don't have it.
- A reminder that's held up is tried until it's sent, even after a restart. It's dropped if by then
  the return is neither missing nor questioned, or they no longer serve. Those from different days
  are each sent, so after a long outage they can arrive together.
- Inviting someone again sends a new link, and replaces their role, district, first month and last
  month with those in the form.
- A commissioner can hand in a month before their first, though it isn't due.
- A return shows every topic's whole name and all its columns of figures without scrolling sideways,
  on a phone too.
- A printed return has its totals and history, and no diary entries, even if a dialog is open.
- What's typed in an entry, a household, a round, a search or a clerk's question isn't stored on the
  device, so a reload loses it.
- A dialog asks before Escape, Back or a reload loses what was typed in it. Cancel doesn't ask.
- A form's dialog stays open with all that's in it, whatever changes behind it. If its entry,
  household or person has been removed, it says so, and Save is refused. An ended session or a
  changed role still hides the diary.
- Another device's change to the same record shows in an open form, and the next Save is stopped once
  to point it out. A topic or a mark that no longer suits the kind stays in sight, with a warning.
- A clerk's question isn't in a dialog. If another clerk decides first, its form goes, and its text
  is quoted.
- A clerk's unsent invitation or edit of someone's details is kept on the device, and erased once
  their session is over.
- A search, and the names that the form suggests, ignore case, accents, wide and narrow letters, and
  the spaces in a name. Hiragana and katakana don't find each other.
- Choosing another kind for an entry drops its "No answer" mark. The mark shows wherever the entry
  does, as it is now, even in a return's list of what was counted. A search doesn't look at it.
- A watch list has up to 200 households. Each has a name and up to five other spellings, of up to 100
  characters and not blank, an interval of 1 to 365 days (30 by default), and a note of up to 2,000.
- On a watch list, two names match if they're wholly the same but for case, spaces, and wide and
  narrow letters. Accents and voicing marks count, and ② isn't 2, nor ß ss. A household's own
  spellings may match each other.
- A household's entries are those whose "Who or where" matches its present name or a spelling,
  whenever they were written. Opening it shows them all, newest first. Its name and id stay out of
  the address and the title.
- A household was last seen on the latest date of its unmarked Visits and Visits with consultation.
  It's due from that date plus its interval, or now if it has never been seen. Its unanswered visits
  are the marked ones with a later date, or all of them if it has never been seen.
- The list has those never seen first, then the earliest due date, and ties in the order that they
  were added. The diary says how many are due, if any. No mail is sent about them.
- The entry form suggests households' names before the diary's, and not their other spellings.
- The list and a round need no sideways scrolling on a phone. At a tablet's width, the top bar drops
  its icons and the person's name, and on a wider screen it cuts a long name short.
- A clerk's month shows all its columns without scrolling sideways, at any width.
- On a phone, a due household's row says "Due" once, and its count of unanswered visits is no larger
  than the date above it.
- A round has one date, and writes an ordinary entry under each ticked household's name. A second
  round may visit a household again on the same date.
- If a try was saved though its reply was lost, its form says so as soon as it knows, and writes none
  of those visits again, even one that's then deleted. A visit that was deleted before the form had
  heard of it counts as never written.
- A round marks those households "Written", and Save writes the rest. If a written one is altered,
  unticked or given another date, its row says that this wasn't saved, and so does a message that
  stays after the dialog has closed.
- In "New entry", Save then finishes as usual. If the entry has been altered, it's refused, and the
  text stays in the form.
- A round is refused whole if any entry would be, as by the day's limit, if nothing is ticked, or if
  a ticked household has been removed or renamed. What was ticked and typed stays.
- A round's form has the households as they were when it was opened. Once it has been refused for a
  changed one, it shows the new names and which were removed, and can be saved again.
