# Reviews

## 2027-01-09, at e187c1c
I found one bug that loses an unsaved edit, and two small ones. I saw no wrong total, no loss of saved data, and no leak of a diary.

### Bugs, worst first
**1. An open "Edit entry" dialog closes by itself and drops the edit, sometimes without a word.**
- Input: Ann has a Visit to Abe on 10 February, and has handed February in. At /returns/2027-02 she presses Edit on it, and chooses "Visit with consultation" and the topic Housing. Before she saves, a clerk questions Consultations.
- Right answer: the dialog stays open with her changes, or asks before it goes. Her entry hasn't changed, she pressed nothing, and NOTES.md has a dialog ask even before Escape loses what was typed.
- What it did: within 3 seconds the dialog was gone, with no message. The page showed "Consultations: 0" and offered "Hand in unchanged".
- The same happens with nobody else involved. At /diary, begin that edit on a 31 March entry at 23:58 that day in Japan. At midnight the screen turns to April and the dialog goes, with no message. Opening the entry again shows a plain Visit.
- It also closes if another device changes the entry's date. In all three cases, a note that she had typed is quoted in a notice, but isn't back in the form.

**2. An edit is refused over a field that isn't on the screen.**
- Input: Ann opens Edit on a Consultation about Housing, and changes its topic to Work. Her other device changes that entry to a Meeting. Five seconds later she presses Save.
- Right answer: the form says that the entry has changed and asks which to keep, as it does if both devices change the kind.
- What it did: the form had no Topic field, and each Save was refused with "Activity topic: A consultation has one topic, and nothing else has any." Nothing said that the entry had changed. Choosing Consultation again and saving brought up "Keep mine" and "Use theirs".

**3. A clerk's top bar is broken on a tablet.**
- Input: an admin opens /ward at 780 px wide.
- Right answer: the app's name fits in the bar, as it does at 390 px.
- What it did: "Diary and Return" wraps onto three lines. The first is cut off by the top of the window, and the last hangs out of the bar.

### For the owner to decide
I saw each of these. The first three are gaps that README.md or NOTES.md names.
- **One visit can count twice in the ward's year, and no clerk can tell.** Ann's January is accepted with one visit. She moves that entry to 1 February and hands February in, which is accepted. The year shows 2 visits until a correction of January is accepted. Only she is reminded, and chasing January finds nobody. That's the open question in NOTES.md.
- **A deleted entry's note stays readable in the server's files.** Just after deleting an entry, I found its note in the data folder as plain text.
- **Enabling a leaver by mistake makes them owe months.** Ann is disabled in March. In June an admin enables her and at once disables her again. She's now listed as owing April and May. Disabling again doesn't undo that, and the menu doesn't ask first.
- **A bad address is never reported to the clerk.** The relay refused 12 of 15 addresses with "550 no such user", and the clerk was told that 15 were chased.
- **A question's mail is lost in a long outage,** though a reminder isn't. With the relay down for four days, it never came.
- **"Save and add another" and then "Save" writes an extra, nameless Visit,** which counts in the return. Someone may press Save just to finish.
- **A clerk who is made a commissioner owes no returns** until someone sets their first month. They aren't in the month's list, and nothing asks for that month.
- **At 780 px, "Last chased" is out of sight** until the table is scrolled sideways. It fits at 390 px.

### What I tried that was right
- On the built server: six chases at once; refused addresses among good ones, which held nobody up and were each sent after a kill and a restart; a start with no mail settings; visitors and the wrong role; the years 2000 and 9999.
- At the limits: 200 households with the longest names and notes, four rounds of all 200 in a day, and the screens for that month. No call that I timed took over 0.1 s.
- Whether a clerk's headers or live updates show that a diary was written in, and whether the log has a resident's name.
- In Chromium: a double click on "Save and add another", Japanese input, a session that ends over an open round, printing while a notice quotes a note, and random presses on five screens.
- In scenes: a version that arrives while a clerk accepts or questions; two admins demoting each other; lost and late replies; changing one's mind in a round; wide, narrow and voiced letters in a search; odd addresses; a formula as a name in the spreadsheet; and paging through 30 commissioners.

## 2027-01-09, at 9372d92
This review looked where the one above didn't: the browser's own files, a slow line, a large ward, the People screen, and damaged data. I found one bug that leaves a private note on the device, and four small ones. I saw no wrong total, no loss of saved data, and nothing from a diary reach another account.

### Bugs, worst first
**1. An entry's private note is written to the device's disk, and is still there after a sign-out.**
- Input: in Chromium 156 with a new profile (`--user-data-dir`), Ann presses New entry and types a note. She waits ten seconds, saves, signs out and closes the browser. Then search the profile's files for the note, as UTF-16.
- Right answer: it isn't there. NOTES.md and README.md both say that what's typed in an entry isn't stored on the device.
- What it did: the whole note was in Default/Sessions/Session_…, unencrypted, where anyone who uses that computer's login can read it.
- It needs no typing. She opened Edit on an old entry for eight seconds and pressed Cancel, and that entry's saved note was in the file. It was still there after the browser's next run, and gone after the one after.
- A clerk's unsent question stays in that file too, though NOTES.md has it erased once their session is over.
- I didn't find "Who or where", a household's name or note, a round's note or a search there. Nor did I find the whole of a note that was saved with no pause. A scene's `stored_keys` doesn't show this file.

**2. On a slow line, the next entry's note lands in "Who or where", and its name is dropped.**
- Input: in Chromium, with 4 seconds of latency, Ann writes a visit to Abe and presses "Save and add another". Before the reply comes she types "Kato", clicks Private note, and types "Has a cough".
- Right answer: the next entry has Kato and that note, or else it's blank and both are quoted. A note shouldn't become a name.
- What it did: "Who or where" held "Has a cough", and the note was empty. A notice said only that the form didn't take “Kato”.

**3. An open "Edit details" dialog closes by itself and drops the edit, without a word.**
- Input: People has 25 rows, which fill its first page. An admin opens Edit details on the last, and chooses a last month. Before she saves, someone is invited from another device, under a name that sorts earlier.
- Right answer: the dialog stays open, or asks before it goes. That person hasn't changed, and she pressed nothing.
- What it did: the dialog was gone, with no message. This is like the first bug of the review above, on another screen.

**4. Withdrawing an invitation can briefly replace another clerk's screen with "There's no such person."**
- Input: the built server has 600 invited people. One caller invites someone and withdraws them, over and over, while others ask for the ward's month and year.
- Right answer: each gets the figures. Nobody asked about a person, and the one who was withdrawn is listed for no month.
- What it did: over 774 withdrawals, 61 of about 10,400 of those calls were refused with 404. In Chromium that message took the place of the ward's screen, and the year was back within 15 seconds. The two calls have to overlap, so it will be rare.

**5. The heading and labels of "Edit details" are at the right.**
- Input: an admin opens People at 1280 px, and chooses Edit details for anyone.
- Right answer: they begin at the left, above the text in their fields.
- What it did: the heading and all four labels were against the right edge.

### For the owner to decide
I saw each of these. The first is a rule that NOTES.md names.
- **Sending an invitation again can excuse months.** Emi is invited with a district and January as her first month, and her link expires in March. The menu has no way to send it again, so a clerk types her name and address under "Invite someone". Her district is then blank and her first month is March, with no warning.
- **A printed return can show the ward office that a diary has changed.** If Ann prints one after writing another visit, it has a "Diary now" column, with the totals that she hasn't handed in marked in red.
- **A clerk can change whose name is on their past decisions.** Cy accepts a return, and then edits her own name to that of another clerk, Di. The history and the seal now say that Di accepted it, and nothing shows the change.
- **A round can be written twice after a lost reply.** Ann saves Abe and Kato, and is told that it may not have been saved. She ticks Noda too and saves, and is told "Your earlier try was saved, so this one wasn't sent." Abe and Kato are still ticked, so one more Save makes five visits for three calls.
- **A district such as 3-12 is written `'3-12` in the month's spreadsheet.**

### What I tried that was right
- On the built server: a data file that's cut short, altered or missing, each of which stops the start with a clear message; a folder reached through a link; two servers on one folder; DATA_THERE; ADMIN_EMAIL set to a commissioner, an invited person, a disabled admin and a new address; and an invitation's link when SITE_URL has a path or a closing slash.
- At size: 600 invitations and their mail, and a diary of ten years with 990 notes of 1,700 characters, which was searched in 0.05 s.
- In Chromium: Escape again and again, a click outside, and Back, over a form; an edit inside a household; Tab and Enter with a name suggested; a Japanese browser, and wide digits; dark mode; a PDF of a return with all fourteen topics; and a clerk's screens at 390 px, with a long name under People.
- On a shared device: a second person signing in over the first's half-written entry, and being made a clerk while writing one. No diary page or reply was in the browser's cache.
- In scenes: signing out while offline; a round through a 20-minute outage; Back while "Accept this return?" is open; an unsent question and the same person's next month; inviting someone who is disabled; and a restart and another device's change under a household's form.
