# Reviews

## 2027-01-09, at e187c1c
I found one bug that loses an unsaved edit, and two small ones. I saw no wrong total, no loss of saved data, and no leak of a diary.

### Bugs, worst first
**1. An open "Edit entry" dialog closes by itself and drops the edit, sometimes without a word.**
- Input: Ann has a Visit to Abe on 10 February, and has handed February in. At /returns/2027-02 she presses Edit on it, and chooses "Visit with consultation" and the topic Housing. Before she saves, a clerk questions Consultations.
- Right answer: the dialog stays open with her changes, or asks before it goes. Her entry hasn't changed, she pressed nothing, and NOTES.md has a dialog ask even before Escape loses what was typed.
- What it did: within 3 seconds the dialog was gone, with no message. The page showed "Consultations: 0" and offered "Hand in unchanged".
- The same happens with nobody else involved. At /diary, begin that edit on a 31 March entry at 23:58 that day in Japan. At midnight the screen turns to April and the dialog goes, with no message. Opening the entry again shows a plain Visit.
- It also closes if another device changes the entry's date. In all three cases, a note that she had typed is quoted in a notice, but isn't back in the form.

**2. An edit is refused over a field that isn't on the screen.**
- Input: Ann opens Edit on a Consultation about Housing, and changes its topic to Work. Her other device changes that entry to a Meeting. Five seconds later she presses Save.
- Right answer: the form says that the entry has changed and asks which to keep, as it does if both devices change the kind.
- What it did: the form had no Topic field, and each Save was refused with "Activity topic: A consultation has one topic, and nothing else has any." Nothing said that the entry had changed. Choosing Consultation again and saving brought up "Keep mine" and "Use theirs".

**3. A clerk's top bar is broken on a tablet.**
- Input: an admin opens /ward at 780 px wide.
- Right answer: the app's name fits in the bar, as it does at 390 px.
- What it did: "Diary and Return" wraps onto three lines. The first is cut off by the top of the window, and the last hangs out of the bar.

### For the owner to decide
I saw each of these. The first three are gaps that README.md or NOTES.md names.
- **One visit can count twice in the ward's year, and no clerk can tell.** Ann's January is accepted with one visit. She moves that entry to 1 February and hands February in, which is accepted. The year shows 2 visits until a correction of January is accepted. Only she is reminded, and chasing January finds nobody. That's the open question in NOTES.md.
- **A deleted entry's note stays readable in the server's files.** Just after deleting an entry, I found its note in the data folder as plain text.
- **Enabling a leaver by mistake makes them owe months.** Ann is disabled in March. In June an admin enables her and at once disables her again. She's now listed as owing April and May. Disabling again doesn't undo that, and the menu doesn't ask first.
- **A bad address is never reported to the clerk.** The relay refused 12 of 15 addresses with "550 no such user", and the clerk was told that 15 were chased.
- **A question's mail is lost in a long outage,** though a reminder isn't. With the relay down for four days, it never came.
- **"Save and add another" and then "Save" writes an extra, nameless Visit,** which counts in the return. Someone may press Save just to finish.
- **A clerk who is made a commissioner owes no returns** until someone sets their first month. They aren't in the month's list, and nothing asks for that month.
- **At 780 px, "Last chased" is out of sight** until the table is scrolled sideways. It fits at 390 px.

### What I tried that was right
- On the built server: six chases at once; refused addresses among good ones, which held nobody up and were each sent after a kill and a restart; a start with no mail settings; visitors and the wrong role; the years 2000 and 9999.
- At the limits: 200 households with the longest names and notes, four rounds of all 200 in a day, and the screens for that month. No call that I timed took over 0.1 s.
- Whether a clerk's headers or live updates show that a diary was written in, and whether the log has a resident's name.
- In Chromium: a double click on "Save and add another", Japanese input, a session that ends over an open round, printing while a notice quotes a note, and random presses on five screens.
- In scenes: a version that arrives while a clerk accepts or questions; two admins demoting each other; lost and late replies; changing one's mind in a round; wide, narrow and voiced letters in a search; odd addresses; a formula as a name in the spreadsheet; and paging through 30 commissioners.
