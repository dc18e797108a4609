# Diary and Return

A web app for a Japanese ward's volunteer welfare commissioners. Each keeps a private diary of visits and consultations, and the app works out their monthly return. A ward clerk sees only the totals that are handed in, and accepts them or questions one. The commissioner then sees the entries behind that total, corrects them, and hands in again. Until they do, a clerk can accept the return after all. Clerks also get the ward's figures by month and year, as a screen or a spreadsheet. Once a month has ended, a clerk can chase its missing and questioned returns by mail.

A commissioner also keeps a private watch list of households, which shows who is due a visit. From it they write a whole round at once, and mark the calls that nobody answered. NOTES.md has the rules, and the open questions.

## Starting it

    ADMIN_EMAIL=you@example.com ADMIN_PASSWORD=a-long-password stet run --watch

Open http://127.0.0.1:8081, sign in, and invite a commissioner under People. With no mail settings, `stet run` prints the invitation's link instead of sending it. A month can be handed in once it's over, so to try a return, date a few entries last month. The server also starts with no settings, but nobody can sign in until it has an admin. Any admin can demote or disable another.

`stet prove` checks the proofs, and `stet test --scripts` runs the tests. These need Node 22.15 or later, and some need Chromium.

## What's proved
The proofs are about the server. That the page draws what it's sent, and sends what it showed, is only tested. Here "a clerk" includes an admin, and each handing in of a month makes a new "version" of its return.

For every change that the server can make, which is also checked as it's saved (src/rules.stet):
- Only its commissioner changes a diary, and no entry is dated after today in Japan.
- A change to a diary changes nothing else, so it never touches a return.
- Only its commissioner changes a watch list, and that changes nothing else, so it never touches an entry.
- A version's totals are never changed or removed once it's handed in.
- Only its commissioner hands in a return, and only once its month is over in Japan.
- A new version has the totals of that month's entries, and is saved with a private record of those entries. Nothing but handing in changes that record.
- Only a clerk who didn't hand it in decides on a version. It's questioned at most once, can then be accepted only while it's the latest, and never changes once it's accepted.
- A question or an acceptance is never removed or changed once it's saved.
- Handing in again never leaves the version before it waiting.
- A version and its decisions are saved with the time when they were made.
- Only a clerk sets an appointment or someone else's name, or changes a name once it's set.
- Only a clerk chases a month, and only once it's over in Japan. A chase's date is never removed, and only moves forward to that day's.
- Chasing changes nothing else, so it never touches a diary or a return.

For writing in a diary (src/diary.stet):
- Adding or editing saves the entry word for word as the page sent it, and deleting removes the one that the page sent as seen. None of them touches another entry.
- Adding makes one more entry, deleting makes one fewer, and editing never makes a second copy.
- A form can't write a visit that it already has in the diary. Each entry is saved with its form's id and, in a round, its household's, and keeps them through an edit. A call that gives no id, as a page from an earlier release does, isn't checked.
- The page always sends a form's id (site/src/app.stet). That it keeps the same one between tries, and shows what was written, is only tested.

For a round (src/diary.stet, share/rounds.stet):
- A round that's saved adds as many entries as the page sent ticks. Each tick has a new entry with the round's date, and its own name, note, topic and mark. No earlier entry changes, and a round that's refused changes nothing.
- It's saved only if each of those households is still on the caller's list, under that name.
- Refusing a household that's ticked twice, and saving every round that's allowed, are only tested.

For the watch list (src/watch_list.stet, src/last_seen.stet):
- The list that a commissioner is sent leaves out none of their households.
- Each one's last-seen date is that of its latest answered visit in their diary as it now stands, and it has none if there's no such visit. Its due date is that plus its interval.
- Adding or editing a household never leaves it with a name or spelling that matches another's on the list.
- Which names count as a match (share/spelling.stet) is only tested. So are the list's order, who counts as due today, the count of unanswered visits, the entries shown for a household, and the limit of 200.

For handing in and deciding (src/returns.stet, src/review.stet):
- The totals that are saved are those that the commissioner's page said it showed.
- A clerk accepts or questions the version that their page named, and no other.
- A questioned version is accepted only if the clerk's page said that it showed the question.

For the counting (share/totals.stet, src/diary_rows.stet):
- A month counts every entry that's dated in it, and no other. That it counts none twice is only tested.
- Visits, consultations and each topic are counted exactly, and the topics add up to the consultations.
- A date's first activity adds an active day, and no later one does.

For the entries behind a total (src/returns_proofs.stet):
- The list for any total has exactly the entries that the latest version counted under it, with the date, kind and topic that they had then. Before a month is handed in, it has exactly the diary's entries for that total.
- Counting that list gives the total. For active days, counting its dates does.
- Showing what has become of a counted entry, and listing those that were added since, are only tested.

For the reminders on a commissioner's own screens (src/progress.stet):
- Their list of returns to do has each handed-in month whose diary totals differ from its latest version's. No mail is sent about that, and the screens name only the first two months in the list.
- The list's order, and that a month leaves it once the totals agree, are only tested.

For chasing (src/chasing.stet):
- A clerk's chase is refused just when its month isn't over.
- Nobody is chased twice about one month on one day.
- Each person who is chased gets today's date, and one mail is requested for them. Nobody else gets either, and the count that's sent back is how many were chased.
- A chase is meant to pick just the serving commissioners whose return is missing or questioned. That's only tested, including that it leaves out those who have left or handed in. So are queuing and sending the mail, the month that it names, and the dates in the list.

For the ward's figures (src/ward.stet):
- Each figure for a month adds up every account's latest accepted version, once, and nothing else.
- A year's figures add up those of each month from April to March that has ended, once. Its rows have their months' figures, and add up to the year's.
- These count each return once, and not each entry. An entry that's moved from an accepted month to another can count twice, until the first month's correction is accepted.
- Nobody owes a month after their last.
- Listing people, or those who owe a month, is never refused because someone has just been invited or withdrawn (src/people.stet). That it doesn't panic then is only tested, by test/people_at_once.mjs.
- Disabling someone or making them a clerk doesn't change which ended months they owe, any return, or anyone else's appointment (src/people.stet).
- Which months someone owes in the first place, who is listed for a month, and the counts of returns are only tested.

For privacy (src/privacy.stet, src/access.stet):
- A clerk's calls can't open any diary or watch list, and a commissioner's can open only their own. The only other code that can is the server's own checking, as it starts and as it saves a change.
- What a clerk is sent for a return, the queue, the ward's month and year, the list of people and their own account would be the same whatever the diaries and watch lists held. That includes refusals. Whether someone can answer a question is read from their account alone.
- So would the answer, and the changes to returns, dates and people, when they accept, question, chase, edit someone's details, withdraw an invitation, set a role or disable someone.
- The rules above limit what a commissioner's calls can save where a clerk sees it. What else those calls might send or log is only tested.
- Inviting has no such proof, and nor do signing in, passwords and mail. The compiler keeps their code from reaching a diary at all (below). Nothing covers how long a reply takes.

All the proofs share these limits:
- They take Stet's store and sign-in on trust, including that it lists each account once, and changes just the one that it's asked to.
- They cover calls that return, and not one that panics.
- Those about editing, deleting, counting and the entries behind a total need the saved data to be consistent (src/valid.stet). That's proved of a new server, and every change keeps it so. Data from another release is taken on trust, except that the server won't start unless each latest version's totals are made of its counted entries.

## What the compiler checks
These hold for code that's added later too (package.stet, src/main.stet, site/src/app.stet):
- Only the state module can name the tables of the diaries and watch lists, even to count their keys. Only the files with a commissioner's calls, and the privacy proofs, can call its functions. On the server, only the router can call into the files with a commissioner's calls.
- Only src/chasing.stet can queue a reminder's mail.
- Only share/calendar.stet asks for the date in UTC, and the page doesn't use the usual calls for the device's date. That `calendar.today` gives Japan's date is proved.
- Only site/src/form_dialog.stet draws Stet's dialog for a form. That it asks before losing what was typed is only tested.
- No handler on the page uses `Storage`. That doesn't cover the typing that a page keeps by itself.

## What's only tested
- All that the page shows. The scenes in src/scenes/ compare its figures with ones worked out by hand, and its dates with Japan's at midnight there, on devices in other zones.
- That no name or figure on a return is cut off, at widths from 360 to 1280 px in Chromium.
- That the watch list and a round of 30 fit at 390 px, with a name of 100 characters, and that a clerk can chase and read the dates at that width.
- That both top bars and a clerk's month, with its "Last chased", fit from 360 to 1280 px, with the longest names.
- That a printed return shows no entry, even with a dialog open.
- That what's typed or opened in an entry, a household, a round, a search or a clerk's question isn't stored on the device, by the page or the browser. test/browser_files.mjs signs out of a real Chromium and searches its profile. No other browser's files have been searched.
- That no reply gives one commissioner's diary, watch list or returns away to another, or to a visitor. src/access.tests calls the routes in two worlds where those differ, and compares the replies.
- That allowed changes do get saved. src/scenes/whole_ward.tests and paper_list.tests compare the server with plain models, on generated steps.
- That an earlier release's data opens with its counted entries and its question. src/scenes/earlier_data.tests starts the server on test/earlier_data/, which that release wrote. data_before_watch_list.tests and data_before_chasing.tests do the same for the last releases without those.
- That a form keeps what was put in it when something changes elsewhere. src/scenes/changes_behind.tests tries each form against each kind of change.
- That nothing typed while "Save and add another" waits lands in another field. test/slow_line.mjs tries that in Chromium.
- What happens with an out-of-date screen, people acting at once, a lost reply or a crash.
- Accounts, the other reminders, a commissioner's own year, the limit on a day's entries, search, mail and spreadsheets.

A diary is private from the app's other users, and not from whoever runs it. They can read the server's files and backups, which aren't encrypted and may still hold a deleted entry, and anyone who can read a commissioner's mail can reset their password. The store itself keeps a copy of an edited entry or household for about a day, even if that's then deleted.

A page can't keep everything off a device. The browser's history has each screen's address and title, which show that the watch list was opened, and which months and totals were, but no name or note. A keyboard, an input method, a spelling dictionary, an extension or the clipboard may remember words, and the system may write the browser's memory to disk. On a shared computer, a private window avoids the history.

## Finding your way
- share/ has the kinds, topics and counting, and the choice of a total's entries, which the server and the page both use.
- src/ is the server. Start with state.stet, its parts rules.stet and diary_rows.stet, and access.stet. diary, watch_list, returns and progress are a commissioner's calls, and review, ward, chasing and people are a clerk's.
- site/src/ is the page, with a file for each screen.

The page uses Stet's look, data tables, dialogs, menus, toasts, tooltips and combobox. The calendar and the bars are drawn by hand, since there's no part for them. Topics and totals are chosen from plain selects and not a combobox, since the lists are short and fixed. A return's sheet doesn't use the data table's cards on a phone, since its versions have to stay side by side. A household's other spellings are plain fields and not the combobox's MultiSelect, which would split "Sato, Jiro" at its comma into two names that match other people. A round is a plain list and not a data table with ticks, since each ticked row opens into fields of one form. extra/panes and extra/diff_view were left too: a return's two columns have to stack on a phone, and its versions differ in numbers and not in text.

## Putting it online
Stet's pages are experimental. Run `stet accept` after changing a saved type, and commit what it writes.

For a hosting service, run `stet release --verify --target x86_64-linux-gnu` and then `stet deploy docker`, which adds a Dockerfile and out/backup. Ship everything in out/, and give it these settings. `stet doc DEPLOY BACKUPS` has the rest.
- HOST=0.0.0.0 serves other machines, and PORT is 8080 by default. HOSTS lists the names that people call it by, separated by commas, such as notes.example.com or a router's nas.lan or nas.fritz.box. The server refuses any other, apart from an address or a local name such as localhost.
- STET_BEHIND_PROXY=https says that a proxy in front of it handles TLS. With no proxy, as on a local network, set it to `none`. Passwords and cookies then travel unencrypted.
- DATA is the folder that it saves in, which has to be on a disk that lasts. After the first start, set DATA_THERE=1, so that it won't start empty if that disk is missing. Back it up with `out/backup --from FOLDER --to NEW_FOLDER`, and never with cp.
- ADMIN_EMAIL and ADMIN_PASSWORD add an admin. Use an address that's yours, since its mail can reset the password. If no admin can sign in, a new address adds another.
- SMTP is the mail relay's HOST:PORT, and SMTP_LOGIN is user:password@HOST if it needs a login. MAIL_FROM is the sender's address, and SITE_URL is where a mail's links lead. Without them, nobody can be invited, and reminders wait until they're set. A reminder that the relay refuses is tried again for as long as it's wanted. One can arrive twice if the server is killed just as the relay takes it. To try the built server, SMTP=log prints each mail instead.
