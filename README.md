# Diary and Return

A web app for a Japanese ward's volunteer welfare commissioners. Each keeps a private diary of visits and consultations, and the app works out their monthly return. A ward clerk sees only the totals that are handed in, and accepts them or questions one. The commissioner then sees the entries behind that total, corrects them, and hands in again. Clerks also get the ward's figures by month and year, as a screen or a spreadsheet. NOTES.md has the rules, and the open questions.

## Starting it

    ADMIN_EMAIL=you@example.com ADMIN_PASSWORD=a-long-password stet run --watch

Open http://127.0.0.1:8081, sign in, and invite a commissioner under People. With no mail settings, `stet run` prints the invitation's link instead of sending it. A month can be handed in once it's over, so to try a return, date a few entries last month. The server also starts with no settings, but nobody can sign in until it has an admin. Any admin can demote or disable another.

`stet prove` checks the proofs, and `stet test --scripts` runs the tests. These need Node 22.15 or later, and some need Chromium.

## What's proved
For every change that the server can make (src/rules.stet):
- Only its commissioner changes a diary, and no entry is dated after today.
- A version's totals are never changed or removed once it's handed in.
- Only its commissioner hands in a return, and only once its month is over. That "today" is Japan's date is only tested.
- A new version has the totals of that month's entries, and is saved with a private record of those entries. Nothing but handing in changes that record.
- A version is decided at most once, by a clerk who didn't hand it in. Handing in again never leaves the version before it waiting.

For the counting (share/totals.stet, src/access.stet):
- A month counts each entry that's filed under it and no other, and an entry is filed under the month of its date.
- Visits, consultations and each topic are counted exactly, and the topics add up to the consultations.
- A date's first activity adds an active day, and no later one does.
- Out of a return's versions, the totals that count are those of the latest accepted one. Fetching the versions, and adding up the ward's, is only tested.

For privacy (src/main.stet, src/privacy.stet):
- Apart from the rules, code can only look inside a diary for the commissioner that a query or a change is made for, and never for a clerk or an admin.
- What a clerk is sent for one return and for the queue, and the rows from which the ward's month and year are made, would be the same whatever the diaries held.

The proofs take Stet's store and sign-in on trust.

## What's only tested
- All that the page shows, including which entries it lists for a total. The scenes in src/scenes/ compare its figures with ones worked out by hand.
- That no other reply gives a diary away. src/access.tests calls the routes in two worlds whose diaries differ, and compares the replies.
- That allowed changes do get saved, and what happens with an out-of-date screen, people acting at once, a lost reply or a crash.
- Accounts, reminders, search, mail and spreadsheets.

A diary is private from the app's other users, and not from whoever runs it. They can read the server's files and backups, which aren't encrypted and may still hold a deleted entry, and anyone who can read a commissioner's mail can reset their password.

## Finding your way
- share/ has the kinds, topics and counting, which the server and the page both use.
- src/ is the server. Start with state.stet, rules.stet and access.stet. diary, returns and progress are a commissioner's calls, and review, ward and people are a clerk's.
- site/src/ is the page, with a file for each screen.

The page uses Stet's look, data tables, dialogs, menus, toasts, tooltips and combobox. The calendar and the bars are drawn by hand, since there's no part for them. Topics and totals are chosen from plain selects and not a combobox, since the lists are short and fixed. extra/panes and extra/diff_view were left too: a return's two columns have to stack on a phone, and its versions differ in numbers and not in text.

## Putting it online
Stet's pages are experimental. Run `stet accept` after changing a saved type, and commit what it writes.

For a hosting service, run `stet release --verify --target x86_64-linux-gnu` and then `stet deploy docker`, which adds a Dockerfile and out/backup. Ship everything in out/, and give it these settings. `stet doc DEPLOY BACKUPS` has the rest.
- HOST=0.0.0.0 serves other machines, and PORT is 8080 by default. HOSTS lists the names that people call it by, separated by commas, such as notes.example.com or a router's nas.lan or nas.fritz.box. The server refuses any other, apart from an address or a local name such as localhost.
- STET_BEHIND_PROXY=https says that a proxy in front of it handles TLS. With no proxy, as on a local network, set it to `none`. Passwords and cookies then travel unencrypted.
- DATA is the folder that it saves in, which has to be on a disk that lasts. After the first start, set DATA_THERE=1, so that it won't start empty if that disk is missing. Back it up with `out/backup --from FOLDER --to NEW_FOLDER`, and never with cp.
- ADMIN_EMAIL and ADMIN_PASSWORD add an admin. Use an address that's yours, since its mail can reset the password. If no admin can sign in, a new address adds another.
- SMTP is the mail relay's HOST:PORT, and SMTP_LOGIN is user:password@HOST if it needs a login. MAIL_FROM is the sender's address, and SITE_URL is where a mail's links lead. Without them, nobody can be invited. To try the built server, SMTP=log prints each mail instead.
