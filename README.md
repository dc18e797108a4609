# Diary and Return

This is a web app for a Japanese ward's volunteer welfare commissioners, who visit residents and help them find services. Each commissioner keeps a private diary, and the app turns it into a monthly return of visits, consultations and active days. A ward clerk accepts the return, or questions one total.

The app makes four promises:
- A clerk never sees an entry or a note, but only the totals that were handed in.
- Several activities on one date make one active day, and each consultation counts under exactly one topic.
- Editing a diary never changes a return that has been handed in.
- A commissioner can see exactly which entries make up a total, correct them, and hand the return in again.

A commissioner can also keep a private watch list of households, which shows who is due a visit, and write a whole round of visits from it at once. A clerk can chase missing and questioned returns by mail, and gets the ward's figures by month and year, on a screen or as a spreadsheet. An admin is a clerk who also gives out roles.

## From an empty server to an accepted return
You need Stet, and Node 22.15 or later. Start the server from this folder. It saves in data/, and prints each mail instead of sending it.

    ADMIN_EMAIL=admin@example.com ADMIN_PASSWORD=a-long-password stet run

A month can be handed in only once it's over in Japan, so this example reports on last month.

1. Open http://127.0.0.1:8080, and sign in with that address and password.
2. Under **People**, press **Invite someone**. Enter Ann and ann@example.com, choose last month as the **First month to report**, and press **Invite**.
3. The server prints a link that begins `http://127.0.0.1:8080/reset#`. Open it, set a password for Ann, press **Sign in with it**, and sign in as her.
4. Turn her diary to last month with the left arrow, and press **New entry**. Write these four entries, pressing **Save and add another** between them and **Save** after the last.

   | Day of last month | Who or where | What did you do?        | Topic                   |
   |-------------------|--------------|-------------------------|-------------------------|
   | 3                 | Mr Ito       | Visit                   |                         |
   | 3                 | Mrs Abe      | Visit with consultation | Health and medical care |
   | 10                | Ms Mori      | Consultation            | Housing                 |
   | 17                | Town hall    | Visit                   |                         |

   The diary shows **3 visits, 2 consultations and 3 active days**. Mrs Abe counts as both a visit and a consultation, and the 3rd is one active day.
5. Press **Open the return**, **Hand in** and **Send the totals**.
6. Sign out, sign in as the admin, and press **Start reviewing**. The return has Ann's totals, and none of her entries. Press **Question a total**, choose Visits, ask "Were there three?", and send it.
7. Sign in as Ann again, and open the question at the top of her diary. It lists the three visits. The one to the town hall was really a meeting, so edit it, choose **Meeting** and save. Press **Hand in again** and **Send the totals**.
8. Sign in as the admin again, and press **Start reviewing**, **Accept** and **Accept the totals**. Under **Returns**, Ann is now Accepted, with **2 visits, 2 consultations and 3 active days**.

## What's proved, and what's only tested
What's proved holds for every input, and `stet prove` checks it. What's tested has been tried on examples, by `stet test --scripts`, which needs Chromium. The proofs are about the server, so **all that the page shows is only tested**, against figures that were worked out by hand. Below, "a clerk" includes an admin, and each handing in of a month makes a new "version" of its return.

### A clerk sees only the totals
It's proved that a clerk's calls can't open any diary or watch list, and that a commissioner's can open only their own. What a clerk is sent, refusals included, would be the same whatever the diaries and watch lists held. So would the changes that a clerk makes to returns, people and the dates of chases. A change to a diary or a watch list changes nothing else, so it leaves no mark for a clerk to see.

Inviting, signing in, passwords and mail have no such proof, but the compiler keeps their code from reaching a diary at all. It's only tested that a commissioner's calls give nothing away to another commissioner, a visitor or the log. It's also only tested that a printed return shows no entry, and that what's typed about a resident isn't stored on the device.

### The totals are counted correctly
It's proved that a month counts every entry that's dated in it, and no other. Visits, consultations and each topic are counted exactly, and the topics add up to the consultations. A date's first activity adds an active day, and no later one does. That no entry is counted twice in its month is only tested.

### Editing a diary never changes a return
It's proved that a version's totals are never changed or removed. Only its commissioner hands in a month, and only once it's over. The new version has the totals of that month's entries, which are also the totals that the page said it showed.

### A commissioner sees the entries behind a total
It's proved that the list for any total has exactly the entries that the latest version counted under it, with the date, kind and topic that they had then. Counting that list gives the total, and for active days, counting its dates does. It's also proved that a commissioner's list of returns to do has each handed-in month whose diary now has other totals.

Showing what has become of a counted entry, and listing those that were added since, are only tested. So are the order of the returns to do, and that a month leaves that list once its totals agree.

### A clerk decides on what they saw
It's proved that only a clerk who didn't hand a version in can decide on it, and that they decide on the version that their page named. A version is questioned at most once. It can then be accepted only while it's the latest, and only if the page said that it showed the question. Accepting is final, and no question or acceptance is ever changed or lost. Each version and decision has the time when it was made.

### A diary keeps what was written
It's proved that only its commissioner changes a diary, and that no entry is dated after today in Japan. Adding or editing saves one entry word for word, deleting removes the one that the page showed, and none of them touches another. A round adds exactly one entry for each household that was ticked, or changes nothing, and is saved only if each is still listed under that name.

It's also proved that the page sends an id for each form, and that the server refuses a visit that the diary already has from that form. A call with no id, as from an earlier release's page, isn't checked. That the page keeps the same id between tries is only tested. So are refusing a household that's ticked twice, and the limit on a day's entries.

### The rest of the app
| Part | What's proved | What's only tested |
|-|-|-|
| The watch list | Only its commissioner changes it, and it leaves out none of their households. Each was last seen at its latest answered visit, and is due one interval later. No two have names that match. | Which names match, the list's order and limit, who is due today, and a household's entries and unanswered visits. |
| Chasing | Only a clerk chases, and only about a month that's over. Nobody is chased twice about one month on one day. Each person who is chased gets today's date and one request for a mail, and nothing else is changed. | Who is picked, and that the mail is sent. |
| The ward's figures | A month adds up everyone's latest accepted version once, and a year adds up its ended months. Nobody owes a month after their last. Disabling someone or making them a clerk changes no return, nor which ended months they owe. | Which months someone owes in the first place, who is listed, and the counts of returns. |
| People | Only a clerk changes a name or an appointment. The lists aren't refused because someone has just been invited or withdrawn. | Invitations, passwords and roles. |

The rules above forbid bad changes, so most of them would also hold of a server that refused everything. That allowed changes do get saved is tested, by comparing the server with plain models on generated steps. Search, spreadsheets, forms, screen widths and opening an earlier release's data are only tested. So is what happens with a lost reply, a crash or people acting at once.

### What the proofs assume
The proofs take Stet's store and sign-in on trust, and cover calls that return, but not one that panics. Those about editing, deleting, counting and the entries behind a total need the saved data to be consistent. That's proved of a new server, and every change keeps it so. Data from another release is taken on trust, except that the server won't start unless each latest version's totals are made of its counted entries.

## The limits of privacy
A diary is private from the app's other users, and not from whoever runs it, so the ward office should run neither the server nor the mail. The server's files and backups aren't encrypted and may still hold a deleted entry, and anyone who can read a commissioner's mail can reset their password. Nothing hides how long a reply takes.

A page can't keep everything off a device. The browser's history has each screen's address and title, which show that the watch list was opened, and which months and totals were, but no name or note. A keyboard, an input method, a spelling dictionary, an extension or the clipboard may remember words, and the system may write the browser's memory to disk. On a shared computer, a private window avoids the history. The tests search Chromium's files after a sign-out, but no other browser's.

## Known limits
- **One visit can count twice in the ward's year.** If an entry is moved from an accepted month to another that's then accepted, both count it until a correction of the first is accepted. Only its commissioner is reminded, and no clerk can tell.
- **A deleted entry's note can stay readable in the server's files.** The store also keeps a copy of an edited entry or household for about a day, even if that's then deleted.
- **A printed return can show that a diary has changed.** It then has a "Diary now" column, with totals that haven't been handed in.
- **A clerk can change the name on their past decisions.** The history and the seal show their present name, and nothing shows that it was changed.
- **A clerk is never told of a bad address.** Someone whose reminder the relay refuses still counts as chased.
- **A question's mail is lost if the relay is down for three days.** A reminder's isn't.
- **Enabling a leaver by mistake makes them owe the months since they left.** The menu doesn't ask first, and disabling them again doesn't undo it. Setting their last month does.
- **A clerk who is made a commissioner owes no returns** until someone sets their first month, and nothing asks for it.
- **Inviting someone again can excuse months.** It sends a new link, and replaces their role, district, first month and last month with those in the form, without a warning.
- **A district such as 3-12 is written `'3-12` in the month's spreadsheet.**

## Putting it online
Stet's pages are experimental.

For a hosting service, run `stet release --verify --target x86_64-linux-gnu` and then `stet deploy docker`, which adds a Dockerfile and out/backup. Ship everything in out/, and give it these settings. `stet doc DEPLOY BACKUPS` has the rest.
- HOST=0.0.0.0 serves other machines, and PORT is 8080 by default. HOSTS lists the names that people call it by, separated by commas, such as notes.example.com or a router's nas.lan or nas.fritz.box. The server refuses any other, apart from an address or a local name such as localhost.
- STET_BEHIND_PROXY=https says that a proxy in front of it handles TLS. With no proxy, as on a local network, set it to `none`. Passwords and cookies then travel unencrypted.
- DATA is the folder that it saves in, which has to be on a disk that lasts. After the first start, set DATA_THERE=1, so that it won't start empty if that disk is missing. Back it up with `out/backup --from FOLDER --to NEW_FOLDER`, and never with cp.
- ADMIN_EMAIL and ADMIN_PASSWORD add an admin. Use an address that's yours, since its mail can reset the password. If no admin can sign in, a new address adds another.
- SMTP is the mail relay's HOST:PORT, and SMTP_LOGIN is user:password@HOST if it needs a login. MAIL_FROM is the sender's address, and SITE_URL is where a mail's links lead. Without them, nobody can be invited, and reminders wait until they're set. A reminder that the relay refuses is tried again for as long as it's wanted. One can arrive twice if the server is killed just as the relay takes it. To try the built server, SMTP=log prints each mail instead.

**Back up before every upgrade.** Once a new release has saved something, an earlier one may refuse the data, and the backup is then the only way back.

## Finding your way
NOTES.md has the app's detailed rules, and AGENTS.md says how to work on it.
- share/ has the kinds, the topics, the counting and the choice of a total's entries, which the server and the page both use.
- src/ is the server. Start with state.stet, its parts rules.stet and diary_rows.stet, and access.stet. diary, watch_list, returns and progress have a commissioner's calls, and review, ward, chasing and people have a clerk's. Most claims are on the functions that they're about, and privacy.stet has the proofs of what a clerk is sent.
- site/src/ is the page, with a file for each screen and dialog.
- The tests are beside the code and in src/scenes/, and share the helpers in src/support/. test/ has scripts for the built server, and earlier releases' data.
- package.stet says which code may reach a diary, queue a reminder, ask for the date or draw a dialog. The compiler holds later code to that too.

The page uses Stet's look, data tables, dialogs, menus, toasts, tooltips and combobox. The calendar and the bars are drawn by hand, since there's no part for them. Topics and totals are chosen from plain selects and not a combobox, since the lists are short and fixed. A return's sheet doesn't use the data table's cards on a phone, since its versions have to stay side by side. A household's other spellings are plain fields and not the combobox's MultiSelect, which would split "Sato, Jiro" at its comma into two names that match other people. A round is a plain list and not a data table with ticks, since each ticked row opens into fields of one form. extra/panes and extra/diff_view were left too: a return's two columns have to stack on a phone, and its versions differ in numbers and not in text.
