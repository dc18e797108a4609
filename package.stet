stet 56 sha384:658c0ceddce032c2ec93ad0d6c2df790ca35b82e3f3ce2910de0543e517042ed50e513aa28f6096ac7d51be6bb79e9c1

// All that this program may access. If its code needs more, stet check says what to add.
limits src/main.stet
  may listen on ($HOST or 127.0.0.1):($PORT or 8080)
  may connect to $SMTP
  may read $BACKUP_SENT
  // `including` lets an operator link a subfolder to another disk, which they name in MORE_DATA.
  may edit ($DATA or data) including $MORE_DATA
  // This gives the date in UTC, so everything else asks `calendar.today`.
  only share/calendar may use time.date
  // Only a commissioner's calls may use the functions that reach a diary, even one that's added
  // later. The exceptions are what the store calls by itself.
  only src/diary, src/progress, src/returns, src/watch_list, src/privacy may use src/state.stet except src/state.State.rules, src/state.State.invariants, src/state.EntryIndexes.add_keys, src/state.SubmissionIndexes.add_keys
  // Nor may other code reach a diary by making one of those calls.
  only src/routes may use src/diary.stet, src/progress.stet, src/returns.stet, src/watch_list.stet
  only src/privacy may use src/state.State.with_diaries_of
  // No reminder is mailed unless a clerk chases.
  only src/chasing may use src/chase_mail.queue
  // So that the rules in src/state.stet are proved of every change.
  nobody may use saved_state.Tx.skip_proof

// The sites that the page may load from or send to. It checks each address against this as it runs (stet doc NEEDS, Pages).
limits site
  may connect to self
  // These give the date in UTC or on the device, and not in Japan.
  only share/calendar may use time.date
  nobody may use locale.local_date, locale.moment_date, locale.date_time
  // These close at Escape, whatever has been typed in them.
  only site/src/form_dialog may use widgets/dialog.AlertDialog, widgets/dialog.Dialog

ui site/
shared share/  // Both the server and the page may import these files, so anyone can read them.
