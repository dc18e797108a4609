// A dialog around a form. It asks before Escape, Back or a reload loses what has been typed.
// Draw it from a screen, and never from a row, which someone else's change can take away.
import calls
import form_state
import router
import widgets/dialog

const question = "Discard what you've typed?"

// `form_id` is the id of the form among its children.
pub view FormDialog(form_id: Str, on.close, children: view(), ...dialog) {
  live has_typing = form_state.is_dirty(form_id)

  task ask_before_leaving {
    run while @has_typing

    await router.ask_before_leaving(question)
  }

  action close() {
    skip if running

    if @has_typing {
      is_sure = await dialog.confirm(
        question,
        accept: "Discard",
        decline: "Keep writing",
        is_destructive: true,
      )
      if not is_sure { return }
    }

    await on.close()
  }

  <dialog.AlertDialog on.close={close()} ...>children()</dialog.AlertDialog>
}

// The record that a dialog edits. `opened` is how it was when the dialog opened, and `saved` is how
// it is now, or none if it has been removed or hasn't come yet. The form then stays as it was.
pub helper last_known<T: Owned + Copy + Equal>(opened: T, saved: T?) {
  live kept = calls.keep_previous(saved)
  pub live value: T = @kept.value else opened
}

// Says what has happened behind a dialog since it opened.
pub view Warning(children: view()) { <p class="alert warning" role="alert">children()</p> }
