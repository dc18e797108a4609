// The dialog in which entries are written, one after another.
import calls
import editing { Draft }
import form_state
import time { Date, YearMonth }
import widgets/toasts
import ../../share/entries { Entry }
import ../../src/diary
import ./dates { day_title }
import ./earlier_tries { earlier_tries }
import ./entry_fields { EntryFields }
import ./form_dialog { FormDialog, Warning }

const change_not_saved =
  "Your later change wasn't saved. Press Cancel, and edit the entry in your diary."

// `on.written` gives the entry's month, when the dialog is about to close.
pub view NewEntryDialog(date: Date, on.written: YearMonth, on.close) {
  // On a round of visits, each entry begins with the date of the one before.
  var first_date = date
  var wants_another = false
  var has_just_added = false
  var draft = Draft<Entry>.blank().preset((edit new) => {
    new.activity.date.set(@first_date)
    new.activity.kind.set(:visit)
  })

  live tries = earlier_tries()

  // The next form takes no typing until it has come. If she has pressed anything meanwhile, no
  // field gets the focus, since her keys may be meant for another.
  live is_waiting = @wants_another and not Server.diary.add.pending.is_empty()
  var has_gone_on = false

  fn write(entry: Entry) -> Date {
    if @tries.written() is some(written) {
      if entry != written { fail calls.invalid(change_not_saved) }
      return entry.activity.date
    }

    await Server.diary.add(entry, @tries.form_id) catch error {
      @tries.look()
      fail error
    }
  }

  <FormDialog
    form_id="new-entry"
    aria-label="New entry"
    class="entry-dialog"
    on.close={on.close()}
    on.pointerdown={if @is_waiting { @has_gone_on = true }}
    on.keydown={if @is_waiting { @has_gone_on = true }}
  >
    <h2>"New entry"</h2>

    // It takes the focus out of the form, which would hold her keys and enter them afterwards.
    if @is_waiting {
      <p class="alert saving" role="status" tabindex="-1" autofocus>
        "Saving. Please wait before typing."
      </p>
    }
    if @tries.written() is not none {
      <Warning>"This entry has been written, and won't be written again."</Warning>
    }

    // Each entry has a new form, which takes the focus and forgets the last one's tries.
    <form
      id="new-entry"
      edits={edit @draft}
      key={@tries.form_id}
      autocomplete="off"
      on.submit={
        if @has_just_added and not @wants_another and not form_state.is_dirty("new-entry") {
          toasts.show("Nothing more was written.")
          return await on.written(@first_date.year_month())
        }

        @has_just_added = false
        @has_gone_on = false
        @first_date = await write(form)
        @tries.start_afresh()
        @has_just_added = true
        toasts.show("Written for {day_title(@first_date)}.", kind: :success)
        form.reset()
        if not @wants_another { await on.written(@first_date.year_month()) }
      }
    >
      <fieldset class="entry-fields" disabled={@is_waiting}>
        <EntryFields entry={edit @draft} takes_focus={not @has_gone_on}/>
      </fieldset>
      <footer>
        <button class="primary" on.click={@wants_another = false}>"Save"</button>
        <button on.click={@wants_another = true}>"Save and add another"</button>
        <button type="button" class="ghost" on.click={on.close()}>"Cancel"</button>
      </footer>
    </form>
  </FormDialog>
}
