// The dialog in which entries are written, one after another.
import calls
import editing { Draft }
import form_state
import time { Date, YearMonth }
import widgets/toasts
import ../../share/entries { Entry }
import ../../src/diary
import ./dates { day_title }
import ./earlier_tries { earlier_tries }
import ./entry_fields { EntryFields }
import ./form_dialog { FormDialog, Warning }

// Enter counts as Save.
type Button = save | add_another

// `on.written` gives the last entry's month, when the dialog is about to close.
pub view NewEntryDialog(date: Date, on.written: YearMonth, on.close) {
  live sitting = sitting_from(date)
  var draft = Draft<Entry>.blank().preset((edit new) => {
    new.activity.date.set(@sitting.date)
    new.activity.kind.set(:visit)
  })

  var pressed = Button.save
  live pause = typing_pause(@pressed is :add_another and not Server.diary.add.pending.is_empty())

  // After "Save and add another", Save on the untouched form only means that she has finished.
  fn is_only_finishing() -> Bool {
    @pressed is :save and @sitting.has_just_written and not form_state.is_dirty("new-entry")
  }

  <FormDialog
    form_id="new-entry"
    aria-label="New entry"
    class="entry-dialog"
    on.close={on.close()}
    on.pointerdown={@pause.notice_press()}
    on.keydown={@pause.notice_press()}
  >
    <h2>"New entry"</h2>

    // It takes the focus out of the form, which would hold her keys and enter them afterwards.
    if @pause.is_on {
      <p class="alert saving" role="status" tabindex="-1" autofocus>
        "Saving. Please wait before typing."
      </p>
    }
    if @sitting.is_already_written {
      <Warning>"This entry has been written, and won't be written again."</Warning>
    }

    // Each entry has a new form, which takes the focus.
    <form
      id="new-entry"
      edits={edit @draft}
      key={@sitting.form_id}
      autocomplete="off"
      on.submit={
        if is_only_finishing() {
          toasts.show("Nothing more was written.")
        } else {
          @sitting.begin_save()
          @pause.forget_presses()
          await @sitting.write(form)
          form.reset()
        }

        if @pressed is :save { await on.written(@sitting.date.year_month()) }
      }
    >
      <fieldset class="entry-fields" disabled={@pause.is_on}>
        <EntryFields entry={edit @draft} takes_focus={not @pause.was_interrupted}/>
      </fieldset>
      <footer>
        <button class="primary" on.click={@pressed = :save}>"Save"</button>
        <button on.click={@pressed = :add_another}>"Save and add another"</button>
        <button type="button" class="ghost" on.click={on.close()}>"Cancel"</button>
      </footer>
    </form>
  </FormDialog>
}

const change_not_saved =
  "Your later change wasn't saved. Press Cancel, and edit the entry in your diary."

// Writes the entries of one sitting at the dialog. Each begins with the date of the one before.
helper sitting_from(first_date: Date) {
  pub var date = first_date
  pub var has_just_written = false  // An entry has been written, and no save has begun since.
  live tries = earlier_tries()
  pub live form_id = @tries.form_id

  // The entry in the form was saved by a try whose reply was lost.
  pub live is_already_written = @tries.written() is not none

  // This isn't part of `write`, which is never reached if a field is refused.
  pub fn begin_save() { @has_just_written = false }

  pub fn write(entry: Entry) {
    @date = await save_once(entry)
    @tries.start_afresh()
    @has_just_written = true
    toasts.show("Written for {day_title(@date)}.", kind: :success)
  }

  fn save_once(entry: Entry) -> Date {
    if @tries.written() is some(written) {
      if entry != written { fail calls.invalid(change_not_saved) }
      return entry.activity.date
    }

    await Server.diary.add(entry, @tries.form_id) catch error {
      @tries.ask_what_was_saved()
      fail error
    }
  }
}

// The form takes no typing while "Save and add another" waits. If she presses anything meanwhile,
// no field of the next form gets the focus, since her keys may be meant for another.
helper typing_pause(is_waiting: Bool) {
  pub live is_on = is_waiting
  pub var was_interrupted = false

  pub fn notice_press() {
    if is_waiting { @was_interrupted = true }
  }

  pub fn forget_presses() { @was_interrupted = false }
}
