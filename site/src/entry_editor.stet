// The dialog in which an entry is corrected, from whichever screen lists it.
import editing { Draft }
import router
import widgets/toasts
import ../../share/entries { DiaryEntry }
import ../../src/diary
import ./entry_fields { EntryFields }
import ./form_dialog { FormDialog, Warning, last_known }

// The entry that's being edited, as it was when its dialog opened.
var being_edited: DiaryEntry? = none

pub fn open_editor(row: DiaryEntry) { @being_edited = row }

// `Shell` draws this for every list of entries, since a row can leave its list at any time.
pub view EntryEditor() {
  task close_on_leaving {
    restart on router.url

    @being_edited = none
  }

  if @being_edited is some(opened) {
    <EditEntryDialog key={opened.id} opened={opened} on.close={@being_edited = none}/>
  }
}

// It's lazy so that it stays out of the download that everyone starts with.
lazy view EditEntryDialog(opened: DiaryEntry, on.close) {
  live saved = Server.diary.entry_with_id(opened.id)
  live record = last_known(opened.entry, @saved)
  var draft = Draft.of(@record.value)

  <FormDialog
    form_id="edit-entry"
    aria-label="Edit entry"
    class="entry-dialog"
    on.close={on.close()}
  >
    <h2>"Edit entry"</h2>
    if @saved.failure?.kind == :not_found {
      <Warning>"This entry has been deleted, so it can't be saved."</Warning>
    }
    <form
      id="edit-entry"
      edits={edit @draft}
      key={opened.id}
      autocomplete="off"
      on.submit={
        await Server.diary.update(opened.id, form)
        toasts.show("Your diary has been changed.", kind: :success)
        await on.close()
      }
    >
      <EntryFields entry={edit @draft}/>
      <footer>
        <button class="primary">"Save"</button>
        <button type="button" class="ghost" on.click={on.close()}>"Cancel"</button>
      </footer>
    </form>
  </FormDialog>
}
