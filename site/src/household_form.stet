// The dialogs in which a household is added to the watch list, and edited.
import editing { Draft }
import icons { Icon }
import widgets/toasts
import ../../share/households { Household, ListedHousehold, max_spellings }
import ../../src/watch_list
import ./form_dialog { FormDialog, Warning, last_known }
import ./layout { Field }

pub view NewHouseholdDialog(on.close) {
  var draft = Draft<Household>.blank()

  <FormDialog form_id="new-household" aria-label="New household" on.close={on.close()}>
    <h2>"New household"</h2>
    <form
      id="new-household"
      edits={edit @draft}
      key={1}
      autocomplete="off"
      on.submit={
        await Server.watch_list.add(form)
        toasts.show("The household has been added.", kind: :success)
        await on.close()
      }
    >
      <HouseholdFields household={edit @draft} on.cancel={on.close()}/>
    </form>
  </FormDialog>
}

// `saved` is none once the household has been removed.
pub view EditHouseholdDialog(opened: ListedHousehold, saved: Household?, on.close) {
  live record = last_known(opened.household, saved)
  var draft = Draft.of(@record.value)

  <FormDialog form_id="edit-household" aria-label="Edit household" on.close={on.close()}>
    <h2>"Edit household"</h2>
    if saved is none {
      <Warning>"This household has been removed, so it can't be saved."</Warning>
    }
    <form
      id="edit-household"
      edits={edit @draft}
      key={opened.id}
      autocomplete="off"
      on.submit={
        await Server.watch_list.update(opened.id, form)
        await on.close()
      }
    >
      <HouseholdFields household={edit @draft} on.cancel={on.close()}/>
    </form>
  </FormDialog>
}

view HouseholdFields(edit household: Draft<Household>, on.cancel) {
  <Field label="Name" value={edit @household.name} required autofocus/>
  for i, _ in @household.spellings key i {
    <div class="spelling">
      <Field
        label="Other spelling {i + 1}"
        id="spelling-{i + 1}"
        value={edit @household.spellings[i]}
      />
      // The next spelling moves under the pointer, and a double click mustn't take that one too.
      <button
        type="button"
        class="ghost icon"
        aria-label="Remove spelling {i + 1}"
        on.click={if event.click_count <= 1 { _ = @household.spellings.remove(i) }}
      >
        <Icon name={icons.x}/>
      </button>
    </div>
  }
  if @household.spellings.size < max_spellings {
    <div>
      <button
        type="button"
        on.click={
          _ = @household.spellings.add()
          Window.focus("spelling-{@household.spellings.size}")
        }
      >
        <Icon name={icons.plus}/>"Add another spelling"
      </button>
    </div>
  }
  <Field label="Days between visits" value={edit @household.interval} inputmode="numeric"/>
  <div>
    <label>
      "Private note"
      <textarea rows="2" value={edit @household.note}></textarea>
    </label>
  </div>
  <footer>
    <button class="primary">"Save"</button>
    <button type="button" class="ghost" on.click={on.cancel()}>"Cancel"</button>
  </footer>
}
