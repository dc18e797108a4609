// The dialogs in which an entry is written and corrected.
import editing { Draft }
import time { Date, YearMonth }
import widgets/combobox
import widgets/toasts
import ../../share/activity { Kind, Topic }
import ../../share/entries { DiaryEntry, Entry, Who }
import ../../share/spelling { plain_name }
import ../../src/diary
import ./dates { day_title }
import ./entry_list { KindIcon }
import ./form_dialog { FormDialog }

const max_suggestions = 6

// `on.written` gives the entry's month, when the dialog is about to close.
pub view NewEntryDialog(date: Date, on.written: YearMonth, on.close) {
  // On a round of visits, each entry begins with the date of the one before.
  var first_date = date
  var wants_another = false
  var draft = Draft<Entry>.blank().preset((edit new) => {
    new.activity.date.set(@first_date)
    new.activity.kind.set(:visit)
  })

  <FormDialog form_id="new-entry" aria-label="New entry" class="entry-dialog" on.close={on.close()}>
    <h2>"New entry"</h2>
    <form
      id="new-entry"
      edits={edit @draft}
      key={1}
      autocomplete="off"
      on.submit={
        @first_date = await Server.diary.add(form)
        toasts.show("Written for {day_title(@first_date)}.", kind: :success)
        form.reset()
        if @wants_another {
          Window.focus("entry-who")
        } else {
          await on.written(@first_date.year_month())
        }
      }
    >
      <EntryFields entry={edit @draft}/>
      <footer>
        <button class="primary" on.click={@wants_another = false}>"Save"</button>
        <button on.click={@wants_another = true}>"Save and add another"</button>
        <button type="button" class="ghost" on.click={on.close()}>"Cancel"</button>
      </footer>
    </form>
  </FormDialog>
}

pub view EditEntryDialog(row: DiaryEntry, on.close) {
  var draft = Draft.of(row.entry)

  <FormDialog
    form_id="edit-entry"
    aria-label="Edit entry"
    class="entry-dialog"
    on.close={on.close()}
  >
    <h2>"Edit entry"</h2>
    <form
      id="edit-entry"
      edits={edit @draft}
      key={row.id}
      autocomplete="off"
      on.submit={
        await Server.diary.update(row.id, form)
        toasts.show("Your diary has been changed.", kind: :success)
        await on.close()
      }
    >
      <EntryFields entry={edit @draft}/>
      <footer>
        <button class="primary">"Save"</button>
        <button type="button" class="ghost" on.click={on.close()}>"Cancel"</button>
      </footer>
    </form>
  </FormDialog>
}

view EntryFields(edit entry: Draft<Entry>) {
  live has_topic = @entry.activity.kind.value()?.is_consultation else false
  live is_plain_visit = @entry.activity.kind.value() == :visit

  // This isn't in the kind's handler, since the kind or the mark may come from another device.
  task drop_mark {
    run while @entry.no_answer.value() == true and not @is_plain_visit

    @entry.no_answer.set(false)
  }

  <div class="date-and-who">
    <div><label>"Date" <input type="date" value={edit @entry.activity.date} required/></label></div>
    <WhoField who={edit @entry.who}/>
  </div>
  <fieldset class="kinds">
    <legend>"What did you do?"</legend>
    for kind in Kind.all key kind {
      <label>
        <input
          type="radio"
          value={kind}
          checked={edit @entry.activity.kind}
          on.change={@entry.activity.topic.switch(kind.is_consultation)}
        />
        <KindIcon kind={kind}/>
        {kind.label}
      </label>
    }
  </fieldset>
  if @is_plain_visit {
    <label><input type="checkbox" checked={edit @entry.no_answer}/> "No answer"</label>
  }
  if @has_topic {
    <div>
      <label>
        "Topic"
        <select value={edit @entry.activity.topic} required>
          <option value="">"Choose one"</option>
          for topic in Topic.all key topic { <option value={topic}>{topic.label}</option> }
        </select>
      </label>
      <small class="muted">"If you talked about several things, choose the main one."</small>
    </div>
  }
  <div><label>"Private note" <textarea rows="2" value={edit @entry.note}></textarea></label></div>
}

// Suggests names from the watch list and the diary once something has been typed.
view WhoField(edit who: Draft<Who>) {
  live known = Server.diary.names()
  live typed = Text(@who.text())
  live wanted = plain_name(@typed)
  live matches = (@known else []).filter(
    name => not @typed.is_blank() and name != @typed and plain_name(name).contains(@wanted)
  )

  <div>
    <label>
      "Who or where"
      <combobox.Combobox
        id="entry-who"
        text={@typed}
        options={@matches[..min(@matches.size, max_suggestions)]}
        no_options=""
        form-part={edit @who}
        autofocus
        on.input={editing.enter(edit @who, value)}
        on.pick={editing.enter(edit @who, value)}
      >
        view row(name) { {name} }
      </combobox.Combobox>
    </label>
  </div>
}
