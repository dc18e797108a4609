// The dialogs in which an entry is written and corrected.
import calls
import editing { Draft }
import form_state
import router
import time { Date, YearMonth }
import widgets/combobox
import widgets/toasts
import ../../share/activity { Kind, Topic }
import ../../share/entries { DiaryEntry, Entry, Who }
import ../../share/spelling { plain_name }
import ../../src/diary
import ./dates { day_title }
import ./earlier_tries { earlier_tries }
import ./entry_list { KindIcon }
import ./form_dialog { FormDialog, Warning }

const max_suggestions = 6

const change_not_saved =
  "Your later change wasn't saved. Press Cancel, and edit the entry in your diary."

// `on.written` gives the entry's month, when the dialog is about to close.
pub view NewEntryDialog(date: Date, on.written: YearMonth, on.close) {
  // On a round of visits, each entry begins with the date of the one before.
  var first_date = date
  var wants_another = false
  var has_just_added = false
  var draft = Draft<Entry>.blank().preset((edit new) => {
    new.activity.date.set(@first_date)
    new.activity.kind.set(:visit)
  })

  live tries = earlier_tries()

  // The next form takes no typing until it has come. If she has pressed anything meanwhile, no
  // field gets the focus, since her keys may be meant for another.
  live is_waiting = @wants_another and not Server.diary.add.pending.is_empty()
  var has_gone_on = false

  fn write(entry: Entry) -> Date {
    if @tries.written() is some(written) {
      if entry != written { fail calls.invalid(change_not_saved) }
      return entry.activity.date
    }

    await Server.diary.add(entry, @tries.form_id) catch error {
      @tries.look()
      fail error
    }
  }

  <FormDialog
    form_id="new-entry"
    aria-label="New entry"
    class="entry-dialog"
    on.close={on.close()}
    on.pointerdown={if @is_waiting { @has_gone_on = true }}
    on.keydown={if @is_waiting { @has_gone_on = true }}
  >
    <h2>"New entry"</h2>

    // It takes the focus out of the form, which would hold her keys and enter them afterwards.
    if @is_waiting {
      <p class="alert saving" role="status" tabindex="-1" autofocus>
        "Saving. Please wait before typing."
      </p>
    }
    if @tries.written() is not none {
      <Warning>"This entry has been written, and won't be written again."</Warning>
    }

    // Each entry has a new form, which takes the focus and forgets the last one's tries.
    <form
      id="new-entry"
      edits={edit @draft}
      key={@tries.form_id}
      autocomplete="off"
      on.submit={
        if @has_just_added and not @wants_another and not form_state.is_dirty("new-entry") {
          toasts.show("Nothing more was written.")
          return await on.written(@first_date.year_month())
        }

        @has_just_added = false
        @has_gone_on = false
        @first_date = await write(form)
        @tries.start_afresh()
        @has_just_added = true
        toasts.show("Written for {day_title(@first_date)}.", kind: :success)
        form.reset()
        if not @wants_another { await on.written(@first_date.year_month()) }
      }
    >
      <fieldset class="entry-fields" disabled={@is_waiting}>
        <EntryFields entry={edit @draft} takes_focus={not @has_gone_on}/>
      </fieldset>
      <footer>
        <button class="primary" on.click={@wants_another = false}>"Save"</button>
        <button on.click={@wants_another = true}>"Save and add another"</button>
        <button type="button" class="ghost" on.click={on.close()}>"Cancel"</button>
      </footer>
    </form>
  </FormDialog>
}

// The entry that's being edited, as it was when its dialog opened.
var opened: DiaryEntry? = none

pub fn open_editor(row: DiaryEntry) { @opened = row }

// `Shell` draws this for every list of entries, since a row can leave its list at any time.
pub view EntryEditor() {
  task close_on_leaving {
    restart on router.url

    @opened = none
  }

  if @opened is some(row) {
    <EditEntryDialog key={row.id} row={row} on.close={@opened = none}/>
  }
}

// It's lazy so that it stays out of the download that everyone starts with.
lazy view EditEntryDialog(row: DiaryEntry, on.close) {
  live saved = Server.diary.entry_with_id(row.id)
  live last_known = calls.keep_previous(@saved)
  var draft = Draft.of(@last_known.value else row.entry)

  <FormDialog
    form_id="edit-entry"
    aria-label="Edit entry"
    class="entry-dialog"
    on.close={on.close()}
  >
    <h2>"Edit entry"</h2>
    if @saved.failure?.kind == :not_found {
      <Warning>"This entry has been deleted, so it can't be saved."</Warning>
    }
    <form
      id="edit-entry"
      edits={edit @draft}
      key={row.id}
      autocomplete="off"
      on.submit={
        await Server.diary.update(row.id, form)
        toasts.show("Your diary has been changed.", kind: :success)
        await on.close()
      }
    >
      <EntryFields entry={edit @draft}/>
      <footer>
        <button class="primary">"Save"</button>
        <button type="button" class="ghost" on.click={on.close()}>"Cancel"</button>
      </footer>
    </form>
  </FormDialog>
}

view EntryFields(edit entry: Draft<Entry>, takes_focus: Bool = true) {
  live needs_topic = @entry.activity.kind.value()?.is_consultation else false
  live is_plain_visit = @entry.activity.kind.value() == :visit

  // Only another device's change can leave these. They stay in sight until she has chosen.
  live has_stray_topic = @entry.activity.topic.value() is not none and not @needs_topic
  live has_stray_mark = @entry.no_answer.value() == true and not @is_plain_visit
  var is_mark_wanted = false

  // This isn't in the kind's handler, since the mark may come from another device afterwards.
  task drop_mark {
    run while @has_stray_mark and not @is_mark_wanted

    @entry.no_answer.set(false)
  }

  <div class="date-and-who">
    <div><label>"Date" <input type="date" value={edit @entry.activity.date} required/></label></div>
    <WhoField who={edit @entry.who} takes_focus={takes_focus}/>
  </div>
  <fieldset class="kinds">
    <legend>"What did you do?"</legend>
    for kind in Kind.all key kind {
      <label>
        <input
          type="radio"
          value={kind}
          checked={edit @entry.activity.kind}
          on.change={
            @entry.activity.topic.switch(kind.is_consultation)
            if kind is not :visit { @is_mark_wanted = false }
          }
        />
        <KindIcon kind={kind}/>
        {kind.label}
      </label>
    }
  </fieldset>
  if @has_stray_topic or (@has_stray_mark and @is_mark_wanted) {
    <Warning>
      "This entry was changed on another device, and these choices don't go together."
    </Warning>
  }
  if @is_plain_visit or @has_stray_mark {
    <label>
      <input type="checkbox" checked={edit @entry.no_answer} on.change={@is_mark_wanted = checked}/>
      " No answer"
    </label>
  }
  if @needs_topic or @has_stray_topic {
    <div>
      <label>
        "Topic"
        <select value={edit @entry.activity.topic} required={@needs_topic}>
          <option value="">"Choose one"</option>
          for topic in Topic.all key topic { <option value={topic}>{topic.label}</option> }
        </select>
      </label>
      <small class="muted">"If you talked about several things, choose the main one."</small>
    </div>
  }
  <div><label>"Private note" <textarea rows="2" value={edit @entry.note}></textarea></label></div>
}

// Suggests names from the watch list and the diary once something has been typed.
view WhoField(edit who: Draft<Who>, takes_focus: Bool) {
  live known = Server.diary.names()
  live typed = Text(@who.text())
  live wanted = plain_name(@typed)
  live matches = (@known else []).filter(
    name => not @typed.is_blank() and name != @typed and plain_name(name).contains(@wanted)
  )

  <div>
    <label>
      "Who or where"
      <combobox.Combobox
        text={@typed}
        options={@matches[..min(@matches.size, max_suggestions)]}
        no_options=""
        form-part={edit @who}
        autofocus={takes_focus}
        on.input={editing.enter(edit @who, value)}
        on.pick={editing.enter(edit @who, value)}
      >
        view row(name) { {name} }
      </combobox.Combobox>
    </label>
  </div>
}
