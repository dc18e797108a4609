// An entry's fields, which are the same for writing one and for correcting it.
import editing { Draft }
import widgets/combobox
import ../../share/activity { Kind, Topic }
import ../../share/entries { Entry, Who }
import ../../share/spelling { plain_name }
import ../../src/diary
import ./entry_list { KindIcon }
import ./form_dialog { Warning }

const max_suggestions = 6

pub view EntryFields(edit entry: Draft<Entry>, takes_focus: Bool = true) {
  live needs_topic = @entry.activity.kind.value()?.is_consultation else false
  live is_plain_visit = @entry.activity.kind.value() == :visit

  // Only another device's change can leave these. They stay in sight until she has chosen.
  live has_stray_topic = @entry.activity.topic.value() is not none and not @needs_topic
  live has_stray_mark = @entry.no_answer.value() == true and not @is_plain_visit
  var is_mark_wanted = false

  // This isn't in the kind's handler, since the mark may come from another device afterwards.
  task drop_mark {
    run while @has_stray_mark and not @is_mark_wanted

    @entry.no_answer.set(false)
  }

  <div class="date-and-who">
    <div><label>"Date" <input type="date" value={edit @entry.activity.date} required/></label></div>
    <WhoField who={edit @entry.who} takes_focus={takes_focus}/>
  </div>
  <fieldset class="kinds">
    <legend>"What did you do?"</legend>
    for kind in Kind.all key kind {
      <label>
        <input
          type="radio"
          value={kind}
          checked={edit @entry.activity.kind}
          on.change={
            @entry.activity.topic.switch(kind.is_consultation)
            if kind is not :visit { @is_mark_wanted = false }
          }
        />
        <KindIcon kind={kind}/>
        {kind.label}
      </label>
    }
  </fieldset>
  if @has_stray_topic or (@has_stray_mark and @is_mark_wanted) {
    <Warning>
      "This entry was changed on another device, and these choices don't go together."
    </Warning>
  }
  if @is_plain_visit or @has_stray_mark {
    <label>
      <input type="checkbox" checked={edit @entry.no_answer} on.change={@is_mark_wanted = checked}/>
      " No answer"
    </label>
  }
  if @needs_topic or @has_stray_topic {
    <div>
      <label>
        "Topic"
        <select value={edit @entry.activity.topic} required={@needs_topic}>
          <option value="">"Choose one"</option>
          for topic in Topic.all key topic { <option value={topic}>{topic.label}</option> }
        </select>
      </label>
      <small class="muted">"If you talked about several things, choose the main one."</small>
    </div>
  }
  <div><label>"Private note" <textarea rows="2" value={edit @entry.note}></textarea></label></div>
}

// Suggests names from the watch list and the diary once something has been typed.
view WhoField(edit who: Draft<Who>, takes_focus: Bool) {
  live known = Server.diary.names()
  live typed = Text(@who.text())
  live wanted = plain_name(@typed)
  live matches = (@known else []).filter(
    name => not @typed.is_blank() and name != @typed and plain_name(name).contains(@wanted)
  )

  <div>
    <label>
      "Who or where"
      <combobox.Combobox
        text={@typed}
        options={@matches[..min(@matches.size, max_suggestions)]}
        no_options=""
        form-part={edit @who}
        autofocus={takes_focus}
        on.input={editing.enter(edit @who, value)}
        on.pick={editing.enter(edit @who, value)}
      >
        view row(name) { {name} }
      </combobox.Combobox>
    </label>
  </div>
}
