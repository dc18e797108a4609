// The dialog in which a round is ticked off and written.
import editing { Draft }
import time { Date }
import widgets/toasts
import ../../share/activity { DiaryDate, Topic }
import ../../share/entries { Entry, Note }
import ../../share/households { Name, Watched }
import ../../share/rounds { Outcome, Round, Stop, list_has_changed }
import ../../src/diary
import ./dates { day_title }
import ./earlier_tries { earlier_tries }
import ./form_dialog { FormDialog }
import ./layout { Field }

data Ticks { date: DiaryDate, doors: List<Door> }

// It has a visit while it's ticked.
data Door { key id: Text, visit: Visit? = none }
data Visit { outcome: Outcome = :seen, note: Note = "" }

pub view RoundDialog(rows: [Watched], today: Date, on.close) {
  // These don't follow the list, so no row moves or changes its name under a tick.
  var opened = Ticks { date: today, doors: rows.map(row => Door { id: row.id }) }
  var names = Map.of(rows, row => (row.id, row.household.name))
  var draft = Draft<Ticks>.blank().preset((edit new) => new.set(@opened))
  live listed = Map.of(rows, row => (row.id, row))
  live ticked = @draft.doors.count(door => door.visit.is_on())
  live tries = earlier_tries()

  // Whether the form now has something else for a household that an earlier try wrote.
  fn is_altered(i: Int) -> Bool {
    written = @tries.written(@opened.doors[i].id) else return false
    (some(door), some(date)) = (@draft.doors[i].value(), @draft.date.value()) else return true
    stop = stop_at(door, @names[door.id]) else return true
    Entry { ..stop.entry_on(date), who: written.who } != written
  }

  fn save(ticks: Ticks) {
    unwritten = ticks.doors.filter(door => @tries.written(door.id) is none)
    stops = unwritten.filter_map(door => stop_at(door, @names[door.id]))
    if stops.is_empty() and unwritten.size < ticks.doors.size {
      toasts.show("Nothing more was written.")
    } else {
      await write(Round { date: ticks.date, stops })
    }

    if any i in 0..ticks.doors.size { is_altered(i) } {
      toasts.show(
        "Your change to a visit that was already written wasn't saved. Edit it in your diary.",
        kind: :warning,
        duration: 0s,
      )
    }

    await on.close()
  }

  fn write(round: Round) {
    await Server.diary.add_round(round, @tries.form_id) catch refusal {
      @tries.ask_what_was_saved()

      // The refusal has given the new names, so the next press goes by those.
      if refusal.code == list_has_changed {
        for id, row in @listed { @names[id] = row.household.name }
      }

      fail refusal
    }

    written = round.stops.size.with_noun("entry", "entries")
    toasts.show("{written} written for {day_title(round.date)}.", kind: :success)
  }

  <FormDialog form_id="round" aria-label="Write a round" class="round" on.close={on.close()}>
    <h2>"Write a round"</h2>
    <form id="round" edits={edit @draft} key={1} autocomplete="off" on.submit={await save(form)}>
      <Field label="Date" type="date" value={edit @draft.date} required/>
      <ul class="doors">
        for i, door in @opened.doors {
          is_written = @tries.written(door.id) is not none
          <li>
            <label class="door">
              <input
                type="checkbox"
                aria-label={@names[door.id]}
                checked={edit @draft.doors[i].visit}
              />
              <span>{@names[door.id]}</span>
              if is_written {
                <span class="badge success">"Written"</span>
              } else if @listed.get(door.id)?.is_due(today) == true {
                <span class="badge due">"Due"</span>
              }
            </label>
            if is_altered(i) {
              <p class="remark" role="alert">
                "Your later change wasn't saved. Edit this visit in your diary."
              </p>
            } else if not is_written and not @listed.has(door.id) {
              <p class="remark">"Removed from your list, so leave it unticked."</p>
            }
            if @draft.doors[i].visit.is_on() {
              <VisitFields name={@names[door.id]} visit={edit @draft.doors[i].visit}/>
            }
          </li>
        }
      </ul>
      <footer>
        <button class="primary">"Save"</button>
        <button type="button" class="ghost" on.click={on.close()}>"Cancel"</button>
        <span class="muted" role="status">"{@ticked} ticked"</span>
      </footer>
    </form>
  </FormDialog>
}

fn stop_at(door: Door, name: Name) -> Stop? {
  visit = try door.visit
  Stop { household_id: door.id, name, outcome: visit.outcome, note: visit.note }
}

view VisitFields(name: Str, edit visit: Draft<Visit?>) {
  <div class="visit">
    <select aria-label="Visit to {name}" value={edit @visit.outcome}>
      <option value="seen">"Seen"</option>
      <option value="no_answer">"No answer"</option>
      <option value="consulted">"Seen with a consultation"</option>
    </select>
    if @visit.outcome.consulted.is_on() {
      <select aria-label="Topic for {name}" value={edit @visit.outcome.consulted} required>
        <option value="">"Choose a topic"</option>
        for topic in Topic.all key topic { <option value={topic}>{topic.label}</option> }
      </select>
    }
    <textarea
      rows="1"
      aria-label="Note for {name}"
      placeholder="Private note"
      value={edit @visit.note}
    ></textarea>
  </div>
}
