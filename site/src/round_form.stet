// The dialog in which a round is ticked off and written.
import editing { Draft }
import time { Date }
import widgets/toasts
import ../../share/activity { DiaryDate, Topic }
import ../../share/entries { Note }
import ../../share/households { Name, Watched }
import ../../share/rounds { Outcome, Round, Stop, list_has_changed }
import ../../src/diary
import ./dates { day_title }
import ./form_dialog { FormDialog }
import ./layout { Field }

data Ticks { date: DiaryDate, doors: List<Door> }

// It has a visit while it's ticked.
data Door { key id: Text, visit: Visit? = none }
data Visit { outcome: Outcome = :seen, note: Note = "" }

pub view RoundDialog(rows: [Watched], today: Date, on.close) {
  // These don't follow the list, so no row moves or changes its name under a tick.
  var opened = Ticks { date: today, doors: rows.map(row => Door { id: row.id }) }
  var names = Map.of(rows, row => (row.id, row.household.name))
  var draft = Draft<Ticks>.blank().preset((edit new) => new.set(@opened))
  live listed = Map.of(rows, row => (row.id, row))
  live ticked = @draft.doors.count(door => door.visit.is_on())

  fn save(ticks: Ticks) {
    stops = ticks.doors.filter_map(door => stop_at(door, @names[door.id]))
    await Server.diary.add_round(Round { date: ticks.date, stops }) catch refusal {
      // The refusal has given the new names, so the next press goes by those.
      if refusal.code == list_has_changed {
        for id, row in @listed { @names[id] = row.household.name }
      }

      fail refusal
    }

    written = stops.size.with_noun("entry", "entries")
    toasts.show("{written} written for {day_title(ticks.date)}.", kind: :success)
    await on.close()
  }

  <FormDialog form_id="round" aria-label="Write a round" class="round" on.close={on.close()}>
    <h2>"Write a round"</h2>
    <form id="round" edits={edit @draft} key={1} autocomplete="off" on.submit={await save(form)}>
      <Field label="Date" type="date" value={edit @draft.date} required/>
      <ul class="doors">
        for i, door in @opened.doors {
          <li>
            <label class="door">
              <input
                type="checkbox"
                aria-label={@names[door.id]}
                checked={edit @draft.doors[i].visit}
              />
              <span>{@names[door.id]}</span>
              if @listed.get(door.id)?.is_due(today) == true {
                <span class="badge due">"Due"</span>
              }
            </label>
            if not @listed.has(door.id) {
              <p class="remark">"Removed from your list, so leave it unticked."</p>
            }
            if @draft.doors[i].visit.is_on() {
              <VisitFields name={@names[door.id]} visit={edit @draft.doors[i].visit}/>
            }
          </li>
        }
      </ul>
      <footer>
        <button class="primary">"Save"</button>
        <button type="button" class="ghost" on.click={on.close()}>"Cancel"</button>
        <span class="muted" role="status">"{@ticked} ticked"</span>
      </footer>
    </form>
  </FormDialog>
}

fn stop_at(door: Door, name: Name) -> Stop? {
  visit = try door.visit
  Stop { household_id: door.id, name, outcome: visit.outcome, note: visit.note }
}

view VisitFields(name: Str, edit visit: Draft<Visit?>) {
  <div class="visit">
    <select aria-label="Visit to {name}" value={edit @visit.outcome}>
      <option value="seen">"Seen"</option>
      <option value="no_answer">"No answer"</option>
      <option value="consulted">"Seen with a consultation"</option>
    </select>
    if @visit.outcome.consulted.is_on() {
      <select aria-label="Topic for {name}" value={edit @visit.outcome.consulted} required>
        <option value="">"Choose a topic"</option>
        for topic in Topic.all key topic { <option value={topic}>{topic.label}</option> }
      </select>
    }
    <textarea
      rows="1"
      aria-label="Note for {name}"
      placeholder="Private note"
      value={edit @visit.note}
    ></textarea>
  </div>
}
