// The diary entries behind one total.
import icons { Icon }
import time { YearMonth }
import ../../share/activity { Activity }
import ../../share/entries { DiaryEntry }
import ../../share/totals { Line }
import ../../share/traces { Trace, counted_under, counts_in, uncounted_under }
import ../../src/returns { OwnReturn }
import ./dates { day_title }
import ./entry_list { Day, EntryDays, EntryHeading, EntryRow, KindIcon }
import ./new_entry { NewEntryDialog }

pub view Breakdown(own: OwnReturn, line: Line) {
  live month = own.offer.month
  live counted = counted_under(own.traces, line)
  live added = uncounted_under(own.traces, line, @month)
  live total = (own.offer.latest?.totals else own.offer.totals).on(line)
  var is_writing = false

  <section id="breakdown" class="stack breakdown" aria-label="Entries behind the total">
    <header>
      <hgroup>
        <h2>"{line.label()}: {@total}"</h2>
        <p>
          if own.offer.latest is none {
            "These entries make up the total."
          } else {
            "These entries made up the total that you handed in."
          }
          if line is :active_days { " Each date counts once." }
          " Press another total to see its entries."
        </p>
      </hgroup>
      if @month.first_day() <= own.today {
        <button on.click={@is_writing = true}><Icon name={icons.plus}/>"New entry"</button>
      }
    </header>
    <div class="diary making-up">
      if @total == 0 { <p class="empty">"No entry counts towards this total."</p> }
      if own.offer.latest is none {
        <EntryDays entries={@added}/>
      } else {
        <CountedDays traces={@counted} line={line} month={@month}/>
      }
    </div>
    if own.offer.latest is not none and not @added.is_empty() {
      <h3>"In your diary now, but not in what you handed in"</h3>
      <div class="diary added"><EntryDays entries={@added}/></div>
    }
  </section>
  if @is_writing {
    <NewEntryDialog
      date={min(own.today, @month.last_day())}
      on.close={@is_writing = false}
      on.written={@is_writing = false}
    />
  }
}

// Each entry stays under the date that it had when it was counted.
view CountedDays(traces: [Trace], line: Line, month: YearMonth) {
  live dates = Set.of(traces.filter_map(trace => trace.counted?.date).sorted())

  for date in @dates key date {
    <Day date={date}>
      for trace in traces if trace.counted?.date == date {
        counted = trace.counted else continue
        if trace.current is some(entry) {
          <EntryRow row={DiaryEntry { id: trace.id, entry }} counted_as={counted}>
            if entry.activity != counted {
              <p class="remark">{change_remark(entry.activity, line, month)}</p>
            }
          </EntryRow>
        } else {
          <DeletedRow counted={counted}/>
        }
      }
    </Day>
  }
}

fn change_remark(now: Activity, line: Line, month: YearMonth) -> Text {
  topic = if now.topic is some(chosen) { " ({chosen.label})" } else { "" }
  effect = if counts_in(now, line, month) {
    "It still counts here."
  } else {
    "It no longer counts here."
  }

  "Changed since to {now.kind.label}{topic} on {day_title(now.date)}. {effect}"
}

view DeletedRow(counted: Activity) {
  <li class="entry deleted">
    <KindIcon kind={counted.kind}/>
    <div>
      <EntryHeading activity={counted} who=""/>
      <p class="remark">"Deleted from your diary since."</p>
    </div>
  </li>
}
