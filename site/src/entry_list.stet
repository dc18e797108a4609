// Diary entries, as the diary, a search, a household and a return list them.
import calls
import icons { Icon }
import locale
import time { Date }
import widgets/dialog
import ../../share/entries { DiaryEntry, Entry }
import ../../src/diary
import ./dates { day_title, month_title }
import ./entry_editor { open_editor }
import ../../share/activity { Activity, Kind }

// One date's entries. Its children are list items.
pub view Day(date: Date, children: view()) {
  <section class="day" aria-label={locale.date(date, :long)}>
    <h3><b>"{date.day}"</b> " " <small>{locale.date(date, :short_weekday)}</small></h3>
    <ul>children()</ul>
  </section>
}

// The entries' dates, once each and in the order that they come.
fn dates_of(entries: [DiaryEntry]) -> List<Date> {
  var dates = List<Date>()
  for row in entries {
    if dates.last() != row.entry.activity.date { dates.push(row.entry.activity.date) }
  }

  dates
}

pub view EntryDays(entries: [DiaryEntry]) {
  for date in dates_of(entries) key date {
    <Day date={date}>
      for row in entries if row.entry.activity.date == date { <EntryRow row={row}/> }
    </Day>
  }
}

pub view EntryMonths(entries: [DiaryEntry]) {
  for month in Set.of(dates_of(entries).map(date => date.year_month())) key month {
    <h2><a href="/diary?month={month}">{month_title(month)}</a></h2>
    <div class="diary">
      <EntryDays entries={entries.filter(row => row.entry.activity.date.year_month() == month)}/>
    </div>
  }
}

// A return lists an entry as it was `counted_as`, with a remark as its child if that has changed.
pub view EntryRow(row: DiaryEntry, counted_as: Activity? = none, children: view() = view() {}) {
  live activity = counted_as else row.entry.activity
  live decision = calls.deciding_on(row)
  live title = describe(row.entry)

  action delete() {
    skip if running

    detail = "{@title}. A return that you've already handed in won't change."
    if await dialog.confirm(
      "Delete this entry?",
      detail: detail,
      accept: "Delete",
      is_destructive: true,
    ) {
      await Server.diary.delete(@decision.seen)
    }
  }

  <li class="entry" tabindex="-1">
    <KindIcon kind={@activity.kind}/>
    <div>
      <EntryHeading activity={@activity} who={row.entry.who} no_answer={row.entry.no_answer}/>
      if not row.entry.note.is_blank() {
        <p class="note">{row.entry.note}</p>
      }
      children()
    </div>
    <div class="entry-buttons">
      <button
        class="ghost icon"
        aria-label="Edit {@title}"
        data-tip="Edit"
        on.click={open_editor(row)}
      >
        <Icon name={icons.pencil}/>
      </button>
      <button class="ghost icon" aria-label="Delete {@title}" data-tip="Delete" on.click={delete()}>
        <Icon name={icons.trash_2}/>
      </button>
    </div>
  </li>
}

fn describe(entry: Entry) -> Text {
  name = if entry.who.is_blank() { entry.activity.kind.label } else { entry.who[..] }
  "{name} on {day_title(entry.activity.date)}"
}

pub view EntryHeading(activity: Activity, who: Str, no_answer: Bool = false) {
  <p class="entry-title">
    if who.is_blank() {
      <strong>{activity.kind.label}</strong>
    } else {
      <strong>{who}</strong> " " <span class="muted">{activity.kind.label}</span>
    }
    if activity.topic is some(topic) { " " <span class="badge primary">{topic.label}</span> }
    if no_answer { " " <span class="badge warning">"No answer"</span> }
  </p>
}

pub view KindIcon(kind: Kind) {
  live shape = match kind {
    :visit => icons.door_open
    :visit_with_consultation => icons.house_heart
    :consultation => icons.messages_square
    :service_contact => icons.phone
    :meeting => icons.users
    :training => icons.graduation_cap
    :community_work => icons.hand_heart
  }

  <span class="kind-icon" class.counted={kind.is_visit or kind.is_consultation}>
    <Icon name={@shape}/>
  </span>
}
