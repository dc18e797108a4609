// Plays generated steps on the server and on plain lists, and compares all that each person is then
// sent. The proofs would pass a server that refused everything, and this wouldn't.
import time { YearMonth }
import server/scenarios { TestClient, checkpoint, kill, move_clock, start, wait }
import ../../share/activity { Kind, Topic }
import ../../share/entries { DiaryEntry, Entry }
import ../../share/totals { Line, Totals }
import ../../share/traces
import ../../share/versions { Status }
import ../account { signed_in }
import ../chasing { chase_month, chased }
import ../diary {
  correct, entries_of, entry_on, erase, february, january, stop_at, write, write_round,
}
import ../main { play }
import ../people { appointed }
import ../progress
import ../returns { hand_in_month, return_of }
import ../review { accept_month, question_month }
import ../support/mail { mails, reminded }
import ../ward
import ../watch_list { watch }

// There are few of each, so that steps often meet.
type Person = ann | bo
type Month = jan | feb

table Day | date: Str {
  jan_31  | "2027-01-31"
  feb_1   | "2027-02-01"
  feb_28  | "2027-02-28"
}

table Deed     | kind: Kind               | topic: Topic? | marks: Str {
  visit        | :visit                   | none          | "visits"
  no_answer    | :visit                   | none          | "visits"
  health_visit | :visit_with_consultation | :health       | "visits consultations health"
  work_call    | :consultation            | :work         | "consultations work"
  meeting      | :meeting                 | none          | ""
}

const lines: List<Line> = [:visits, :consultations, :topic(:health), :topic(:work), :active_days]

type Step =
  | write(Day, Deed)
  | round(Day)
  | change_oldest(Day, Deed)
  | delete_oldest
  | hand_in(Month)
  | decide(Month, is_accepted: Bool)
  | chase(Month, is_next_day: Bool)
  | crash

type Steps = List<(Person, Step)> where it.size <= 10

// ## The model, which uses none of the app's counting

// Each line of a diary has a name of its own.
data Jotting { name: Text, day: Day, deed: Deed }
data Sheet { month: Month, jottings: List<Jotting>, status: Status, was_questioned: Bool = false }

// `chases` has a month, and the day of March on which it was chased.
data Desk { diary: List<Jotting> = [], sheets: List<Sheet> = [], chases: List<(Month, Int)> = [] }

fn Desk.written_in(self, month: Month) -> List<Jotting> {
  @diary.filter(it => it.day.name.starts_with(month.name))
}

fn Desk.sheets_for(self, month: Month) -> List<Sheet> { @sheets.filter(it => it.month == month) }

fn behind(jottings: [Jotting], line: Line) -> List<Jotting> {
  jottings.filter(it => line is :active_days or it.deed.marks.contains(line.slug()))
}

fn figures_of(jottings: [Jotting]) -> List<Int> {
  lines.map(line => if line is :active_days {
    Day.all.count(day => jottings.any(it => it.day == day))
  } else {
    behind(jottings, line).size
  })
}

// The months with a question, then those whose diary no longer agrees, and then the missing ones.
fn Desk.reminders(self) -> List<(Month, Status)> {
  var asked = List<(Month, Status)>(), changed = List<(Month, Status)>()
  var missing = List<(Month, Status)>()
  for month in Month.all {
    match @sheets_for(month).last() {
      none => missing.push((month, :not_handed_in))
      some(sheet) if sheet.status is :questioned => asked.push((month, sheet.status))
      some(sheet) => if figures_of(sheet.jottings) != figures_of(@written_in(month)) {
        changed.push((month, sheet.status))
      }
    }
  }

  asked + changed + missing
}

// Returns whether they're chased. A reminder that comes from their diary isn't the clerk's to know.
fn Desk.chase(edit self, month: Month, day: Int) -> Bool {
  has_reminder = [Status.questioned, :not_handed_in].any(it => @reminders().has((month, it)))
  if not has_reminder or @chases.has((month, day)) { return false }
  @chases.push((month, day))
  true
}

// Takes a step, and returns whether it's allowed.
fn Desk.take_step(edit self, step: Step, name: Str) -> Bool {
  match step {
    :write(day, deed) => @diary.push(Jotting { name, day, deed })
    :round(day) => {
      @diary.push(Jotting { name: "{name}a", day, deed: :no_answer })
      @diary.push(Jotting { name: "{name}b", day, deed: :health_visit })
    }
    :change_oldest(day, deed) => if not @diary.is_empty() {
      @diary[0] = Jotting { name: @diary[0].name, day, deed }
    }
    :delete_oldest => if not @diary.is_empty() { _ = @diary.remove(0) }
    :hand_in(month) => {
      jottings = @written_in(month)
      if @sheets.find_last_where(it => it.month == month) is some(at) {
        is_same = figures_of(@sheets[at].jottings) == figures_of(jottings)
        if is_same and @sheets[at].status is not :questioned { return false }
        if @sheets[at].status is :waiting { @sheets[at].status = :replaced }
      }

      @sheets.push(Sheet { month, jottings, status: :waiting })
    }
    :decide(month, is_accepted) => {
      at = @sheets.find_last_where(it => it.month == month) else return false
      status = @sheets[at].status
      if status is :accepted or (status is :questioned and not is_accepted) { return false }
      @sheets[at].status = if is_accepted { :accepted } else { :questioned }
      if not is_accepted { @sheets[at].was_questioned = true }
    }
    :chase(_, _) | :crash => {}
  }

  true
}

// ## The server

fn Month.real(self) -> YearMonth {
  if self is :jan { january } else { february }
}

fn Jotting.entry(self) -> Entry {
  Entry { ..entry_on(@day.date, @deed.kind, @deed.topic, @name), no_answer: @deed is :no_answer }
}

fn read_off(figures: Totals) -> List<Int> { lines.map(line => figures.on(line)) }

fn oldest_entry(commissioner: TestClient) -> DiaryEntry? {
  (entries_of(commissioner, january) + entries_of(commissioner)).min_by(it => it.id[..])
}

fn send_step(commissioner: TestClient, id: Str, clerk: TestClient, step: Step, name: Str) -> Bool {
  {
    match step {
      :write(day, deed) => write(commissioner, Jotting { name, day, deed }.entry())
      :round(day) => {
        for door in ["a", "b"] { watch(commissioner, "{name}{door}") }
        write_round(commissioner, day.date, [
          stop_at(commissioner, "{name}a", :no_answer),
          stop_at(commissioner, "{name}b", :consulted(:health)),
        ])
      }
      :change_oldest(day, deed) => if oldest_entry(commissioner) is some(row) {
        correct(commissioner, row, Jotting { name: row.entry.who, day, deed }.entry())
      }
      :delete_oldest => if oldest_entry(commissioner) is some(row) { erase(commissioner, row) }
      :hand_in(month) => hand_in_month(commissioner, month.real())
      :decide(month, true) => accept_month(clerk, id, month.real())
      :decide(month, false) => question_month(clerk, id, :visits, month.real())
      :chase(_, _) => panic("a chase isn't one commissioner's step")
      :crash => {
        kill()
        start([])
      }
    }
  } catch refusal {
    expect refusal.kind is :invalid | :not_found
    return false
  }

  true
}

fn check_chase(edit desks: [Desk], clerk: TestClient, month: Month, day: Int) {
  var names = List<Text>()
  for person in Person.all {
    if desks[Int(person)].chase(month, day) { names.push(person.name) }
  }

  wait(2s)  // for any question's mail
  since = checkpoint()
  expect chase_month(clerk, month.real()) == names.size
  expect mails(since)
    == reminded(names, if month is :jan { "January 2027" } else { "February 2027" })
}

fn last_chased(desks: [Desk], month: Month) -> List<Text> {
  Person.all.filter_map(person => {
    (_, day) = try desks[Int(person)].chases.last_where(it => it.0 == month)
    "{person.name} 2027-03-{day.zero_pad(2)}"
  })
}

fn check_return(commissioner: TestClient, desk: Desk, month: Month) {
  (own, sheets) = (return_of(commissioner, month.real()), desk.sheets_for(month))
  expect read_off(own.offer.totals) == figures_of(desk.written_in(month))
  expect own.versions.map(it => (it.status, read_off(it.totals)))
    == sheets.map(it => (it.status, figures_of(it.jottings)))
  expect own.versions.map(it => (it.earlier_question else it.review)?.question is not none)
    == sheets.map(it => it.was_questioned)

  for line in lines {
    counted = behind(sheets.last()?.jottings else [], line)
    expect traces.counted_under(own.traces, line).map(it => (it.counted, it.current))
      == counted.map(
        was => (
          some(was.entry().activity),
          desk.diary.first_where(it => it.name == was.name)?.entry(),
        )
      )

    added =
      behind(desk.written_in(month), line).filter(now => counted.all(it => it.name != now.name))
    expect traces.uncounted_under(own.traces, line, month.real()).map(it => it.entry.who).sorted()
      == added.map(it => it.name).sorted()
  }
}

fn accepted_figures(desks: [Desk], months: [Month]) -> List<Int> {
  var jotted = List<List<Int>>()
  for desk in desks {
    for month in months {
      sheet = desk.sheets_for(month).last_where(it => it.status is :accepted) else continue
      jotted.push(figures_of(sheet.jottings))
    }
  }

  List.filled_by(lines.size, i => jotted.sum(it => it[i]))
}

// Both have a return for February, and Ann's is accepted, so that a few more steps can reach a
// correction. Bo's January is questioned.
const opening: List<(Person, Step)> = [
  (:ann, :write(:feb_1, :health_visit)),
  (:ann, :write(:feb_1, :visit)),
  (:ann, :hand_in(:feb)),
  (:ann, :decide(:feb, true)),
  (:bo, :write(:feb_28, :work_call)),
  (:bo, :hand_in(:feb)),
  (:bo, :hand_in(:jan)),
  (:bo, :decide(:jan, false)),
]

test "the server agrees with diaries and returns that are kept on paper" (steps: Steps)
    with scenarios {
  set_time_limit(5m)
  play(() => {
    (people, clerk) = ([appointed("ann"), appointed("bo")], signed_in("admin"))
    var desks = [Desk {}, Desk {}], day = 1
    for number, (person, step) in opening + steps {
      if step is :chase(month, is_next_day) {
        if is_next_day {
          move_clock(24h)
          day += 1
        }

        check_chase(edit desks, clerk, month, day)
        continue
      }

      ((commissioner, id), name) = (people[Int(person)], "Resident {number}")
      is_allowed = desks[Int(person)].take_step(step, name)
      expect send_step(commissioner, id, clerk, step, name) == is_allowed
    }

    for month in Month.all {
      for i in 0..2 { check_return(people[i].0, desks[i], month) }
      expect read_off(clerk.send(Server.ward.month(month.real())).totals)
        == accepted_figures(desks, [month])
      expect chased(clerk, month.real()) == last_chased(desks, month)
    }

    for i in 0..2 {
      expect people[i].0.send(Server.progress.to_do()).map(it => (it.month, it.status))
        == desks[i].reminders().map(((month, status)) => (month.real(), status))
    }

    expect read_off(clerk.send(Server.ward.year(2026)).totals) == accepted_figures(desks, Month.all)
    expect clerk.send(Server.ward.waiting()).size
      == desks.sum(desk => desk.sheets.count(it => it.status is :waiting))
  })
}
