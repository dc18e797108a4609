// One commissioner's return, as the ward office sees it.
import calls { Seen }
import icons { Icon }
import widgets/dialog
import widgets/toasts
import ../../share/calendar
import ../../share/totals { all_lines }
import ../../share/versions { Message, ReturnMonth, Version }
import ../../src/review { Case, WardReturn }
import ../../src/ward { Waiting }
import ./dates { month_name, month_title }
import ./layout { Shell }
import ./sheet { Figures, History, Seal, Sheet, StatusBadge, summary }

view ReviewScreen(month: ReturnMonth, id: Text) at "/ward/{month}/{id}" in Shell {
  live shown = await Server.review.one(id, month)
  live queue = await Server.ward.waiting()
  live can_answer = await Server.review.can_answer(id)

  <title>"{@shown.name}, {month_title(month)}"</title>
  <main class="flow">
    <nav class="row" aria-label="Other returns">
      <a href="/ward?month={month}">
        <Icon name={icons.arrow_left}/>"All returns for {month_title(month)}"
      </a>
      if next_after(@queue, month, id) is some(next) {
        <a class="end" href="/ward/{next.month}/{next.commissioner_id}">
          "Next waiting return"<Icon name={icons.arrow_right}/>
        </a>
      }
    </nav>
    <header>
      <hgroup>
        <h1>{@shown.name}</h1>
        <p>
          "Return for {month_title(month)} "
          <StatusBadge status={versions.status_of(@shown.versions)}/>
        </p>
      </hgroup>
      <Seal version={@shown.versions.last()}/>
      <button class="ghost wide-only" on.click={Window.print()}>
        <Icon name={icons.printer}/>"Print"
      </button>
    </header>
    if @shown.versions.last() is some(latest) {
      compared = to_compare_with(latest, @shown.versions)
      if latest.status is not :accepted and not compared.is_empty() {
        <div class="alert standing" role="status">
          for earlier in compared { <p>{what_changed(earlier, latest)}</p> }
        </div>
      }
      <div class="with-aside review">
        <div class="card stack">
          <Sheet
            figures={columns_for(@shown, latest, month)}
            questioned={latest.review?.question?.line}
          />
        </div>
        <aside class="stack">
          is_questioned = latest.status is :questioned
          case = Case { commissioner_id: id, month, number: latest.number, is_questioned }
          if latest.status is :waiting {
            <DecisionCard case={case} latest={latest} can_answer={@can_answer}/>
          } else if is_questioned {
            <AfterAllCard case={case} latest={latest}/>
          }
          <History versions={@shown.versions}/>
        </aside>
      </div>
    } else {
      <p class="empty">"{@shown.name} hasn't handed in this month's return."</p>
    }
  </main>
}

// Goes round the queue, so that a clerk who skips a return still reaches all the others.
fn next_after(queue: [Waiting], month: ReturnMonth, id: Str) -> Waiting? {
  others = queue.filter(it => it.month != month or it.commissioner_id != id)
  later =
    others.first_where(it => it.month > month or (it.month == month and it.commissioner_id > id))
  if later is none { others.first() } else { later }
}

// The last version that a clerk decided, and then the last that was accepted, if that's another.
fn to_compare_with(latest: Version, all: [Version]) -> List<Version> {
  decided = all.filter(it => it.number < latest.number and it.review is not none)
  wanted = [decided.last()?.number, decided.last_where(it => it.status is :accepted)?.number]
  decided.filter(it => wanted.has(it.number)).reversed()
}

fn what_changed(earlier: Version, latest: Version) -> Text {
  line = earlier.review?.question?.line
    else return "This corrects version {earlier.number}, which was accepted."

  (was, now) = (earlier.totals.on(line), latest.totals.on(line))
  if was == now {
    "{line.label()} was questioned, and has been handed in unchanged, as {now}."
  } else {
    "{line.label()} was questioned, and has been changed from {was} to {now}."
  }
}

fn columns_for(shown: WardReturn, latest: Version, month: ReturnMonth) -> List<Figures> {
  var columns: List<Figures> = [Figures { heading: "Handed in", totals: latest.totals }]
  for earlier in to_compare_with(latest, shown.versions) {
    columns.push(Figures { heading: "Version {earlier.number}", totals: earlier.totals })
  }

  if shown.month_before is some(before) {
    previous = calendar.month_before(month)
    columns.push(Figures { heading: month_name(previous), totals: before, is_background: true })
  }

  columns
}

fn accept(seen: Seen<Case>) {
  await Server.review.accept(seen)
  toasts.show("The return has been accepted.", kind: :success)
}

fn confirm_accepting(version: Version) -> Bool {
  detail = "The ward's figures will count {summary(version.totals)}."
  await dialog.confirm("Accept this return?", detail: detail, accept: "Accept the totals")
}

view DecisionCard(case: Case, latest: Version, can_answer: Bool) {
  live decision = calls.deciding_on(case)
  var is_asking = false

  action ask(total: Text, message: Message) {
    skip if running

    line = totals.line_with_slug(total) else fail calls.invalid("Choose a total.", field: "total")
    await Server.review.question(@decision.seen, line, message)
    toasts.show("Your question has been sent.", kind: :success)
  }

  <div class="card stack decision">
    if @is_asking {
      <h2>"Question one total"</h2>
      if not can_answer {
        <p class="alert warning" role="alert">
          "They can't answer, because their account is disabled or they're now a clerk. You can still send a question, and accept the return later."
        </p>
      }
      // A question may name a resident.
      <form key={case.commissioner_id} autocomplete="off" data-never-store="" on.submit={ask(form)}>
        <div>
          <label>
            "Which total?"
            <select name="total" required autofocus>
              <option value="">"Choose one"</option>
              for line in all_lines key line {
                <option value={line.slug()}>"{line.label()}: {latest.totals.on(line)}"</option>
              }
            </select>
          </label>
        </div>
        <div>
          <label>"Your question" <textarea name="message" rows="3" required></textarea></label>
        </div>
        <footer>
          <button class="primary">"Send question"</button>
          <button type="button" class="ghost" on.click={@is_asking = false}>"Cancel"</button>
        </footer>
      </form>
    } else {
      <h2>"Do these totals look right?"</h2>
      <div class="row">
        <button
          class="primary"
          on.click={if await confirm_accepting(latest) { await accept(@decision.seen) }}
        >
          <Icon name={icons.stamp}/>"Accept"
        </button>
        <button on.click={@is_asking = true}>"Question a total"</button>
      </div>
      <small class="muted">
        "If you question one, the commissioner is shown the diary entries behind it. You never see those."
      </small>
    }
  </div>
}

view AfterAllCard(case: Case, latest: Version) {
  live decision = calls.deciding_on(case)

  <div class="card stack decision">
    <h2>"The question hasn't been answered"</h2>
    <div class="row">
      <button on.click={if await confirm_accepting(latest) { await accept(@decision.seen) }}>
        <Icon name={icons.stamp}/>"Accept after all"
      </button>
    </div>
    <small class="muted">"Accepting is final. The question stays in the history."</small>
  </div>
}
