// A commissioner's return for one month, where they check it and hand it in.
import calls
import icons { Icon }
import widgets/dialog
import widgets/toasts
import ../../share/totals { Line }
import ../../share/versions { ReturnMonth }
import ../../src/account
import ../../src/returns { OwnReturn }
import ./breakdown { Breakdown }
import ./dates { MonthStepper, day_of, month_name, month_title }
import ./layout { Shell }
import ./sheet { Figures, History, Seal, Sheet, StatusBadge, summary }

// `total` is the line whose entries are shown. Until one is chosen, that's the questioned one.
view ReturnScreen(month: ReturnMonth, edit total: Text = "") at "/returns/{month}" in Shell {
  live me = await Server.account.me()
  live own = await Server.returns.month(month)
  live latest = @own.offer.latest
  live questioned = @latest?.review?.question?.line
  live chosen = totals.line_with_slug(@total) else @questioned else Line.visits

  fn choose(line: Line) {
    @total = line.slug()
    Window.scroll_into_view("breakdown")
  }

  <title>"Return for {month_title(month)}"</title>
  <main class="flow">
    <header>
      <MonthStepper screen={:own_return} month={month} latest={@own.today.year_month()}/>
      <hgroup>
        <h1>"Return for {month_title(month)}"</h1>
        <p>"{@me.name} " <StatusBadge status={versions.status_of(@own.versions)}/></p>
      </hgroup>
      <Seal version={@latest}/>
      <button class="ghost wide-only" on.click={Window.print()}>
        <Icon name={icons.printer}/>"Print"
      </button>
      <HandInButton own={@own}/>
    </header>
    <Standing own={@own} chosen={@chosen} on.choose={choose(value)}/>
    <div class="return">
      <div class="card stack">
        <Sheet
          figures={columns_for(@own)}
          questioned={@questioned}
          chosen={@chosen}
          on.choose={choose(value)}
        />
      </div>
      <Breakdown own={@own} line={@chosen}/>
      <div class="stack"><History versions={@own.versions}/></div>
    </div>
  </main>
}

fn columns_for(own: OwnReturn) -> List<Figures> {
  diary = Figures { heading: "Diary now", totals: own.offer.totals }
  latest = own.offer.latest else return [diary]
  handed_in = Figures { heading: "Handed in", totals: latest.totals }
  if latest.totals == diary.totals { [handed_in] } else { [handed_in, diary] }
}

view HandInButton(own: OwnReturn) {
  live decision = calls.deciding_on(own.offer)
  live verb = match own.offer.latest {
    none => "Hand in"
    some(latest) if latest.totals == own.offer.totals => "Hand in unchanged"
    some(latest) if latest.status is :accepted => "Hand in a correction"
    some(_) => "Hand in again"
  }

  action hand_in() {
    skip if running

    question = "Hand in your return for {month_name(own.offer.month)}?"
    detail = "The ward office will receive {summary(own.offer.totals)}, and the count for each topic. It won't see your entries or notes."
    if await dialog.confirm(question, detail: detail, accept: "Send the totals") {
      await Server.returns.hand_in(@decision.seen)
      toasts.show("Your return has been handed in.", kind: :success)
    }
  }

  if own.obstacle is none {
    <button class="primary" on.click={hand_in()}><Icon name={icons.send}/>{@verb}</button>
  }
}

// Says where the return stands, and what to do next.
view Standing(own: OwnReturn, chosen: Line, on.choose: Line) {
  if own.offer.latest is some(latest) {
    has_changed = latest.totals != own.offer.totals
    if latest.review is some(review) and review.question is some(question) {
      <div class="alert warning standing" role="status" tabindex="-1">
        <strong>"{review.clerk} has a question about {question.line.label()}"</strong>
        <q>{question.message}</q>
        if has_changed {
          <p>"Your diary now has different totals. Hand them in when you're ready."</p>
        } else if chosen != question.line {
          <p>
            <button on.click={on.choose(question.line)}>
              "Show the entries behind {question.line.label()}"
            </button>
          </p>
        } else {
          <p>
            "Correct the entries below if they're wrong. If they're right, hand the return in unchanged."
          </p>
        }
      </div>
    } else if has_changed {
      <p class="alert warning standing" role="status">
        "Your diary has changed since {day_of(latest.handed_in_at)}. The ward office still has the totals that you handed in then."
      </p>
    } else if latest.status is :waiting {
      <p class="alert standing" role="status">
        "The ward office has these totals, and will accept them or ask about one."
      </p>
    }
  } else if own.obstacle is some(obstacle) {
    <p class="alert standing" role="status">"These are your totals so far. {obstacle.message}"</p>
  } else {
    <p class="alert standing" role="status">
      "The month is over. Check these totals, and hand them in."
    </p>
  }
}
