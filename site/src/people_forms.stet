// The dialogs in which the ward office invites someone, and edits their details.
import editing { Draft }
import time { YearMonth }
import widgets/dialog
import widgets/toasts
import ../../share/calendar
import ../../src/people { Person }
import ../../src/roles { Role }
import ./dates { month_title }
import ./layout { Field }

pub view InviteDialog(is_admin: Bool, on.close) {
  var role = Role.commissioner
  var this_month = calendar.today(Clock.now()).year_month()

  <dialog.AlertDialog aria-label="Invite someone" on.close={on.close()}>
    <h2>"Invite someone"</h2>
    <form
      on.submit={
        await Server.people.invite(@role, form)
        toasts.show("The invitation is on its way.", kind: :success)
        await on.close()
      }
    >
      <Field label="Their name" name="name" required autocomplete="off"/>
      <Field label="Their email" name="email" type="email" required autocomplete="off"/>
      if is_admin {
        <label>
          "Their role"
          <select value={edit @role}>
            for choice in Role.all key choice { <option value={choice}>{choice.name}</option> }
          </select>
        </label>
      }
      if @role is :commissioner {
        <Field label="Their district" name="district" autocomplete="off"/>
        <label>
          "First month to report"
          <select name="first_month" value="{@this_month}"><MonthOptions saved={none}/></select>
        </label>
      } else if @role is :admin {
        <p class="muted">"An admin can demote or disable any other admin, including you."</p>
      }
      <footer>
        <button class="primary">"Invite"</button>
        <button type="button" class="ghost" on.click={on.close()}>"Cancel"</button>
      </footer>
    </form>
  </dialog.AlertDialog>
}

pub view DetailsDialog(person: Person, on.close) {
  var draft = Draft.of(person.details)

  <dialog.AlertDialog aria-label="Edit details" on.close={on.close()}>
    <h2>"Edit details"</h2>
    <form
      edits={edit @draft}
      key={person.id}
      on.submit={
        await Server.people.update(person.id, form)
        await on.close()
      }
    >
      <Field label="Their name" value={edit @draft.name} required/>
      if person.role is :commissioner {
        <Field label="Their district" value={edit @draft.district}/>
        <label>
          "First month to report"
          <select value={edit @draft.first_month}>
            <option value="">"No returns are due"</option>
            <MonthOptions saved={person.details.first_month}/>
          </select>
        </label>
      }
      <footer>
        <button class="primary">"Save"</button>
        <button type="button" class="ghost" on.click={on.close()}>"Cancel"</button>
      </footer>
    </form>
  </dialog.AlertDialog>
}

// The months from two years ago to six months ahead, newest first, and any other that's `saved`.
// Not every browser has a picker for a month.
view MonthOptions(saved: YearMonth?) {
  var this_month = calendar.today(Clock.now()).year_month()
  live months = months_around(@this_month, saved)

  for month in @months key month { <option value="{month}">{month_title(month)}</option> }
}

fn months_around(middle: YearMonth, saved: YearMonth?) -> List<YearMonth> {
  var months = List<YearMonth>()
  for offset in -24..=6 { months.push(middle.plus_months(offset) else continue) }
  if saved is some(month) and not months.has(month) { months.push(month) }
  months.sorted().reversed()
}
