// The dialogs in which the ward office invites someone, and edits their details.
import editing { Draft }
import time { YearMonth }
import widgets/toasts
import ../../share/calendar
import ../../src/people { Details, Person }
import ../../src/roles { Role }
import ./dates { month_title }
import ./form_dialog { FormDialog, Warning, last_known }
import ./layout { Field }

pub view InviteDialog(is_admin: Bool, on.close) {
  var role = Role.commissioner
  var this_month = calendar.today(Clock.now()).year_month()
  var draft = Draft<Details>.blank().preset((edit new) => new.first_month.set(@this_month))

  <FormDialog form_id="invitation" aria-label="Invite someone" on.close={on.close()}>
    <h2>"Invite someone"</h2>
    <form
      id="invitation"
      edits={edit @draft}
      key={1}
      on.submit={
        await Server.people.invite(@role, form)
        toasts.show("The invitation is on its way.", kind: :success)
        await on.close()
      }
    >
      <Field label="Their name" value={edit @draft.name} required autocomplete="off"/>
      <Field label="Their email" name="email" type="email" required autocomplete="off"/>
      if is_admin or @role is not :commissioner {
        <label>
          "Their role"
          <select
            value={edit @role}
            on.change={
              @draft.first_month.switch(@role is :commissioner)
              if @role is not :commissioner {
                @draft.district.set("")
                @draft.last_month.set(none)
              }
            }
          >
            for choice in Role.all key choice { <option value={choice}>{choice.name}</option> }
          </select>
        </label>
      }
      if @role is :commissioner {
        <AppointmentFields details={edit @draft} saved_month={none}/>
        <LastMonthField details={edit @draft} saved={none}/>
      } else if @role is :admin {
        <p class="muted">"An admin can demote or disable any other admin, including you."</p>
      }
      <footer>
        <button class="primary">"Invite"</button>
        <button type="button" class="ghost" on.click={on.close()}>"Cancel"</button>
      </footer>
    </form>
  </FormDialog>
}

// `saved` is none once the person has been removed. Which fields are shown goes by `opened`, so
// that none goes away with something in it.
pub view DetailsDialog(opened: Person, saved: Person?, on.close) {
  live record = last_known(opened.details, saved?.details)
  var draft = Draft.of(@record.value)

  <FormDialog form_id="details" aria-label="Edit details" on.close={on.close()}>
    <h2>"Edit details"</h2>
    if saved is none {
      <Warning>"This person has been removed, so nothing can be saved."</Warning>
    }
    <form
      id="details"
      edits={edit @draft}
      key={opened.id}
      on.submit={
        await Server.people.update(opened.id, form)
        await on.close()
      }
    >
      <Field label="Their name" value={edit @draft.name} required/>
      if opened.role is :commissioner {
        <AppointmentFields details={edit @draft} saved_month={@record.value.first_month}/>
      }
      // A clerk who was a commissioner is still listed for the months that they owed.
      if opened.role is :commissioner
          or (opened.details.first_month else opened.details.last_month) is not none {
        <LastMonthField details={edit @draft} saved={@record.value}/>
      }
      <footer>
        <button class="primary">"Save"</button>
        <button type="button" class="ghost" on.click={on.close()}>"Cancel"</button>
      </footer>
    </form>
  </FormDialog>
}

// The month is a select, since not every browser has a picker for one.
view AppointmentFields(edit details: Draft<Details>, saved_month: YearMonth?) {
  var this_month = calendar.today(Clock.now()).year_month()

  <Field label="Their district" value={edit @details.district} autocomplete="off"/>
  <label>
    "First month to report"
    <select value={edit @details.first_month}>
      <option value="">"No returns are due"</option>
      for month in months_around(@this_month, [saved_month]) key month {
        <option value="{month}">{month_title(month)}</option>
      }
    </select>
  </label>
}

view LastMonthField(edit details: Draft<Details>, saved: Details?) {
  var this_month = calendar.today(Clock.now()).year_month()

  // However long ago the first month was, any month since then can be the last.
  live since_first = saved?.first_month?.through(@this_month) else []
  live chosen = @details.last_month.value()
  live offered = months_around(@this_month, [saved?.last_month, @chosen]) + @since_first
  live months = Set.of(@offered.sorted().reversed())

  <label>
    "Last month to report"
    <select value={edit @details.last_month}>
      <option value="">"No last month"</option>
      for month in @months key month {
        <option value="{month}">{month_title(month)}</option>
      }
    </select>
  </label>
}

// From six months ahead back to two years ago, and any `others`.
fn months_around(middle: YearMonth, others: [YearMonth?]) -> List<YearMonth> {
  var months = List<YearMonth>()
  for offset in -24..=6 { months.push(middle.plus_months(offset) else continue) }
  for other in others {
    if other is some(month) and not months.has(month) { months.push(month) }
  }

  months.sorted().reversed()
}
