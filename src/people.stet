// What clerks and admins do to other people's accounts. Each can change those of a lower rank, and
// admins can also demote or disable each other. Nobody can change their own, so an admin is always
// left.
//
// Nothing here sets a password or an address, since whoever can do that can sign in as anyone, and
// read what's private to them. People choose their own passwords, by a link that's mailed to them.
import calls { Edit }
import time { YearMonth }
import server/backend { After, Staff, Tx }
import server/members { Member }
import server/password_reset
import ../share/calendar
import ../share/versions { ReturnMonth }
import ./access
import ./account
import ./account { UserName }
import ./account_mail
import ./roles
import ./roles { Role }
import ./state { Appointment, District, database, State }
import ./submissions

// Nobody can invite the first admin, so the settings name them. If no admin can sign in, a new
// ADMIN_EMAIL adds another, who can then disable the old ones.
pub fn add_first_admin() {
  members.add_admin_from_env_with(
    "ADMIN_EMAIL",
    "ADMIN_PASSWORD",
    database,
    Role.admin.rank(),
    (draft, admin) => { draft.state.names.insert(admin.id, "Admin") },
  )
}

pub data Details {
  name: UserName,
  district: District = "",
  first_month: ReturnMonth? = none,
  last_month: ReturnMonth? = none,
}

// `may_edit` is about their details, and `may_change` about their account.
pub data Person {
  key id: Text,
  details: Details,
  email: Text,
  role: Role,
  is_invited: Bool,
  is_disabled: Bool,
  may_edit: Bool,
  may_change: Bool,
}

export query list(staff: Staff) -> List<Person> {
  claim if succeeds {
    any listed(_, _, _) returned made { identical(result, made) }
  }

  listed(staff, database.state(), database.members().list().items)
}

// A query that reads the members can't be given a State, so privacy.stet's proof is about this.
pub fn listed(staff: Staff, db: State, everyone: [Member]) -> List<Person> {
  claim succeeds

  // Someone who was invited after `db` was read is left for the next time.
  everyone.filter(member => db.names.has(member.id)).map(member => Person {
    id: member.id,
    details: details_of(db, member.id),
    email: member.name,
    role: roles.with_rank(member.role),
    is_invited: member.invited,
    is_disabled: member.disabled,
    may_edit: access.may_edit_details(staff, member),
    may_change: access.may_change_account(staff, member),
  })
}

fn details_of(db: State, id: Str) -> Details {
  name = db.names.get(id) else fail calls.not_found("There's no such person.")
  appointment = appointment_of(db, id)
  Details {
    name,
    district: appointment.district,
    first_month: appointment.first_month,
    last_month: appointment.last_month,
  }
}

pub fn appointment_of(db: State, id: Str) -> Appointment {
  db.appointments.get(id) else Appointment {}
}

fn save_details(edit db: State, id: Str, details: Details) {
  db.names.put(id, details.name)
  db.appointments.put(id, Appointment {
    ..appointment_of(db, id),
    district: details.district,
    first_month: details.first_month,
    last_month: details.last_month,
  })
}

export mutation update(
  staff: Staff,
  edit db: State,
  edit tx: Tx,
  id: Text,
  change: Edit<Details>,
) -> Details {
  member = tx.members.get(id) else fail calls.not_found("There's no such person.")
  if not access.may_edit_details(staff, member) {
    fail calls.forbidden("Only an admin can edit another clerk's details.")
  }

  details = change.over(details_of(db, id))
  save_details(edit db, id, details)
  details
}

// Adds a member, and mails them a link. Until they've used it, inviting them again sends a new one.
// Checking the mail settings needs a port, which a transaction can't use. So this returns `After`,
// and Invitation's `save` is the transaction.
export mutation invite(
  _: Staff,
  role: Role,
  email: Text,
  details: Details,
) -> After<Invitation, ()> {
  account_mail.check_can_send()
  After(Invitation { role, email, details })
}

data Invitation { role: Role, email: Text, details: Details }

Invitation is backend.Change {
  fn save(self, staff: Staff, edit db: State, edit tx: Tx) {
    if @role is not :commissioner { roles.check_at_least(staff.role, :admin) }
    member = password_reset.invite(edit tx, @email, members.as_staff(staff), database)
    members.set_role(edit tx, member.id, @role.rank(), members.as_staff(staff), database)
    save_details(edit db, member.id, @details)
  }
}

// Removes someone who hasn't accepted, which ends their link and frees their address.
export mutation withdraw(staff: Staff, edit db: State, edit tx: Tx, id: Text) {
  members.withdraw_invitation(edit tx, id, members.as_staff(staff), database)
  db.names.remove(id)
  db.appointments.remove(id)
}

export mutation set_role(staff: Staff, edit db: State, edit tx: Tx, id: Text, role: Role) {
  claim if succeeds and not is_serving(tx, id) { keeps_ended_months(id, old tx, old db, db) }

  roles.check_at_least(staff.role, :admin)
  was_serving = is_serving(tx, id)
  members.set_role(edit tx, id, role.rank(), members.as_staff(staff), database)
  if was_serving { save_if_left(edit db, tx, id) }
}

// For someone who has left. They're signed out and can't sign in, and their rows stay.
export mutation set_disabled(
  staff: Staff,
  edit db: State,
  edit tx: Tx,
  id: Text,
  is_disabled: Bool,
) {
  claim if succeeds and not is_serving(tx, id) { keeps_ended_months(id, old tx, old db, db) }

  was_serving = is_serving(tx, id)
  if is_disabled {
    members.disable(edit tx, id, members.as_staff(staff), database)
  } else {
    members.enable(edit tx, id, members.as_staff(staff), database)
  }

  if was_serving { save_if_left(edit db, tx, id) }
}

// ## Who owes a return

// Someone who isn't serving owes only the months that had ended when they stopped.
pub fn owes_return(db: State, id: Str, serves: Bool, month: YearMonth) -> Bool {
  claim if db.appointments.row(id)?.last_month is some(last) and month > last { not result }

  appointment = appointment_of(db, id)
  first = appointment.first_month else return false
  is_appointed = first <= month <= (appointment.last_month else month)
  is_appointed and (serves or (appointment.left_in is some(left_in) and month < left_in))
}

// Whether the ward office is waiting for them to hand in a month that has ended, or to answer its
// question. Their own reminders also have the months whose diary has changed, but those mustn't
// count here, since a clerk sees who is chased.
pub fn is_awaited(db: State, member: Member, month: YearMonth) -> Bool {
  // Nobody is troubled who can't answer, or whose return is with the ward office.
  claim if result {
    member.role == Role.commissioner.rank() and not member.disabled and not member.invited
  }

  claim every number: Int {
    if result and db.submissions.row((member.id, month, number)) is some(version) {
      (version.outcome is :decided(decision) and decision.verdict is :questioned(_))
        or any later: Int {
          later > number and db.submissions.row((member.id, month, later)) is not none
        }
    }
  }

  if not access.is_serving(member) { return false }
  match versions.status_of(submissions.versions_of(db, member.id, month)) {
    :not_handed_in => owes_return(db, member.id, true, month)
    :questioned => true
    else => false
  }
}

fn is_serving(tx: Tx, id: Str) -> Bool {
  tx.members.get(id) is some(member) and access.is_serving(member)
}

// For someone who was serving before this change to their account.
fn save_if_left(edit db: State, tx: Tx, id: Str) {
  if is_serving(tx, id) { return }
  left_in = calendar.today(tx.now).year_month()
  db.appointments.put(id, Appointment { ..appointment_of(db, id), left_in })
}

// Now that they aren't serving, they owe just the ended months that they owed when the change had
// `begun`. No return has changed, and nor has anyone else's appointment.
spec fn keeps_ended_months(id: Text, begun: Tx, before: State, after: State) -> Bool {
  identical(after.submissions, before.submissions)
    and after.appointments.differs_only_at(before.appointments, id)
    and every month: YearMonth {
      if month < calendar.today(begun.now).year_month() {
        owes_return(after, id, false, month)
          == owes_return(before, id, is_serving(begun, id), month)
      }
    }
}
