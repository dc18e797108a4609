// Who may see and do what. A diary is read only through a Reader, which is made here for the caller
// alone. The ward office's exports take `Staff`, which refuses anyone who isn't a clerk.
import calls
import server/backend { Staff, Tx, User }
import server/members { Member }
import server/private_rows { Reader }
import ./roles { Role }
import ./state { State, Submission, SubmissionKey }

// ## The diary

pub fn own_diary(user: User) -> Reader {
  claim succeeds == (user.role < Role.clerk.rank())
  claim if succeeds { result.owner == user.id }

  check_keeps_diary(user.role)
  private_rows.read_as(user.id)
}

// The same for a mutation, whose rules know the caller by `tx`.
pub fn diary_to_change(tx: Tx) -> Reader {
  claim succeeds == (tx.role < Role.clerk.rank())
  claim if succeeds { result.owner == tx.user_id }

  check_keeps_diary(tx.role)
  private_rows.read_as(tx.user_id)
}

fn check_keeps_diary(rank: Int) {
  if rank >= Role.clerk.rank() {
    fail calls.forbidden("Only commissioners keep a diary, and the ward office can't open one.")
  }
}

// Whether they can sign in and work on their returns.
pub fn is_serving(member: Member) -> Bool {
  member.role == Role.commissioner.rank() and not member.disabled and not member.invited
}

// ## The ward office

// Returns the version, if the caller may accept or question it now.
pub fn version_to_decide(db: State, tx: Tx, key: SubmissionKey) -> Submission {
  // The rules would hold if every decision were refused, so this says exactly when one is allowed.
  claim succeeds
    == (tx.role >= Role.clerk.rank()
      and key.0 != tx.user_id
      and db.submissions.row(key)?.outcome == :waiting)
  claim if succeeds { identical(db.submissions.row(key), some(result)) }

  roles.check_at_least(tx.role, :clerk)
  if key.0 == tx.user_id {
    fail calls.forbidden("Another clerk has to decide on your own return.")
  }

  saved = db.submissions.get(key) else fail calls.not_found("That return hasn't been handed in.")
  match saved.outcome {
    :waiting => saved
    :replaced => fail calls.invalid("A newer version has been handed in. Please look at that one.")
    :decided(_) => fail calls.invalid("A clerk has already decided on this version.")
  }
}

// server/members enforces this, and the page uses it to offer only what would work.
pub fn may_change_account(staff: Staff, member: Member) -> Bool {
  member.role < staff.role or (staff.role >= Role.admin.rank() and member.id != staff.id)
}

pub fn may_edit_details(staff: Staff, member: Member) -> Bool {
  member.id == staff.id or may_change_account(staff, member)
}
