// Who may see and do what. A diary is read only through a Reader, which is made here for the caller
// alone. The ward office's exports take `Staff`, which refuses anyone who isn't a clerk.
import calls
import server/backend { Staff, Tx, User }
import server/members { Member }
import server/private_rows { Reader }
import ./roles { Role }
import ./state { State, Submission, SubmissionKey, Verdict }

// ## The diary

pub fn own_diary(user: User) -> Reader {
  claim succeeds == (user.role < Role.clerk.rank())
  claim if succeeds { result.owner == user.id }

  check_keeps_diary(user.role)
  private_rows.read_as(user.id)
}

// The same for a mutation, whose rules know the caller by `tx`.
pub fn diary_to_change(tx: Tx) -> Reader {
  claim succeeds == (tx.role < Role.clerk.rank())
  claim if succeeds { result.owner == tx.user_id }

  check_keeps_diary(tx.role)
  private_rows.read_as(tx.user_id)
}

fn check_keeps_diary(rank: Int) {
  if rank >= Role.clerk.rank() {
    fail calls.forbidden("Only commissioners keep a diary, and the ward office can't open one.")
  }
}

// Whether they can sign in and work on their returns.
pub fn is_serving(member: Member) -> Bool {
  member.role == Role.commissioner.rank() and not member.disabled and not member.invited
}

// ## The ward office

// Returns the version, if the caller may give it this verdict now. `saw_question` is whether their
// screen showed it as questioned.
pub fn version_to_decide(
  db: State,
  tx: Tx,
  key: SubmissionKey,
  verdict: Verdict,
  saw_question: Bool,
) -> Submission {
  spec outcome = db.submissions.row(key)?.outcome
  spec is_after_all = verdict is :accepted
    and saw_question
    and outcome is some(:decided(first))
    and first.verdict is :questioned(_)
    and db.submissions.row((key.0, key.1, key.2 + 1)) is none

  // The rules would hold if every decision were refused, so this says exactly when one is allowed.
  claim succeeds
    == (tx.role >= Role.clerk.rank()
      and key.0 != tx.user_id
      and (outcome == :waiting or is_after_all))
  claim if succeeds { identical(db.submissions.row(key), some(result)) }

  roles.check_at_least(tx.role, :clerk)
  if key.0 == tx.user_id {
    fail calls.forbidden("Another clerk has to decide on your own return.")
  }

  saved = db.submissions.get(key) else fail calls.not_found("That return hasn't been handed in.")
  if saved.outcome is :waiting { return saved }
  if saved.outcome is :replaced or db.submissions.has((key.0, key.1, key.2 + 1)) {
    fail calls.invalid("A newer version has been handed in. Please look at that one.")
  }

  is_questioned = saved.outcome is :decided(decision) and decision.verdict is :questioned(_)
  if not is_questioned or verdict is not :accepted {
    fail calls.invalid("A clerk has already decided on this version.")
  }

  if not saw_question {
    fail calls.invalid("This version has just been questioned. Please read the question first.")
  }

  saved
}

// server/members enforces this, and the page uses it to offer only what would work.
pub fn may_change_account(staff: Staff, member: Member) -> Bool {
  member.role < staff.role or (staff.role >= Role.admin.rank() and member.id != staff.id)
}

pub fn may_edit_details(staff: Staff, member: Member) -> Bool {
  member.id == staff.id or may_change_account(staff, member)
}
