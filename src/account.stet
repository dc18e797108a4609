// Signing in, and a user's own account. Accounts are made by invitation, in people.stet.
import calls
import server/backend { Password, Session, User }
import ./roles { Role }
import ./state { database, State }

pub type UserName = state.UserName

pub fn name_of(db: State, user_id: Str) -> Text {
  db.names.get(user_id) else panic("whoever has signed in has a name")
}

pub data Me { name: Text, role: Role }

export query me(user: User, db: State) -> Me {
  Me { name: name_of(db, user.id), role: roles.with_rank(user.role) }
}

// No screen calls this. It tells whoever tries to join why they can't, and takes a Session so that
// someone whose own has ended gets that answer too.
export mutation join(
  edit _: Session,
  name: UserName,
  email: Text,
  password: Password,
  code: Text?,
) by anyone {
  safe to repeat

  _ = (name, email, password, code)
  fail calls.forbidden("You need an invitation to join.")
}

export mutation sign_in(edit session: Session, email: Text, password: Password) by anyone {
  safe to repeat

  backend.sign_in(edit session, email, password, database)
}

export mutation change_password(
  edit session: Session,
  user: User,
  old_password: Password,
  new_password: Password,
) {
  backend.change_password(edit session, user, old_password, new_password, database, (_, _) => {})
}
