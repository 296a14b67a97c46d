// Signing in, and a user's own account.
import calls
import server/backend { Password, Session, User }
import ../share/typed_text { UserName }
import ./access
import ./state { database, State }

pub fn name_of(db: State, user_id: Str) -> Text {
  // The claim about an idea's names calls this, so only this one would notice a mistake in it.
  claim if db.names.row(user_id) is some(saved) { result == saved }

  db.names.get(user_id) else ""
}

export query my_name(user: User, db: State) -> Text { name_of(db, user.id) }

export query is_manager(user: User) -> Bool { access.is_manager(user) }
export query is_admin(user: User) -> Bool { access.is_admin(user) }

// Nobody can join without an invitation, since a second account would be a second allowance. The
// page never calls this. It's here to tell a direct caller so.
export mutation join(
  edit _session: Session,
  name: UserName,
  email: Text,
  password: Password,
  code: Text?,
) by anyone {
  safe to repeat

  _ = (name, email, password, code)  // These are named, since a caller sends them by name.
  fail calls.forbidden("You need an invitation to join.")
}

export mutation sign_in(edit session: Session, email: Text, password: Password) by anyone {
  safe to repeat

  backend.sign_in(edit session, email, password, database)
}

export mutation change_password(
  edit session: Session,
  user: User,
  old_password: Password,
  new_password: Password,
) {
  backend.change_password(edit session, user, old_password, new_password, database, (_, _) => {})
}
