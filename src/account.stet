// Signing in, and a person's own account.
import server/backend { Password, Session, User }
import server/backend_password_reset
import ./roles { Role }
import ./state { database, State }

pub data Me { name: Text, role: Role }

export query me(user: User, db: State) -> Me {
  Me { name: db.name_of(user.id), role: roles.with_rank(user.role) }
}

export mutation sign_in(edit session: Session, name: Text, password: Password) by anyone {
  safe to repeat

  // A tablet's keyboard adds a space after a name that it has completed.
  backend.sign_in(edit session, name.trim(), password, database)
}

// A code from the head butcher works once. This doesn't sign the person in.
export mutation use_code(edit session: Session, code: Text, password: Password) by anyone {
  backend_password_reset.finish(session, code.trim(), password, database, (_, _) => {})
}

export mutation change_password(
  edit session: Session,
  user: User,
  old_password: Password,
  new_password: Password,
) {
  backend.change_password(edit session, user, old_password, new_password, database, (_, _) => {})
}
