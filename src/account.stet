// Signing in, and a person's own account.
import calls
import server/backend { Password, Session, User }
import server/backend_password_reset
import ./logins
import ./roles { Role }
import ./state { database, State }

pub data Me { id: Text, name: Text, role: Role }

export query me(user: User, db: State) -> Me {
  Me { id: user.id, name: db.name_of(user.id), role: roles.with_rank(user.role) }
}

// Lets the sign-in form explain why nobody can sign in to a server that has no chair yet.
export query is_set_up(_: User?, db: State) -> Bool by anyone { db.names.size() > 0 }

export mutation sign_in(edit session: Session, login: Text, password: Password) by anyone {
  safe to repeat

  backend.sign_in(edit session, logins.resolve(database.members(), login), password, database)
}

// The code comes from the chair, and works once. This doesn't sign its owner in.
export mutation use_code(edit session: Session, code: Text, password: Password) by anyone {
  backend_password_reset.finish(
    session,
    code.trim(),
    password,
    database,
    (_, _) => {},
  ) catch calls.CallError(e) {
    if e.code != "bad-link" { fail e }
    fail calls.invalid(
      "That code is wrong, used or over a week old. Ask the chair for a new one.",
      field: "code",
    )
  }
}

export mutation change_password(
  edit session: Session,
  user: User,
  old_password: Password,
  new_password: Password,
) {
  backend.change_password(edit session, user, old_password, new_password, database, (_, _) => {})
}
