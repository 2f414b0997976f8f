// Signing in, and a person's own account.
import calls
import error
import server/backend { Password, Session, User }
import server/backend_password_reset
import ./logins
import ./roles { Role }
import ./state { database, State }

pub data Me { id: Text, name: Text, role: Role }

export query me(user: User, db: State) -> Me {
  Me { id: user.id, name: db.name_of(user.id), role: roles.with_rank(user.role) }
}

// Lets the sign-in form explain why nobody can sign in to a server that has no chair yet.
export query is_set_up(_: User?, db: State) -> Bool by anyone { db.names.size() > 0 }

export mutation sign_in(edit session: Session, login: Text, password: Password) by anyone {
  safe to repeat

  backend.sign_in(edit session, logins.resolve(database.members(), login), password, database)
}

// The code comes from the chair, and works once. This doesn't sign its owner in.
export mutation use_code(edit session: Session, code: Text, password: Password) by anyone {
  backend_password_reset.finish(session, code.trim(), password, database, (draft, owner) => {
    // An earlier build didn't save who made a code, so it may be a former chair's.
    if not draft.state.code_makers.has(owner.id) { fail error.forbidden(code: "no_maker") }
    draft.state.code_makers.remove(owner.id)
  }) catch e {
    match e {
      calls.CallError(refusal) => if refusal.code != "bad-link" { fail refusal }
      error.Error(refusal) => if refusal.reason != "no_maker" { fail refusal }
    }

    fail calls.invalid(
      "That code is wrong, used or over a week old. Ask the chair for a new one.",
      field: "code",
    )
  }
}

export mutation change_password(
  edit session: Session,
  user: User,
  old_password: Password,
  new_password: Password,
) {
  backend.change_password(edit session, user, old_password, new_password, database, (_, _) => {})
}
