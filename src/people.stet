// What the chair does to people's accounts. Only a chair counts as `Staff`. Chairs can change each
// other's accounts but not their own, so one is always left.
//
// The app sends no mail, so the chair hands each person a code to choose a password with. Whoever
// holds a code could use it, which is why the storekeeper never gets one for anyone else.
import calls { Edit }
import server/backend { After, ShownOnce, Staff, Tx }
import server/members
import server/password_reset
import ./logins
import ./roles { Role }
import ./spelling
import ./state { database, State }

pub type Name = state.Name

// If the role went to whoever came first, a stranger could take over a new server. If no chair can
// sign in, a new CHAIR_LOGIN adds another.
pub fn add_first_chair() {
  members.add_admin_from_env_with(
    "CHAIR_LOGIN",
    "CHAIR_PASSWORD",
    database,
    Role.chair.rank(),
    (draft, chair) => {
      draft.state.names.insert(chair.id, unused_chair_name(draft.state))
    },
  )
}

fn unused_chair_name(db: State) -> Name {
  var name: Name = "Mwenyekiti", number = 1
  while not db.people_named(name).is_empty() {
    number += 1
    name = Name.of("Mwenyekiti {number}") else panic("that's short enough")
  }

  name
}

pub data Person {
  key id: Text,
  name: Name,
  login: Text,
  role: Role,
  has_password: Bool,
  is_blocked: Bool,
  is_me: Bool,
}

export query list(chair: Staff) -> List<Person> {
  database.members().list().items.map(member => Person {
    id: member.id,
    name: database.state().name_of(member.id),
    login: member.name,
    role: roles.with_rank(member.role),
    has_password: not member.invited,
    is_blocked: member.disabled,
    is_me: member.id == chair.id,
  })
}

// Returns the new person's code.
export mutation add(
  chair: Staff,
  edit db: State,
  edit tx: Tx,
  name: Name,
  login: Text,
  role: Role,
) -> ShownOnce {
  account_login = logins.resolve(tx.members, login)

  // Otherwise the invitation would go to the account of someone who has no password yet.
  if tx.members.any_by_name(account_login) is not none {
    fail calls.invalid("Someone already signs in with that.", field: "login")
  }

  (member, code) = password_reset.invite_by_hand(
    edit tx,
    account_login,
    members.as_staff(chair),
    database,
  ) catch e {
    if e.reason != "bad_name" { fail e }
    fail calls.invalid("Enter a phone number, or a short username with no slash.", field: "login")
  }

  members.set_role(edit tx, member.id, role.rank(), members.as_staff(chair), database)
  give_name(edit db, member.id, name)
  db.code_makers.put(member.id, chair.id)
  backend.show_once(code)
}

// For a lost code or a forgotten password. The old ones stop working.
export mutation new_code(chair: Staff, edit db: State, edit tx: Tx, id: Text) -> ShownOnce {
  member = other_member(chair, tx, id)
  if member.disabled { fail calls.invalid("Allow them to sign in first.") }
  permission = members.as_staff(chair)
  members.set_role(edit tx, id, Role.grower.rank(), permission, database)
  members.set_password(edit tx, id, members.no_password(), permission, database)
  (_, code) = password_reset.invite_by_hand(edit tx, member.name, permission, database)
  members.set_role(edit tx, id, member.role, permission, database)
  db.code_makers.put(id, chair.id)
  backend.show_once(code)
}

pub data Details { name: Name, role: Role }

// Saves both, or neither.
export mutation update(
  chair: Staff,
  edit db: State,
  edit tx: Tx,
  id: Text,
  change: Edit<Details>,
) -> Details {
  member = tx.members.get(id) else fail calls.not_found()
  saved = Details { name: db.name_of(id), role: roles.with_rank(member.role) }
  wanted = change.over(saved)
  if wanted.role != saved.role {
    _ = set_role(chair, edit db, edit tx, id, Edit.of(saved.role, wanted.role))
  }

  if wanted.name != saved.name { give_name(edit db, id, wanted.name) }
  Details { name: db.name_of(id), role: wanted.role }
}

export mutation rename(_: Staff, edit db: State, id: Text, name: Edit<Name>) -> Name {
  saved = db.names.get(id) else fail calls.not_found()
  give_name(edit db, id, name.over(saved))
  db.name_of(id)
}

export mutation set_role(
  chair: Staff,
  edit db: State,
  edit tx: Tx,
  id: Text,
  role: Edit<Role>,
) -> Role {
  new_role = role.over(roles.with_rank(other_member(chair, tx, id).role))
  members.set_role(edit tx, id, new_role.rank(), members.as_staff(chair), database)
  if new_role is not :chair { end_codes_made_by(chair, edit db, edit tx, id) }
  new_role
}

// For someone who has left or has lost their phone. Their seaweed stays in the book.
export mutation set_blocked(chair: Staff, edit db: State, edit tx: Tx, id: Text, is_blocked: Bool) {
  _ = other_member(chair, tx, id)
  if is_blocked {
    members.disable(edit tx, id, members.as_staff(chair), database)
    end_codes_made_by(chair, edit db, edit tx, id)
  } else {
    members.enable(edit tx, id, members.as_staff(chair), database)
  }
}

fn end_codes_made_by(chair: Staff, edit db: State, edit tx: Tx, maker_id: Str) {
  permission = members.as_staff(chair)
  for (id, maker) in db.code_makers.all().to_list() {
    if maker != maker_id { continue }
    owner = tx.members.get(id) else panic("nobody is removed")

    // She has no password yet, so this only ends her code. The permission doesn't cover a chair.
    members.set_role(edit tx, id, Role.grower.rank(), permission, database)
    members.set_password(edit tx, id, members.no_password(), permission, database)
    members.set_role(edit tx, id, owner.role, permission, database)
    db.code_makers.remove(id)
  }
}

fn other_member(chair: Staff, tx: Tx, id: Str) -> members.Member {
  if id == chair.id {
    fail calls.forbidden("You can't do that to your own account.")
  }

  tx.members.get(id) else fail calls.not_found()
}

fn give_name(edit db: State, id: Str, typed: Name) {
  name = Name.of(spelling.tidy(typed)) else fail calls.invalid("Enter a name.", field: "name")
  if db.people_named(name).any(other => other != id) {
    fail calls.invalid(
      "Someone already has that name. Add a second name or a village.",
      field: "name",
    )
  }

  db.names.put(id, name)
}
