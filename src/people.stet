// What the chair does to people's accounts. Only a chair counts as `Staff`. Chairs can change each
// other's accounts but not their own, so one is always left.
//
// The app sends no mail, so the chair hands each person a code to choose a password with. Whoever
// holds a code could use it, which is why the storekeeper never gets one for anyone else.
import calls { Edit }
import error
import server/backend { After, ShownOnce, Staff, Tx }
import server/members
import server/password_reset
import ./logins
import ./roles { Role }
import ./spelling
import ./state { database, State }

pub type Name = state.Name

// If the role went to whoever came first, a stranger could take over a new server. A new
// CHAIR_LOGIN adds a chair at any start, even when another can sign in.
pub fn add_first_chair() {
  members.add_admin_from_env_with(
    "CHAIR_LOGIN",
    "CHAIR_PASSWORD",
    database,
    Role.chair.rank(),
    (draft, chair) => {
      draft.state.names.insert(chair.id, unused_chair_name(draft.state))
    },
  )
}

fn unused_chair_name(db: State) -> Name {
  var name: Name = "Mwenyekiti", number = 1
  while not db.people_named(name).is_empty() {
    number += 1
    name = Name.of("Mwenyekiti {number}") else panic("that's short enough")
  }

  name
}

pub data Person {
  key id: Text,
  name: Name,
  login: Text,
  role: Role,
  has_password: Bool,
  is_blocked: Bool,
  is_me: Bool,
}

export query list(chair: Staff) -> List<Person> {
  database.members().list().items.map(member => Person {
    id: member.id,
    name: database.state().name_of(member.id),
    login: member.name,
    role: roles.with_rank(member.role),
    has_password: not member.invited,
    is_blocked: member.disabled,
    is_me: member.id == chair.id,
  })
}

// Returns the new person's code.
export mutation add(
  chair: Staff,
  edit db: State,
  edit tx: Tx,
  name: Name,
  login: Text,
  role: Role,
) -> ShownOnce {
  account_login = logins.resolve(tx.members, login)

  // Otherwise the invitation would go to the account of someone who has no password yet.
  if tx.members.any_by_name(account_login) is not none {
    fail calls.invalid("Someone already signs in with that.", field: "login")
  }

  (member, code) = password_reset.invite_by_hand(
    edit tx,
    account_login,
    members.as_staff(chair),
    database,
  ) catch e {
    if e.reason != "bad_name" { fail e }
    fail calls.invalid("Enter a phone number, or a short username with no slash.", field: "login")
  }

  members.set_role(edit tx, member.id, role.rank(), members.as_staff(chair), database)
  give_name(edit db, member.id, name)
  db.code_makers.put(member.id, chair.id)
  backend.show_once(code)
}

// For a lost code or a forgotten password. The old ones stop working.
export mutation new_code(chair: Staff, edit db: State, edit tx: Tx, id: Text) -> ShownOnce {
  member = other_member(chair, tx, id)
  if member.disabled { fail calls.invalid("Allow them to sign in first.") }
  (_, code) = while_demoted(chair, edit tx, member, (draft, permission) => {
    members.set_password(edit draft, id, members.no_password(), permission, database)
    password_reset.invite_by_hand(edit draft, member.name, permission, database)
  })

  db.code_makers.put(id, chair.id)
  backend.show_once(code)
}

pub data Details { name: Name, role: Role }

// The page calls only this of the three routes that save a name or a role.
export mutation update(
  chair: Staff,
  edit db: State,
  edit tx: Tx,
  id: Text,
  change: Edit<Details>,
) -> Details {
  member = tx.members.get(id) else fail calls.not_found()
  saved = Details { name: db.name_of(id), role: roles.with_rank(member.role) }
  wanted = change.over(saved)
  name = if wanted.name == saved.name { none } else { some(wanted.name) }
  role = if wanted.role == saved.role { none } else { some(wanted.role) }
  save(chair, edit db, edit tx, id, name, role)
  Details { name: db.name_of(id), role: wanted.role }
}

export mutation rename(
  chair: Staff,
  edit db: State,
  edit tx: Tx,
  id: Text,
  name: Edit<Name>,
) -> Name {
  saved = db.names.get(id) else fail calls.not_found()
  save(chair, edit db, edit tx, id, name: name.over(saved))
  db.name_of(id)
}

export mutation set_role(
  chair: Staff,
  edit db: State,
  edit tx: Tx,
  id: Text,
  role: Edit<Role>,
) -> Role {
  new_role = role.over(roles.with_rank(other_member(chair, tx, id).role))
  save(chair, edit db, edit tx, id, role: new_role)
  new_role
}

// Saves all that it's given, or nothing. A chair may change her own name, but not her role.
fn save(
  chair: Staff,
  edit db: State,
  edit tx: Tx,
  id: Str,
  name: Name? = none,
  role: Role? = none,
) {
  if role is some(new_role) {
    _ = other_member(chair, tx, id)
    members.set_role(edit tx, id, new_role.rank(), members.as_staff(chair), database)
    if new_role is not :chair { end_codes_made_by(chair, edit db, edit tx, id) }
  }

  if name is some(typed) { give_name(edit db, id, typed) }
}

// For someone who has left or has lost their phone. Their seaweed stays in the book.
export mutation set_blocked(chair: Staff, edit db: State, edit tx: Tx, id: Text, is_blocked: Bool) {
  _ = other_member(chair, tx, id)
  if is_blocked {
    members.disable(edit tx, id, members.as_staff(chair), database)
    end_codes_made_by(chair, edit db, edit tx, id)
  } else {
    members.enable(edit tx, id, members.as_staff(chair), database)
  }
}

fn end_codes_made_by(chair: Staff, edit db: State, edit tx: Tx, maker_id: Str) {
  for (id, maker) in db.code_makers.all().to_list() {
    if maker != maker_id { continue }
    owner = tx.members.get(id) else panic("nobody is removed")

    // She has no password yet, so this only ends her code.
    while_demoted(chair, edit tx, owner, (draft, permission) => {
      members.set_password(edit draft, id, members.no_password(), permission, database)
    })

    db.code_makers.remove(id)
  }
}

// A chair's permission lets her demote another chair, but not touch her password or her code. So
// this makes the member a grower for one step, and then gives her role back. Nobody else can see
// that, and it doesn't go through `save`, so she keeps the codes that she has made.
fn while_demoted<T: Owned>(
  chair: Staff,
  edit tx: Tx,
  member: members.Member,
  step: fn(edit Tx, members.Permission) -> T fails error.Error,
) -> T {
  permission = members.as_staff(chair)
  members.set_role(edit tx, member.id, Role.grower.rank(), permission, database)
  done = step(edit tx, permission)
  members.set_role(edit tx, member.id, member.role, permission, database)
  done
}

fn other_member(chair: Staff, tx: Tx, id: Str) -> members.Member {
  if id == chair.id {
    fail calls.forbidden("You can't do that to your own account.")
  }

  tx.members.get(id) else fail calls.not_found()
}

fn give_name(edit db: State, id: Str, typed: Name) {
  name = Name.of(spelling.tidy(typed)) else fail calls.invalid("Enter a name.", field: "name")
  if db.people_named(name).any(other => other != id) {
    fail calls.invalid(
      "Someone already has that name. Add a second name or a village.",
      field: "name",
    )
  }

  db.names.put(id, name)
}
