// The chair's list of accounts. For anyone else the query is refused, and they get the error page.
import avatar { Avatar }
import icons { Icon }
import locale
import messages { translate }
import ../../src/people { Person }
import ./layout { Shell }
import ./person_dialogs { AddDialog, CodeDialog, PersonDialog, Slip }
import ./words

table Say            | text: Literal? {
  change(name: Text) | `Change {name}`
}

Say is translated

type Showing = list | adding | person(id: Text) | code(Slip)

view PeopleScreen() at "/people" in Shell {
  live everyone = await Server.people.list()
  var showing = Showing.list

  <title>{translate("People")}</title>
  <header>
    <h1>{translate("People")}</h1>
    <button class="primary" on.click={@showing = :adding}>
      <Icon name={icons.user_plus}/>
      {translate("Add someone")}
    </button>
  </header>
  if not @everyone.any(person => person.role is :storekeeper and not person.is_blocked) {
    <p class="alert warning">
      {translate("Add a storekeeper. Nobody else can write in the book.")}
    </p>
  }
  <ul class="list entries">
    for person in by_name(@everyone) {
      <PersonRow person={person} on.open={@showing = :person(person.id)}/>
    }
  </ul>
  match @showing {
    :list => {}
    :adding => <AddDialog on.code={@showing = :code(value)} on.close={@showing = :list}/>
    :code(slip) => <CodeDialog slip={slip} on.close={@showing = :list}/>
    :person(id) => if @everyone.first_where(it => it.id == id) is some(person) {
      <PersonDialog person={person} on.code={@showing = :code(value)} on.close={@showing = :list}/>
    }
  }
}

fn by_name(take people: List<Person>) -> List<Person> {
  locale.sort_by(edit people, person => person.name)
  people
}

view PersonRow(person: Person, on.open) {
  <li>
    <Avatar name={person.name}/>
    <div>
      {person.name}
      <small>"{words.role(person.role)} · {person.login}"</small>
      if person.is_blocked {
        <span class="badge danger">{translate("Blocked")}</span>
      } else if not person.has_password {
        <span class="badge">{translate("No password yet")}</span>
      }
    </div>
    <button class="ghost icon" aria-label={say(:change(person.name))} on.click={on.open()}>
      <Icon name={icons.pencil}/>
    </button>
  </li>
}
