// One person in a scene: how she gets her account, and the calls that she makes.
import calls { CallError, Edit, Seen }
import server/scenarios { TestClient, anonymous, as_user }
import ../share/deals { Buyer, Price }
import ../share/kilograms { Amount }
import ./account
import ./amending
import ./people
import ./proposing { Bookmark, Request }
import ./roles { Role }
import ./scale { Tally }
import ./statements { Statement }
import ./witnessing

pub data Member { client: TestClient, id: Text }

// ## Accounts

// The settings in `play` add a chair, who is `signed_in("chair")`.
pub fn signed_in(login: Str) -> TestClient {
  as_user(login).with_login(anonymous().post_call(Server.account.sign_in(login, "a-password")))
}

pub fn member(login: Str) -> Member {
  client = signed_in(login)
  Member { id: client.send(Server.account.me()).id, client }
}

// Returns someone whom the chair has added, and who has signed in. Their login is their name.
pub fn added(name: Str, role: Role = :grower) -> Member {
  code = signed_in("chair").send(Server.people.add(name, name, role))
  anonymous().send(Server.account.use_code(code, "a-password"))
  member(name)
}

pub fn change_role(person: Member, from: Role, to: Role) {
  _ = member("chair").client.send(Server.people.set_role(person.id, Edit.of(from, to)))
}

pub fn name_and_role(login: Str) -> (Text, Role) {
  everyone = member("chair").client.send(Server.people.list())
  person = everyone.first_where(it => it.login == login) else panic("nobody signs in with that")
  (person.name, person.role)
}

pub fn new_code(chair: Member, owner: Member) -> Text {
  chair.client.send(Server.people.new_code(owner.id))
}

// Tries a code, which uses it up. A dead one has to be refused just as a made-up one is.
pub fn works(code: Str) -> Bool {
  anonymous().send(Server.account.use_code(code, "a-password")) catch e {
    expect e.kind is :invalid and e.field == "code"
    expect e.message == "That code is wrong, used or over a week old. Ask the chair for a new one."
    return false
  }

  true
}

// ## As a grower

pub fn Member.statement(self) -> Statement { @client.send(Server.statements.own()) }

pub fn Member.tally(self) -> Tally {
  @client.send(Server.scale.tally()) else panic("nothing is being weighed")
}

pub fn Member.witness(self, number: Int) { @client.send(Server.witnessing.witness(number)) }

pub fn Member.witness_amendment(self, number: Int) { @client.send(Server.amending.witness(number)) }

// ## As a storekeeper

// Starts a weighing, and puts these loads on the scale.
pub fn Member.weigh(self, loads: [Amount]) {
  @client.send(Server.scale.start())
  id = @tally().id
  for load in loads { @client.send(Server.scale.add_load(id, load)) }
}

pub fn Member.give_up(self) { @client.send(Server.scale.abandon(Seen.of(@tally()))) }

// Returns the number of the reweighing, which is left waiting for a witness.
pub fn Member.finish(self) -> Int { @client.send(Server.scale.finish(Seen.of(@tally()))) }

pub fn Member.reweigh(self, loads: [Amount]) -> Int {
  @weigh(loads)
  @finish()
}

// She looks at a request's effect, as she has to before she proposes it.
pub fn Member.look_at(self, request: Request) -> Seen<Bookmark> {
  Seen.of(@client.send(Server.proposing.preview(request)).bookmark)
}

// Returns the number of the amendment, which is left waiting for a witness.
pub fn Member.propose(self, request: Request, buyer: Buyer = "", price: Price? = none) -> Int {
  @client.send(Server.proposing.propose(request, "A slip", @look_at(request), buyer, price))
}

// ## Refusals

// A change that breaks a rule fails too, with a 500, and that mustn't pass for a refusal.
pub fn is_refused(call: fn() fails CallError) -> Bool {
  call() catch e {
    expect e.kind is :invalid | :forbidden | :not_found
    return true
  }

  false
}
