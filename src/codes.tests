import calls { Edit }
import server/rules { no_caller }
import server/saved_state
import server/scenarios { anonymous, kill, start }
import ./account
import ./main { play }
import ./people { Details }
import ./roles { Role }
import ./state { database }
import ./village { village }
import ./villagers { change_role, added, member, name_and_role, new_code, signed_in, works }

test "a blocked chair's codes stop working, even once she's restored" with scenarios {
  play(() => {
    (store, first, mize) = (village(), member("chair"), added("Mize", :chair))
    jumas = new_code(mize, store.juma)
    spares = mize.client.send(Server.people.add("Spare", "spare", :chair))
    bimkubwas = new_code(first, store.bimkubwa)
    first.client.send(Server.people.set_blocked(mize.id, true))
    expect not works(jumas) and not works(spares)
    expect works(bimkubwas)

    kill()
    start([])
    expect not works(jumas) and not works(spares)
    first.client.send(Server.people.set_blocked(mize.id, false))
    expect not works(jumas) and not works(spares)
    expect works(new_code(first, store.juma))
    expect member("juma").client.send(Server.account.me()).role is :storekeeper
  })
}

test "a chair who loses the role loses her unused codes, and no others" with scenarios {
  play(() => {
    (first, mize) = (member("chair"), added("Mize", :chair))
    (asha, bimkubwa) = (added("Asha"), added("Bimkubwa"))
    expect works(mize.client.send(Server.people.add("Zuhura", "zuhura", :grower)))
    ashas = new_code(mize, asha)
    _ = new_code(mize, bimkubwa)
    newer = new_code(first, bimkubwa)
    change_role(mize, :chair, :grower)
    expect not works(ashas)
    expect works(newer)
    expect member("zuhura").client.send(Server.account.me()).name == "Zuhura"
  })
}

test "saving a chair as a grower ends her codes, unless the save is refused" with scenarios {
  play(() => {
    (store, first, mize) = (village(), signed_in("chair"), added("Mize", :chair))
    (ashas, bimkubwas) = (new_code(mize, store.asha), new_code(mize, store.bimkubwa))
    was = Details { name: "Mize", role: :chair }
    taken = Edit.of(was, Details { name: "Zuhura", role: :grower })
    expect first.send(Server.people.update(mize.id, taken)) fails e and e.field == "name"
    expect name_and_role("Mize") == ("Mize", :chair) and works(ashas)

    free = Edit.of(was, Details { name: "Mize Ali", role: :grower })
    _ = first.send(Server.people.update(mize.id, free))
    expect name_and_role("Mize") == ("Mize Ali", :grower) and not works(bimkubwas)
  })
}

test "a former chair's code can't be told from a made-up one" with scenarios {
  password = each("a-password", "x")
  play(() => {
    mize = added("Mize", :chair)
    code = mize.client.send(Server.people.add("Spare", "spare", :chair))
    signed_in("chair").send(Server.people.set_blocked(mize.id, true))
    expect anonymous().send(Server.account.use_code(code, password)) fails e and e.field == "code"
    expect anonymous().send(Server.account.use_code("aaaa-bbbb-cccc-dddd", password)) fails e
      and e.field == "code"
  })
}

test "a code whose maker wasn't saved is refused, and a chair can replace it" with scenarios {
  play(() => {
    asha = added("Asha")
    code = new_code(member("chair"), asha)
    kill()
    scenarios.main_host().run_function(() => {
      with saved_state.Store = database.open(state.store_options) {
        database.change(no_caller(), (db, _) => db.code_makers.remove(asha.id))
      }
    })

    start([])
    expect not works(code)
    expect anonymous().send(Server.account.sign_in("asha", "a-password")) fails _
    expect works(new_code(member("chair"), asha))
  })
}

// ## Any run of events

// A choice among the people, the chairs or the codes that there are by then.
type Pick = Int where 0 <= it <= 5

type Event =
  | add(Role)
  | new_code(Pick)
  | update(Pick, Role)
  | set_role(Pick, Role)
  | set_blocked(Pick, Bool)
  | use_code(Pick)
  | restart

data Account { id: Text, login: Text, role: Role, has_password: Bool, is_blocked: Bool = false }

fn Account.is_serving(self) -> Bool { @role is :chair and not @is_blocked }

// Its maker and its owner are positions among the accounts.
data Code { text: Text, maker: Int, owner: Int, is_live: Bool = true }

type Model { accounts: List<Account> = [], codes: List<Code> = [] }

fn Model.end_codes_for(edit self, owner: Int) {
  for edit code in @codes {
    if code.owner == owner { code.is_live = false }
  }
}

fn Model.use_code(edit self, index: Int) {
  code = copy @codes[index]
  expect works(code.text) == code.is_live
  if code.is_live { @accounts[code.owner].has_password = true }
  @codes[index].is_live = false
}

fn Model.other_than(self, chair: Int, pick: Pick) -> Int {
  (chair + 1 + pick % (@accounts.size - 1)) % @accounts.size
}

fn Model.follow(edit self, by: Pick, event: Event) {
  chairs = List
    .filled_by(@accounts.size, i => i)
    .filter(i => @accounts[i].is_serving() and @accounts[i].has_password)
  maker = chairs[by % chairs.size]
  chair = signed_in(@accounts[maker].login)
  match event {
    :add(role) => {
      login: Text = "person{@accounts.size}"
      text = chair.send(Server.people.add(login, login, role))
      person = chair.send(Server.people.list()).first_where(it => it.login == login)
        else panic("she's new")
      @codes.push(Code { text, maker, owner: @accounts.size })
      @accounts.push(Account { id: person.id, login, role, has_password: false })
    }
    :new_code(pick) => {
      owner = @other_than(maker, pick)
      if @accounts[owner].is_blocked { return }
      text = chair.send(Server.people.new_code(@accounts[owner].id))
      @end_codes_for(owner)
      @codes.push(Code { text, maker, owner })
      @accounts[owner].has_password = false
    }
    :update(pick, role) => {
      other = @other_than(maker, pick)
      person = chair.send(Server.people.list()).first_where(it => it.id == @accounts[other].id)
        else panic("nobody is removed")
      was = Details { name: person.name, role: @accounts[other].role }
      _ = chair.send(Server.people.update(person.id, Edit.of(was, Details { ..was, role })))
      @accounts[other].role = role
    }
    :set_role(pick, role) => {
      other = @other_than(maker, pick)
      _ = chair.send(
        Server.people.set_role(@accounts[other].id, Edit.of(@accounts[other].role, role))
      )
      @accounts[other].role = role
    }
    :set_blocked(pick, is_blocked) => {
      other = @other_than(maker, pick)
      chair.send(Server.people.set_blocked(@accounts[other].id, is_blocked))
      @accounts[other].is_blocked = is_blocked
      if is_blocked { @end_codes_for(other) }
    }
    :use_code(pick) => if not @codes.is_empty() { @use_code(@codes.size - 1 - pick % @codes.size) }
    :restart => {
      kill()
      start([])
    }
  }

  for edit code in @codes {
    if not @accounts[code.maker].is_serving() { code.is_live = false }
  }
}

test "a code works just as long as its maker has served without a break" (
  events: List<(Pick, Event)>,
) with scenarios {
  set_time_limit(5m)
  play(() => {
    var model = Model {}
    for login in ["chair", "mize", "patima"] {
      id = if login == "chair" { member(login).id } else { added(login, :chair).id }
      model.accounts.push(Account { id, login, role: :chair, has_password: true })
    }

    // Each chair begins with a code to lose.
    for by, role in Role.all { model.follow(by, :add(role)) }
    for (by, event) in events { model.follow(by, event) }
    for index in 0..model.codes.size { model.use_code(index) }
    for person in model.accounts {
      if person.has_password and not person.is_blocked {
        expect signed_in(person.login).send(Server.account.me()).role == person.role
      }
    }
  })
}
