import calls { Edit }
import server/scenarios { anonymous, kill, start }
import ./account
import ./main { play }
import ./people { Member, added, member }
import ./roles { Role }
import ./village { village }

// Tries a code, which uses it up. A dead one has to be refused just as a made-up one is.
fn works(code: Str) -> Bool {
  anonymous().send(Server.account.use_code(code, "a-password")) catch e {
    expect e.kind is :invalid and e.field == "code"
    expect e.message == "That code is wrong, used or over a week old. Ask the chair for a new one."
    return false
  }

  true
}

fn new_code(chair: Member, owner: Member) -> Text {
  chair.client.send(Server.people.new_code(owner.id))
}

test "a blocked chair's codes stop working, even once she's restored" with scenarios {
  play(() => {
    (store, first, mize) = (village(), member("chair"), added("Mize", :chair))
    jumas = new_code(mize, store.juma)
    spares = mize.client.send(Server.people.add("Spare", "spare", :chair))
    bimkubwas = new_code(first, store.bimkubwa)
    first.client.send(Server.people.set_blocked(mize.id, true))
    expect not works(jumas) and not works(spares)
    expect works(bimkubwas)

    kill()
    start([])
    expect not works(jumas) and not works(spares)
    first.client.send(Server.people.set_blocked(mize.id, false))
    expect not works(jumas) and not works(spares)
    expect works(new_code(first, store.juma))
    expect member("juma").client.send(Server.account.me()).role is :storekeeper
  })
}

test "a chair who loses the role loses her unused codes, and no others" with scenarios {
  play(() => {
    (first, mize) = (member("chair"), added("Mize", :chair))
    (asha, bimkubwa) = (added("Asha"), added("Bimkubwa"))
    expect works(mize.client.send(Server.people.add("Zuhura", "zuhura", :grower)))
    ashas = new_code(mize, asha)
    _ = new_code(mize, bimkubwa)
    newer = new_code(first, bimkubwa)
    _ = first.client.send(Server.people.set_role(mize.id, Edit.of(Role.chair, Role.grower)))
    expect not works(ashas)
    expect works(newer)
    expect member("zuhura").client.send(Server.account.me()).name == "Zuhura"
  })
}
