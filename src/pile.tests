import server/scenarios { anonymous }
import ./main { play }
import ./villagers { added }

test "a new store is empty, and a visitor can't see that" with scenarios {
  play(() => {
    expect added("Asha").client.send(Server.pile.now()).total == 0
    expect anonymous().send(Server.pile.now()) fails e and e.kind is :signed_out
  })
}
