import server/scenarios { anonymous }
import ./main { play }
import ./stores { with_a_loss_waiting }
import ./villagers { added }

test "a new store is empty, and a visitor can't see that" with scenarios {
  play(() => {
    expect added("Asha").client.send(Server.pile.now()).total == 0
    expect anonymous().send(Server.pile.now()) fails e and e.kind is :signed_out
  })
}

test "the pile and a statement hold back the same, for a reweighing or an amendment"
    with scenarios {
  play(() => {
    store = with_a_loss_waiting()
    expect store.held_back() == "6.00 4.00 0.00" and store.asha.statement().held_back == 6
    store.zuhura.witness(1)
    _ = store.propose(:scale(1, 70))
    expect store.held_back() == "12.00 8.00 0.00" and store.asha.statement().held_back == 12
  })
}
