import server/scenarios
import ./main { play }
import ./village { village }
import ./villagers { member }

test "a delivery or a sale is struck out once, by the storekeeper" with scenarios {
  play(() => {
    store = village()
    store.deliver(store.asha, 50)
    store.deliver(store.asha, 500)
    store.sell(store.asha, 20)
    for other in [copy store.asha, member("chair")] {
      expect other.client.send(Server.corrections.strike_out(3, "No")) fails e
        and e.kind is :forbidden
    }

    store.strike_out(2)
    store.strike_out(3)
    expect store.strike_out(3) fails e and e.message.contains("already")
    expect store.strike_out(4) fails e and e.message.contains("Only a delivery or a sale")
    expect store.strike_out(9) fails e and e.kind is :not_found
    expect store.weights() == "50.00 + 0.00 + 0.00 = 50.00"
  })
}

test "a delivery that has been sold can't be struck out" with scenarios {
  play(() => {
    store = village()
    store.deliver(store.asha, 50)
    store.sell(store.asha, 20)
    expect store.strike_out(1) fails e and e.message.contains("30.00 kg")
  })
}

test "the last line before a reweighing is fixed, and the first after it isn't" with scenarios {
  play(() => {
    store = village()
    store.deliver(store.asha, 50)
    store.deliver(store.asha, 5)
    _ = store.reweigh([44])
    store.deliver(store.asha, 7)
    expect store.strike_out(2) fails e and e.message.contains("worked out from")
    store.strike_out(3)
    store.zuhura.witness(1)
    expect store.strike_out(2) fails e and e.message.contains("worked out from")
    expect store.weights() == "44.00 + 0.00 + 0.00 = 44.00"
  })
}

test "a reweighing fixes the lines before it, unless it's withdrawn" with scenarios {
  play(() => {
    store = village()
    store.deliver(store.asha, 50)
    store.asha.witness(store.reweigh([45]))
    store.deliver(store.asha, 100)
    _ = store.reweigh([140])
    store.deliver(store.zuhura, 7)
    store.strike_out(4)
    expect store.strike_out(3) fails e and e.message.contains("worked out from")
    store.withdraw(2)
    expect store.strike_out(1) fails e and e.message.contains("worked out from")
    expect store.strike_out(2) fails e and e.message.contains("Only a delivery or a sale")
    store.strike_out(3)
    expect store.weights() == "45.00 + 0.00 + 0.00 = 45.00"
  })
}
