import tasks
import server/scenarios { anonymous, kill, start }
import ../share/kilograms
import ./main { play }
import ./village { village }
import ./villagers { member }

test "deliveries and sales move a grower's weight and the total" with scenarios {
  play(() => {
    store = village()
    store.deliver(store.asha, 100)
    store.deliver(store.zuhura, 40.25)
    store.deliver(store.asha, 20.5)
    store.sell(store.asha, 70)
    expect store.weights() == "50.50 + 0.00 + 40.25 = 90.75"
  })
}

test "nobody sells more than she has, even if the pile has enough" with scenarios {
  play(() => {
    store = village()
    store.deliver(store.asha, 10)
    store.deliver(store.zuhura, 100)
    expect store.sell(store.asha, 10.01) fails e and e.message.contains("10.00 kg")
    store.sell(store.asha, 10)
    expect store.weights() == "0.00 + 0.00 + 100.00 = 100.00"
  })
}

test "of several sales of the same seaweed at once, one is saved" with scenarios {
  play(() => {
    store = village()
    store.deliver(store.asha, 10)
    refused = tasks.map_index(4, _ => store.sell(store.asha, 6) fails _)
    expect refused.count(it => it) == 3
    expect store.weights() == "4.00 + 0.00 + 0.00 = 4.00"
  })
}

test "only the storekeeper records, and only for a member" with scenarios {
  play(() => {
    store = village()
    store.deliver(store.asha, 10)
    for other in [copy store.asha.client, member("chair").client] {
      expect other.send(Server.desk.deliver(store.asha.id, 5)) fails e and e.kind is :forbidden
      expect other.send(Server.desk.sell(store.asha.id, 5, "", none)) fails e
        and e.kind is :forbidden
    }

    expect anonymous().send(Server.desk.deliver(store.asha.id, 5)) fails e and e.kind is :signed_out
    expect store.juma.client.send(Server.desk.deliver("nobody", 5)) fails e and e.kind is :invalid
    expect store.weights() == "10.00 + 0.00 + 0.00 = 10.00"
  })
}

test "a delivery that would overfill the store is refused" with scenarios {
  play(() => {
    store = village()
    store.deliver(store.asha, kilograms.most)
    expect store.deliver(store.zuhura, 0.01) fails e and e.kind is :invalid
  })
}

test "a delivery is saved once, even if it's sent again after the server is killed" with scenarios {
  play(() => {
    store = village()
    same_call = store.juma.client.with_header("idempotency-key", "k1")
    same_call.send(Server.desk.deliver(store.asha.id, 10))
    kill()
    start([])
    same_call.send(Server.desk.deliver(store.asha.id, 10))
    expect store.weights() == "10.00 + 0.00 + 0.00 = 10.00"
  })
}
