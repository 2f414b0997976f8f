import server/scenarios
import ../share/kilograms { most }
import ./main { play }
import ./stores { with_the_wrong_name }
import ./village { Village, line_was, version, village }
import ./villagers { member }

// Each affected grower's weight, before and after.
fn effect(store: Village, request: Request) -> List<Text> {
  shown = store.juma.client.send(Server.proposing.preview(request))
  shown.effect.affected.map(it => "{it.name} {it.before} {it.after}")
}

fn why_refused(store: Village, request: Request) -> Text {
  _ = effect(store, request) catch e {
    expect e.kind is :invalid | :not_found
    return e.message
  }

  panic("it wasn't refused")
}

test "the storekeeper is shown what each kind of amendment would do" with scenarios {
  play(() => {
    store = with_the_wrong_name()
    (asha, bi) = (copy store.asha, copy store.bimkubwa)
    expect effect(store, line_was(2, bi, 50)) == ["Asha 135.00 90.00", "Bimkubwa 45.00 90.00"]
    expect effect(store, line_was(2, asha, 150)) == ["Asha 135.00 150.00", "Bimkubwa 45.00 30.00"]
    expect effect(store, :scale(1, 100)) == ["Asha 135.00 75.00", "Bimkubwa 45.00 25.00"]
    expect effect(store, :forgotten(1, :sale, version(bi, 20)))
      == ["Asha 135.00 150.00", "Bimkubwa 45.00 30.00"]
    expect effect(store, :forgotten(1, :delivery, version(store.zuhura, 100)))
      == ["Asha 135.00 90.00", "Bimkubwa 45.00 30.00", "Zuhura 0.00 60.00"]
    expect store.weights() == "135.00 + 45.00 + 0.00 = 180.00"
    for other in [asha, member("chair")] {
      expect other.client.send(Server.proposing.preview(:scale(1, 100))) fails e
        and e.kind is :forbidden
    }
  })
}

test "only a change to an old entry or to a witnessed figure is an amendment" with scenarios {
  play(() => {
    store = with_the_wrong_name()
    asha = store.asha
    store.deliver(asha, 7)
    store.strike_out(6)
    store.withdraw(store.reweigh([170]))
    store.find(171)
    store.deliver(asha, 8)
    for request in [line_was(2, asha, 50), :scale(1, 180), :forgotten(1, :sale, version(asha, 0))] {
      expect why_refused(store, request) == "That's what the book says already."
    }

    expect why_refused(store, line_was(4, asha, 1)).contains("Only a delivery or a sale")
    expect why_refused(store, line_was(6, asha, 1)).contains("already been struck out")
    expect why_refused(store, line_was(7, asha, 1)).contains("Only a delivery or a sale")
    expect why_refused(store, line_was(10, asha, 1)).contains("can still be struck out")
    expect why_refused(store, line_was(11, asha, 1)).contains("no such line")
    expect why_refused(store, :entry(:added(1, 1), version(asha, 1))).contains("no such line")
    expect why_refused(store, :scale(2, 1)).contains("wasn't witnessed")
    expect why_refused(store, :forgotten(2, :sale, version(asha, 1))).contains("wasn't witnessed")
    expect why_refused(store, :scale(4, 1)).contains("no such reweighing")
    expect why_refused(store, :entry(:line(1), Version { grower_id: "nobody", weight: 5 }))
      == "Choose a grower."
  })
}

test "an amendment that makes the store's total impossible is refused, naming the stop"
    with scenarios {
  play(() => {
    store = with_the_wrong_name()
    store.find(180)
    store.sell(store.asha, 135)
    expect why_refused(store, :scale(1, 200.01))
      == "At reweighing 1 the book would have had 200.00 kg, which is less than the 200.01 kg on the scale."
    expect why_refused(store, :scale(1, 179.99)).starts_with("At reweighing 2 ")
    expect why_refused(store, :forgotten(2, :sale, version(store.asha, 180.01)))
      == "At reweighing 2 the book would have had -0.01 kg, but a store holds from 0 to 10000000.00 kg."
    expect why_refused(store, line_was(1, store.asha, most - 99.99))
      .starts_with("At reweighing 1 the book would have had 10000000.01 kg")
    expect effect(store, line_was(1, store.asha, most - 100)).size == 2
    expect why_refused(store, :scale(2, 134.99)).starts_with("The book would now have -0.01 kg")
    expect effect(store, :scale(2, 135)) == ["Asha 0.00 0.00", "Bimkubwa 45.00 0.00"]
  })
}

test "a weight that dips below zero between two stops isn't judged" with scenarios {
  play(() => {
    store = village()
    store.deliver(store.asha, 100)
    store.sell(store.asha, 80)
    store.deliver(store.asha, 100)
    store.deliver(store.bimkubwa, 30)
    store.find(50)
    expect effect(store, line_was(1, store.asha, 0)) == ["Asha 40.00 20.00", "Bimkubwa 10.00 30.00"]
  })
}

test "an amendment can't make the grower whose entry it changes oversell" with scenarios {
  play(() => {
    store = with_the_wrong_name()
    store.sell(store.asha, 100)
    expect why_refused(store, line_was(2, store.bimkubwa, 50))
      == "Asha would have oversold 10.00 kg."
    expect why_refused(store, :forgotten(1, :sale, version(store.zuhura, 3)))
      == "Zuhura would have oversold 3.00 kg."
  })
}

test "an amendment moves nothing while it waits, and holds back what would be lost" with scenarios {
  play(() => {
    store = with_the_wrong_name()
    expect store.propose(line_was(2, store.bimkubwa, 50)) == 1
    expect store.weights() == "135.00 + 45.00 + 0.00 = 180.00"
    expect store.held_back() == "45.00 0.00 0.00"
    expect store.sell(store.asha, 90.01) fails e
      and e.message.contains("90.00 kg that's free. The rest is held back for an amendment")
    expect store.sell(store.bimkubwa, 45.01) fails e and e.message.contains("only 45.00 kg")
    store.sell(store.asha, 90)
    store.withdraw_amendment(1)
    expect store.held_back() == "0.00 0.00 0.00"
    expect store.withdraw_amendment(1) fails e and e.message.contains("has withdrawn")
    store.sell(store.asha, 45)
  })
}

test "one weighing, reweighing or amendment is open at a time" with scenarios {
  play(() => {
    store = with_the_wrong_name()
    store.weigh([170])
    expect store.propose(:scale(1, 190)) fails e and e.message.contains("being weighed")
    _ = store.juma.finish()
    expect store.propose(:scale(1, 190)) fails e and e.message.contains("reweighing is still")
    store.withdraw(2)
    _ = store.propose(:scale(1, 190))
    expect store.propose(:scale(1, 185)) fails e and e.message.contains("amendment is still")
    expect store.weigh([]) fails e and e.message.contains("amendment is still")
    store.withdraw_amendment(1)
    store.find(170)
  })
}

test "an amendment fixes the lines before it, unless it's withdrawn" with scenarios {
  play(() => {
    store = with_the_wrong_name()
    store.deliver(store.zuhura, 5)
    _ = store.propose(:scale(1, 190))
    store.deliver(store.zuhura, 7)
    store.strike_out(7)
    expect store.strike_out(6) fails e and e.message.contains("An amendment has been worked out")
    store.withdraw_amendment(1)
    store.strike_out(6)
  })
}

test "an amendment isn't proposed on a book that has changed since its effect was shown"
    with scenarios {
  play(() => {
    store = with_the_wrong_name()
    (keeper, request) = (copy store.juma.client, Request.scale(1, 190))
    seen = store.juma.look_at(request)
    store.sell(store.asha, 1)
    expect keeper.send(Server.proposing.propose(request, "A slip", seen)) fails e
      and e.message.contains("changed since")
  })
}
