import tasks
import server/scenarios { kill, start }
import ./main { play }
import ./pile
import ./reports
import ./scale
import ./stores { with_a_loss_waiting }
import ./village { village }
import ./villagers { change_role, added, member }

test "a witnessed loss is shared in proportion, even a year and a restart later" with scenarios {
  play(() => {
    store = with_a_loss_waiting()
    kill()
    scenarios.move_clock(8760h)
    start([])
    member("zuhura").witness(1)
    pile = member("asha").client.send(Server.pile.now())
    expect pile.total == 90 and pile.holdings.any(it => it.id == store.asha.id and it.weight == 54)
  })
}

test "a delivery bears no loss that was found before it, but bears the next" with scenarios {
  play(() => {
    store = with_a_loss_waiting()
    store.deliver(store.zuhura, 100)
    store.deliver(store.asha, 10)
    store.asha.witness(1)
    expect store.weights() == "64.00 + 36.00 + 100.00 = 200.00"
    store.asha.witness(store.reweigh([190]))
    expect store.weights() == "60.80 + 34.20 + 95.00 = 190.00"
  })
}

test "nobody escapes her share by selling before it's witnessed" with scenarios {
  play(() => {
    store = with_a_loss_waiting()
    expect store.sell(store.asha, 54.01) fails e and e.message.contains("54.00 kg")
    store.sell(store.asha, 54)
    store.zuhura.witness(1)
    expect store.weights() == "0.00 + 36.00 + 0.00 = 36.00"
  })
}

test "if several growers witness at once, the loss is taken once" with scenarios {
  play(() => {
    store = with_a_loss_waiting()
    growers = [copy store.asha, copy store.bimkubwa, copy store.zuhura]
    expect tasks.map(growers, grower => grower.witness(1) fails _).count(it => it) == 2
    expect store.weights() == "54.00 + 36.00 + 0.00 = 90.00"
    expect store.asha.witness(1) fails e and e.message.contains("already been witnessed")
  })
}

test "no storekeeper witnesses, nor whoever recorded it, nor a chair who grows nothing"
    with scenarios {
  play(() => {
    (store, chair) = (with_a_loss_waiting(), member("chair"))
    expect store.juma.witness(1) fails e and e.kind is :forbidden
    expect chair.witness(1) fails e and e.kind is :forbidden

    // Juma and Asha change places.
    change_role(store.juma, :storekeeper, :grower)
    change_role(store.asha, :grower, :storekeeper)
    expect store.juma.witness(1) fails e and e.message.contains("You recorded")
    expect store.asha.witness(1) fails e and e.kind is :forbidden
    expect store.weights() == "60.00 + 40.00 + 0.00 = 100.00"
  })
}

type Part = starts | adds_a_load | removes_a_load

test "whoever worked the scale can't witness, even if another storekeeper finished" with scenarios {
  part = each(Part.starts, :adds_a_load, :removes_a_load)
  play(() => {
    (store, helper) = (village(), added("Haji", :storekeeper))
    store.deliver(store.asha, 100)
    (if part is :starts { helper } else { store.juma }).client.send(Server.scale.start())
    id = store.tally().id
    store.juma.client.send(Server.scale.add_load(id, 40))
    match part {
      :starts => {}
      :adds_a_load => helper.client.send(Server.scale.add_load(id, 50))
      :removes_a_load => helper.client.send(Server.scale.remove_load(id, store.tally().loads[0].id))
    }

    change_role(helper, :storekeeper, :grower)
    number = store.juma.finish()
    expect helper.witness(number) fails e and e.kind is :forbidden
    expect helper.client.send(Server.witnessing.object(number, "No")) fails e
      and e.kind is :forbidden
    expect store.weights() == "100.00 + 0.00 + 0.00 = 100.00"

    // She had no part in the next one.
    store.withdraw(number)
    helper.witness(store.reweigh([90]))
  })
}

test "a chair doesn't become a grower by a delivery that was struck out, or still can be"
    with scenarios {
  play(() => {
    (store, chair) = (village(), member("chair"))
    store.deliver(store.asha, 100)
    store.deliver(chair, 5)
    store.strike_out(2)
    _ = store.reweigh([90])
    expect chair.witness(1) fails e and e.message.contains("if she had delivered")
    store.deliver(chair, 5)
    expect chair.witness(1) fails e and e.message.contains("if she had delivered")
    expect chair.client.send(Server.witnessing.object(1, "No")) fails e and e.kind is :forbidden
    expect chair.client.send(Server.reports.one(1)).standing is :grows_nothing
  })
}

test "a chair who had delivered can witness, even if she has sold it all" with scenarios {
  play(() => {
    (store, chair) = (village(), member("chair"))
    store.deliver(store.asha, 100)
    store.deliver(chair, 5)
    if each(false, true) { store.sell(chair, 5) }
    chair.witness(store.reweigh([84]))
    expect store.weights().ends_with("= 84.00")
  })
}

test "a withdrawn reweighing never counts, and frees what it held back" with scenarios {
  play(() => {
    store = with_a_loss_waiting()
    withdrawal = Server.witnessing.withdraw(1, "The scale was wet")
    expect store.asha.client.send(withdrawal) fails e and e.kind is :forbidden
    store.juma.client.send(withdrawal)
    expect store.asha.witness(1) fails e and e.message.contains("withdrawn")
    store.sell(store.asha, 60)
    store.asha.witness(store.reweigh([38]))
    expect store.withdraw(2) fails _
    expect store.weights() == "0.00 + 38.00 + 0.00 = 38.00"
  })
}

test "a pile may be found unchanged, or all gone" with scenarios {
  play(() => {
    store = village()
    store.deliver(store.asha, 3)
    store.asha.witness(store.reweigh([3]))
    expect store.weights() == "3.00 + 0.00 + 0.00 = 3.00"
    store.asha.witness(store.reweigh([]))
    expect store.weights() == "0.00 + 0.00 + 0.00 = 0.00"
  })
}

test "only a grower objects, and only while a reweighing is waiting" with scenarios {
  play(() => {
    (store, objection) = (with_a_loss_waiting(), Server.witnessing.object(1, "A sack was missed"))
    expect store.juma.client.send(objection) fails e and e.kind is :forbidden
    store.asha.client.send(objection)
    store.zuhura.witness(1)
    expect store.bimkubwa.client.send(objection) fails e and e.message.contains("already")
  })
}

test "a second objection doesn't erase the first" with scenarios {
  play(() => {
    store = with_a_loss_waiting()
    asha = store.asha.client
    asha.send(Server.witnessing.object(1, "A sack was missed"))
    expect asha.send(Server.witnessing.object(1, "The scale was wet too")) fails e
      and e.kind is :invalid
    store.zuhura.client.send(Server.witnessing.object(1, "So it was"))
    expect asha.send(Server.reports.one(1)).objections.map(it => copy it.reason)
      == ["A sack was missed", "So it was"]

    // She may object to the next one.
    store.withdraw(1)
    asha.send(Server.witnessing.object(store.reweigh([95]), "The scale is still wet"))
  })
}
