import extra/data_table { Query }
import server/scenarios { kill, start }
import ../share/kilograms { Kg, most }
import ./amendment_reports
import ./browsing
import ./main { play }
import ./pile
import ./proposing { Request }
import ./reports
import ./scale
import ./stores {
  with_100_each, with_60_and_40, with_a_zero_too_many, with_all_of_ashas_sold, with_the_wrong_name,
}
import ./village { Village, line_was, version, village }
import ./villagers { Member, added, change_role, is_refused, member }
import ./witnessing

// The rows of the book's download, from this line on.
fn rows_from(store: Village, line: Int) -> List<Text> {
  store.asha.client.get("/book.csv").body.lines()[line..].map(row => row.trim().replace("\"", ""))
}

test "a delivery under the wrong name is moved, once, by a witness whom it doesn't credit"
    with scenarios {
  play(() => {
    store = with_the_wrong_name()
    written = rows_from(store, 1)
    _ = store.propose(line_was(2, store.bimkubwa, 50))
    expect store.sell(store.asha, 90.01) fails e and e.message.contains("90.00 kg")
    expect store.weigh([]) fails e and e.message.contains("amendment is still waiting")
    expect store.propose(:scale(1, 190)) fails e
      and e.message.contains("amendment is still waiting")
    expect store.bimkubwa.witness_amendment(1) fails e and e.message.contains("credits you")
    expect store.juma.witness_amendment(1) fails e and e.kind is :forbidden
    store.asha.witness_amendment(1)
    for _ in 0..2 {
      expect store.zuhura.witness_amendment(1) fails e and e.message.contains("already been")
      expect store.withdraw_amendment(1) fails e and e.message.contains("already been")
      expect store.weights() == "90.00 + 90.00 + 0.00 = 180.00"
      expect store.held_back() == "0.00 0.00 0.00"
      expect rows_from(store, 1)
        == written + [
          "6,2027-03-01,Asha,Amendment 1,-45.00,Asha",
          "7,2027-03-01,Bimkubwa,Amendment 1,45.00,Asha",
        ]
      second = store.bimkubwa.client.send(Server.browsing.find(Query {})).rows.reversed()[1]
      expect second.grower == "Asha" and second.change == 50 and second.amended?.by == 1
      kill()
      start([])
    }
  })
}

test "a line is amended through two reweighings, and amended again" with scenarios {
  play(() => {
    store = with_a_zero_too_many()
    expect store.weights() == "116.92 + 35.08 + 88.00 = 240.00"
    store.amend(line_was(1, store.asha, 50))
    expect store.weights() == "38.00 + 114.00 + 88.00 = 240.00"
    expect rows_from(store, 9).map(row => row.split(',').list()[2]) == ["Asha", "Bimkubwa"]
    expect store.propose(line_was(1, store.asha, 50)) fails e and e.message.contains("says already")
    expect store.propose(line_was(1, store.asha, 39.99)) fails e
      and e.message.contains("At reweighing 1 ")
    store.amend(line_was(1, store.asha, 40))
    expect store.weights() == "32.00 + 120.00 + 88.00 = 240.00"
    store.amend(line_was(1, store.asha, 500))
    expect store.weights() == "116.92 + 35.08 + 88.00 = 240.00"
  })
}

test "the scale's figure is amended, and a delivery goes on meanwhile" with scenarios {
  play(() => {
    store = with_60_and_40()
    store.find(9)
    store.deliver(store.zuhura, 20)
    expect store.propose(:scale(1, 100.01)) fails e and e.message.contains("At reweighing 1 ")
    _ = store.propose(:scale(1, 90))
    store.deliver(store.bimkubwa, 10)
    store.asha.witness_amendment(1)
    expect store.weights() == "54.00 + 46.00 + 20.00 = 120.00"
    expect store.propose(:scale(1, 90)) fails e and e.message.contains("says already")
  })
}

test "a grower who oversold in good faith is put at zero, and doesn't repay it" with scenarios {
  play(() => {
    store = with_all_of_ashas_sold()
    store.bimkubwa.witness_amendment(store.propose(line_was(3, store.zuhura, 200)))
    expect store.weights() == "0.00 + 80.00 + 160.00 = 240.00"
    store.deliver(store.asha, 30)
    store.find(243)
    expect store.weights() == "27.00 + 72.00 + 144.00 = 243.00"
    store.amend(:scale(2, 216))
    expect store.weights() == "24.00 + 64.00 + 128.00 = 216.00"

    // Her own entries may lessen what she oversold, but not add to it.
    expect store.propose(line_was(7, store.asha, 97)) fails e
      and e.message == "Asha would have oversold 13.00 kg, which is 1.00 kg more than now."
    store.amend(line_was(7, store.asha, 90))
    expect store.weights() == "23.48 + 64.17 + 128.35 = 216.00"
  })
}

test "a sale of what wasn't hers has to be put right first" with scenarios {
  play(() => {
    store = with_the_wrong_name()
    store.sell(store.asha, 100)
    expect store.propose(line_was(2, store.bimkubwa, 50)) fails e
      and e.message == "Asha would have oversold 10.00 kg."
    store.strike_out(6)
    store.sell(store.asha, 90)
    store.amend(line_was(2, store.bimkubwa, 50))
    expect store.weights() == "0.00 + 90.00 + 0.00 = 90.00"
    expect store.strike_out(8) fails e and e.message.contains("An amendment has been worked out")
    store.amend(line_was(8, store.asha, 80))
    expect store.weights() == "10.00 + 90.00 + 0.00 = 100.00"
  })
}

test "a withdrawn amendment never counts, and its proposer never witnesses" with scenarios {
  play(() => {
    (store, chair) = (village(), member("chair").client)
    for grower in [copy store.asha, copy store.asha, copy store.bimkubwa] {
      store.deliver(grower, 100)
    }

    store.find(180)
    request = line_was(2, store.bimkubwa, 100)
    seen = store.juma.look_at(request)
    for other in [copy store.asha.client, copy chair] {
      expect other.send(Server.proposing.propose(request, "A slip", seen)) fails e
        and e.kind is :forbidden
    }

    _ = store.propose(request)
    store.asha.client.send(Server.amending.object(1, "It was mine"))
    store.withdraw_amendment(1)
    expect store.weights() == "120.00 + 60.00 + 0.00 = 180.00"
    expect store.held_back() == "0.00 0.00 0.00"
    expect store.zuhura.witness_amendment(1) fails e and e.message.contains("withdrawn")

    _ = store.propose(line_was(2, store.asha, 0))
    change_role(store.juma, :storekeeper, :grower)
    expect store.juma.witness_amendment(2) fails e and e.message.contains("You proposed")
    store.bimkubwa.witness_amendment(2)
    expect store.weights() == "90.00 + 90.00 + 0.00 = 180.00"
  })
}

test "an amendment that writes no line is a stop before the next reweighing" with scenarios {
  play(() => {
    store = village()
    store.deliver(store.asha, 100)
    store.find(90)
    store.sell(store.asha, 50)
    store.amend(line_was(1, store.asha, 110))
    expect rows_from(store, 4).is_empty()
    store.find(40)
    store.amend(:forgotten(2, :delivery, version(store.bimkubwa, 120)))
    expect store.weights() == "10.00 + 30.00 + 0.00 = 40.00"

    // That delivery came after the first amendment, so it can't make up the total there.
    expect store.propose(:scale(1, 49.99)) fails e
      and e.message.starts_with("At amendment 1 the book would have had -0.01 kg")
  })
}

test "a full store can be amended, but not overfilled by a witness" with scenarios {
  play(() => {
    store = village()
    store.deliver(store.bimkubwa, most)
    store.find(most)
    store.amend(line_was(1, store.asha, most))
    expect store.weights() == "10000000.00 + 0.00 + 0.00 = 10000000.00"

    store.find(5)
    _ = store.propose(:scale(2, 50))
    store.deliver(store.bimkubwa, most - 49.99)
    expect store.zuhura.witness_amendment(2) fails e and e.message.contains("more than a store")
    store.sell(store.bimkubwa, 0.01)
    store.zuhura.witness_amendment(2)
  })
}

test "whoever could witness an amendment can object to it, once, and it's no veto" with scenarios {
  play(() => {
    store = with_the_wrong_name()
    objection =
      Server.amending.object(store.propose(line_was(2, store.bimkubwa, 50)), "It was mine")
    for other in [copy store.juma, member("chair")] {
      expect other.client.send(objection) fails e and e.kind is :forbidden
    }

    store.asha.client.send(objection)
    expect store.asha.client.send(objection) fails e and e.message.contains("already objected")
    store.zuhura.witness_amendment(1)
    expect store.zuhura.client.send(objection) fails e and e.message.contains("already been")
  })
}

test "reweighing 1 and amendment 1 each keep their own objections" with scenarios {
  play(() => {
    store = with_100_each()
    asha = store.asha.client
    to_reweighing = Server.witnessing.object(store.reweigh([180]), "A sack was missed")
    asha.send(to_reweighing)
    expect asha.send(to_reweighing) fails e
      and e.message == "You've already objected to this reweighing."
    store.zuhura.witness(1)

    to_amendment = Server.amending.object(store.propose(:scale(1, 190)), "It was 195")
    expect not asha.send(Server.amendment_reports.one(1)).has_objected
    asha.send(to_amendment)
    expect asha.send(to_amendment) fails e
      and e.message == "You've already objected to this amendment."
    expect asha.send(Server.reports.one(1)).objections.map(it => copy it.reason)
      == ["A sack was missed"]
    expect asha.send(Server.amendment_reports.one(1)).objections.map(it => copy it.reason)
      == ["It was 195"]
    store.zuhura.witness_amendment(1)
    expect store.weights() == "95.00 + 95.00 + 0.00 = 190.00"
  })
}

test "a grower objects to an amendment that credits her, once, but can't witness it"
    with scenarios {
  play(() => {
    store = with_the_wrong_name()
    bi = store.bimkubwa
    objection = Server.amending.object(store.propose(line_was(2, bi, 50)), "It isn't mine")
    bi.client.send(objection)
    for reader in [copy store.asha, copy bi, copy store.juma, member("chair")] {
      objections = reader.client.send(Server.amendment_reports.one(1)).objections
      expect objections.map(it => "{it.name}: {it.reason}") == ["Bimkubwa: It isn't mine"]
    }

    expect bi.client.send(objection) fails e and e.message.contains("already objected")
    expect bi.witness_amendment(1) fails e and e.message.contains("credits you")
    expect store.juma.client.send(objection) fails e and e.kind is :forbidden
    store.asha.witness_amendment(1)
    expect store.weights() == "90.00 + 90.00 + 0.00 = 180.00"
  })
}

test "being credited or having weighed lets a chair object, but not a storekeeper or the proposer"
    with scenarios {
  has_weighed = each(false, true)
  play(() => {
    store = with_the_wrong_name()
    (juma, zuhuras) = (copy store.juma, store.hand_over())
    request = if has_weighed { Request.scale(1, 190) } else { line_was(2, juma, 50) }
    objection = Server.amending.object(zuhuras.propose(request), "No")
    change_role(juma, :grower, :storekeeper)
    change_role(store.zuhura, :storekeeper, :grower)
    for other in [copy juma, copy store.zuhura] {
      expect other.client.send(objection) fails e and e.kind is :forbidden
    }

    change_role(juma, :storekeeper, :chair)
    juma.client.send(objection)
    expect juma.witness_amendment(1) fails e and e.kind is :forbidden

    // Now it's his own proposal.
    change_role(juma, :chair, :storekeeper)
    store.withdraw_amendment(1)
    his_own = Server.amending.object(store.propose(request), "No")
    change_role(juma, :storekeeper, :grower)
    expect juma.client.send(his_own) fails e and e.kind is :forbidden
  })
}

test "a former storekeeper can't witness an amendment of his own figure, but can one of a line"
    with scenarios {
  play(() => {
    store = with_the_wrong_name()
    zuhuras = store.hand_over()
    _ = zuhuras.propose(:scale(1, 190))
    expect store.juma.witness_amendment(1) fails e
      and e.kind is :forbidden
      and e.message.contains("You worked the scale")
    store.juma.client.send(Server.amending.object(1, "It showed 180"))
    store.asha.witness_amendment(1)
    expect store.weights() == "142.50 + 47.50 + 0.00 = 190.00"

    store.juma.witness_amendment(zuhuras.propose(line_was(2, store.bimkubwa, 50)))
    expect store.weights() == "95.00 + 95.00 + 0.00 = 190.00"

    // The weighing is still his, though its figure has been amended once.
    _ = zuhuras.propose(:scale(1, 180))
    expect store.juma.witness_amendment(3) fails e and e.message.contains("You worked the scale")
  })
}

type Part = starts | adds_a_load | removes_a_load | finishes

test "whoever had a part in a weighing can't witness an amendment of its figure, but can others"
    with scenarios {
  part = each(Part.starts, :adds_a_load, :removes_a_load, :finishes)
  play(() => {
    (store, helper) = (village(), added("Haji", :storekeeper))
    store.deliver(store.asha, 100)
    (if part is :starts { helper } else { store.juma }).client.send(Server.scale.start())
    for load in 1..=2 { store.add_load(Kg(40 + load)) }
    tally = store.tally()
    match part {
      :starts | :finishes => {}
      :adds_a_load => helper.client.send(Server.scale.add_load(tally.id, 5))
      :removes_a_load => helper.client.send(Server.scale.remove_load(tally.id, tally.loads[0].id))
    }

    store.zuhura.witness((if part is :finishes { helper } else { store.juma }).finish())
    store.find(30)
    change_role(helper, :storekeeper, :grower)
    _ = store.propose(:scale(1, 90))
    expect helper.witness_amendment(1) fails e and e.message.contains("You worked the scale")
    store.withdraw_amendment(1)
    helper.witness_amendment(store.propose(:scale(2, 35)))
    helper.witness_amendment(store.propose(:forgotten(1, :delivery, version(store.asha, 5))))
  })
}

// Tries her on a reweighing and on an amendment, neither of which changes a weight.
fn may_witness(store: Village, chair: Member) -> Bool {
  total = store.asha.client.send(Server.pile.now()).total
  reweighing = store.reweigh([total])
  is_allowed = not is_refused(() => chair.witness(reweighing))
  if not is_allowed { store.zuhura.witness(reweighing) }
  amendment = store.propose(:scale(reweighing, total - 1))
  objection = Server.amending.object(amendment, "No")
  expect is_allowed != is_refused(() => chair.client.send(objection))
  expect is_allowed != is_refused(() => chair.witness_amendment(amendment))
  if not is_allowed { store.withdraw_amendment(amendment) }
  is_allowed
}

test "a chair's right to witness follows the amended book" with scenarios {
  play(() => {
    (store, chair) = (village(), member("chair"))
    store.deliver(store.asha, 100)
    store.deliver(chair, 10)
    store.find(50)
    store.withdraw_amendment(store.propose(line_was(2, store.asha, 10)))
    expect may_witness(store, chair)
    store.amend(line_was(2, store.asha, 10))
    expect not may_witness(store, chair)
    store.amend(line_was(2, chair, 8))
    expect may_witness(store, chair)
    store.amend(line_was(2, chair, 0))
    expect not may_witness(store, chair)

    added = store.propose(:forgotten(1, :delivery, version(chair, 5)))
    expect chair.witness_amendment(added) fails e and e.kind is :forbidden
    store.zuhura.witness_amendment(added)
    expect may_witness(store, chair)
    store.amend(:entry(:added(added, 1), version(store.bimkubwa, 5)))
    expect not may_witness(store, chair)
  })
}
