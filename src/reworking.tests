import server/scenarios
import ../share/kilograms { Kg }
import ./main { play }
import ./proposing { Request }
import ./stores { with_100_each }
import ./village { Village, line_was, version, village }
import ./villagers { Member, added, is_refused }

// The 180 kg that were found were really 100, and Asha has sold all that she seemed to have.
fn after_ashas_sale(before_it: fn(Village)) -> Village {
  store = with_100_each()
  store.find(180)
  before_it(store)
  store.sell(store.asha, 90)
  store
}

fn with_a_late_delivery() -> Village {
  store = after_ashas_sale(_ => {})
  store.deliver(store.zuhura, 100)
  store
}

fn Member.weight(self) -> Kg { @statement().weight }

fn Member.account(self) -> Text {
  statement = @statement()
  sums = statement.totals
  "has {statement.weight}, oversold {sums.oversold}, bore {sums.borne}, dried {sums.lost}"
}

test "a late delivery bears nothing that was oversold" with scenarios {
  (is_before_the_sale, has_a_struck_sale) = (each(false, true), each(false, true))
  play(() => {
    store = after_ashas_sale(it => if is_before_the_sale { it.deliver(it.zuhura, 100) })
    if not is_before_the_sale { store.deliver(store.zuhura, 100) }
    if has_a_struck_sale {
      store.sell(store.bimkubwa, 90)
      store.strike_out(7)
    }

    store.amend(:scale(1, 100))
    expect store.asha.account() == "has 0.00, oversold 40.00, bore 0.00, dried 50.00"
    expect store.bimkubwa.account() == "has 10.00, oversold 0.00, bore 40.00, dried 50.00"
    expect store.zuhura.account() == "has 100.00, oversold 0.00, bore 0.00, dried 0.00"
  })
}

test "a late delivery bears nothing that was oversold, even if its grower has a stake"
    with scenarios {
  play(() => {
    store = with_a_late_delivery()
    store.deliver(store.bimkubwa, 60)
    store.amend(:scale(1, 100))
    expect store.weights() == "0.00 + 70.00 + 100.00 = 170.00"
  })
}

test "what dried away at the same stop is shared by what each has left" with scenarios {
  play(() => {
    store = with_a_late_delivery()
    store.find(99)
    store.amend(:scale(1, 100))
    expect store.asha.account() == "has 0.00, oversold 40.00, bore 0.00, dried 50.00"
    expect store.bimkubwa.account() == "has 9.00, oversold 0.00, bore 40.00, dried 51.00"
    expect store.zuhura.account() == "has 90.00, oversold 0.00, bore 0.00, dried 10.00"
  })
}

test "an amendment is refused if too little has stayed to cover what's oversold" with scenarios {
  play(() => {
    store = with_a_late_delivery()
    store.sell(store.bimkubwa, 30)
    expect store.propose(:scale(1, 100)) fails e
      and e.message.starts_with("20.00 kg of what would have been oversold can't be covered")
    expect store.propose(:scale(1, 119.99)) fails e and e.message.starts_with("0.01 kg of what")
    store.amend(:scale(1, 120))
    expect store.weights() == "0.00 + 0.00 + 100.00 = 100.00"
  })
}

test "each stake is the least that its grower has had since the reweighing" with scenarios {
  play(() => {
    (store, mize) = (village(), added("Mize"))
    store.deliver(store.asha, 100)
    store.deliver(store.bimkubwa, 100)
    store.deliver(store.zuhura, 150)
    store.find(336)
    store.sell(store.asha, 96)
    store.sell(store.bimkubwa, 42)
    store.deliver(mize, 100)
    store.deliver(store.bimkubwa, 50)
    mize.witness_amendment(store.propose(line_was(3, store.zuhura, 200)))
    expect store.asha.account() == "has 0.00, oversold 12.00, bore 0.00, dried 16.00"
    expect store.weights() == "0.00 + 89.60 + 158.40 = 348.00"
    expect mize.account() == "has 100.00, oversold 0.00, bore 0.00, dried 0.00"
  })
}

test "a stake doesn't bear twice over at the cost of a later delivery" with scenarios {
  play(() => {
    (store, mize) = (village(), added("Mize"))
    store.deliver(store.asha, 100)
    store.deliver(store.bimkubwa, 100)
    store.deliver(store.zuhura, 100)
    store.find(270)
    store.sell(store.asha, 90)
    store.deliver(store.bimkubwa, 200)
    mize.witness_amendment(store.propose(:scale(1, 210)))
    expect store.weights() == "0.00 + 260.00 + 60.00 = 320.00"

    // At 150, Bimkubwa's 50 bear 20 for Asha and then 30 for Zuhura, and nothing is left of them.
    store.sell(store.zuhura, 60)
    expect store.propose(:scale(1, 149.97)) fails e and e.message.starts_with("0.03 kg of what")
    mize.witness_amendment(store.propose(:scale(1, 150)))
    expect store.weights() == "0.00 + 200.00 + 0.00 = 200.00"
  })
}

test "a second oversold stop with no reweighing between is split by the stakes" with scenarios {
  play(() => {
    (store, mize) = (with_100_each(), added("Mize"))
    store.deliver(store.zuhura, 100)
    store.deliver(mize, 100)
    store.find(400)
    store.sell(store.asha, 100)
    store.deliver(store.bimkubwa, 60)
    store.amend(:scale(1, 280))
    expect store.weights() == "0.00 + 120.00 + 60.00 = 240.00" and mize.weight() == 60

    // Bimkubwa's stake is 64, though only 52 kg of it are left, and Zuhura's is 52.
    store.sell(mize, 60)
    store.amend(:scale(1, 256))
    expect store.asha.statement().totals.oversold == 36 and mize.statement().totals.oversold == 8
    expect store.weights() == "0.00 + 107.59 + 48.41 = 156.00"
  })
}

test "a tie goes to whoever was added first, in a reweighing and when it's reworked"
    with scenarios {
  play(() => {
    store = village()
    for grower in [copy store.zuhura, copy store.bimkubwa, copy store.asha] {
      store.deliver(grower, 10)
    }

    store.find(29.99)
    expect store.weights() == "9.99 + 10.00 + 10.00 = 29.99"
    store.amend(:scale(1, 29.98))
    expect store.weights() == "9.99 + 9.99 + 10.00 = 29.98"
    store.amend(:scale(1, 29.99))
    expect store.weights() == "9.99 + 10.00 + 10.00 = 29.99"
  })
}

test "only a witnessed reweighing gives a delivery a stake" with scenarios {
  is_witnessed = each(false, true)
  play(() => {
    store = after_ashas_sale(it => {
      it.deliver(it.zuhura, 50)
      if is_witnessed { it.find(230) } else { it.withdraw(it.reweigh([230])) }
    })

    store.amend(:forgotten(1, :delivery, version(store.juma, 160)))
    expect store.zuhura.weight() == if is_witnessed { 38.89 } else { 50 }
  })
}

type Hundredths = Int where 1 <= it <= 20_000
type Seller = asha | bimkubwa

// What's amended is from before the reweighing, so no late delivery was in that pile.
type Slip = figure(Hundredths) | zuhuras_delivery(Hundredths) | forgotten(Hundredths)

data Turn { late: Hundredths, sells_out: Seller?, slip: Slip }

type Turns = List<Turn> where it.size <= 5

test "whoever oversells, and however often, a delivery since the reweighing stays whole" (
  zuhuras_first: Hundredths,
  turns: Turns,
) with scenarios {
  set_time_limit(3m)
  play(() => {
    (store, mize) = (village(), added("Mize"))
    store.deliver(store.asha, 100)
    store.deliver(store.bimkubwa, 100)
    store.deliver(store.zuhura, Kg.units(zuhuras_first))
    store.find(200)
    var late: Kg = 0
    for turn in turns {
      late += Kg.units(turn.late)
      store.deliver(mize, Kg.units(turn.late))
      store.deliver(store.zuhura, Kg.units(turn.late))
      if turn.sells_out is some(who) {
        seller = if who is :asha { store.asha } else { store.bimkubwa }
        if seller.weight() > 0 { store.sell(seller, seller.weight()) }
      }

      request: Request = match turn.slip {
        :figure(less) => :scale(1, 200 - Kg.units(less))
        :zuhuras_delivery(right) => line_was(3, store.zuhura, Kg.units(right))
        :forgotten(weight) => :forgotten(1, :delivery, version(store.juma, Kg.units(weight)))
      }

      _ = is_refused(() => mize.witness_amendment(store.propose(request)))
      expect mize.weight() == late and store.zuhura.weight() >= late
    }
  })
}
