import test_tabs { BrowserTab, css }
import server/scenarios { kill, start }
import ../../share/kilograms { Kg }
import ../../src/main { play }
import ../../src/stores { eventful_village, with_60_and_40 }
import ../../src/village { Village, village }
import ../../src/villagers { added }

// 700 kg have dried to 690, and Zuhura has delivered since.
fn with_two_loads_to_witness() -> Village {
  store = village()
  store.deliver(store.asha, 500)
  store.deliver(store.bimkubwa, 200)
  _ = store.reweigh([400, 290])
  store.deliver(store.zuhura, 50)
  store
}

test "a grower checks the figures and her share, and witnesses" with scenarios, test_tabs {
  play(() => {
    store = with_two_loads_to_witness()
    (tab, zuhuras) =
      (store.asha.client.open_tab("/reweighings"), store.zuhura.client.open_tab("/reweighings/1"))
    expect tab.texts(css(".from-to, .change")) == ["700.00 → 690.00 kg", "−10.00 kg"]
    tab.click("Reweighing 1")
    expect tab.texts(css(".figures dd")) == ["700.00 kg", "690.00 kg", "10.00 kg 1.43%"]
    expect tab.texts(css(".share dd")) == ["500.00 kg", "−7.14 kg", "492.86 kg"]
    expect tab.is_visible(
      "500.00 kg of 700.00 kg is about 71.4% of the pile, so it bears about 71.4% of the loss."
    )
    expect tab.texts(css("tbody td"))
      == ["Asha", "500.00", "7.14", "492.86", "Bimkubwa", "200.00", "2.86", "197.14"]
    tab.click("2 loads on the scale")
    expect tab.texts(css(".loads li")) == ["400.00 kg", "290.00 kg"]
    expect zuhuras.is_visible("You had no seaweed in this pile, so you bear none of its loss.")
    expect zuhuras.is_visible("I witnessed this")

    tab.click("I witnessed this")
    tab.click("Yes, I saw it")
    expect store.weights() == "492.86 + 197.14 + 50.00 = 740.00"
    test_tabs.wait(5s)
    expect zuhuras.is_visible("Witnessed by Asha, Mar 1, 2027, 12:00 PM")
    expect not zuhuras.is_visible("I witnessed this")
  })
}

test "the storekeeper can't witness, and withdraws while a grower is deciding"
    with scenarios, test_tabs {
  play(() => {
    store = with_two_loads_to_witness()
    (keepers, ashas) =
      (store.juma.client.open_tab("/reweighings/1"), store.asha.client.open_tab("/reweighings/1"))
    expect not keepers.is_visible("I witnessed this") and not ashas.is_visible("Withdraw it")
    ashas.click("I witnessed this")
    ashas.set_network(:offline)
    keepers.click("Withdraw it")
    keepers.type("What was wrong?", "The scale was wet")
    keepers.click("Withdraw")
    expect keepers.is_visible("Withdrawn by Juma, Mar 1, 2027, 12:00 PM: The scale was wet")
    ashas.click("Yes, I saw it")
    ashas.set_network(:ok)
    test_tabs.wait(20s)
    expect ashas.has_text(css("body"), "The storekeeper has withdrawn this reweighing.")
    expect store.weights() == "500.00 + 200.00 + 50.00 = 750.00"
  })
}

test "the storekeeper is told what withdrawing does, and the next loss is shared by all"
    with scenarios, test_tabs {
  play(() => {
    store = village()
    store.deliver(store.asha, 100)
    _ = store.reweigh([90])
    store.deliver(store.bimkubwa, 100)
    tab = store.juma.client.open_tab("/reweighings/1")
    tab.click("Withdraw it")
    expect tab.is_visible(
      "The shares that are held back can then be sold, and deliveries made since will share the next loss."
    )
    tab.type("What was wrong?", "The scale was wet")
    tab.click("Withdraw")
    store.bimkubwa.witness(store.reweigh([190]))
    expect store.weights() == "95.00 + 95.00 + 0.00 = 190.00"
    expect store.reweigh([190.01]) fails e and e.message.contains("can't weigh more")
  })
}

test "a reweighing names each storekeeper who had a part in it" with scenarios, test_tabs {
  play(() => {
    (store, haji) = (village(), added("Haji", :storekeeper))
    store.deliver(store.asha, 100)
    store.weigh([50, 40])
    _ = haji.finish()
    expect store.asha.client.open_tab("/reweighings/1")
      .is_visible("Weighed by Juma and Haji, Mar 1, 2027, 12:00 PM")
  })
}

test "an objection is shown to the next grower, who may still witness" with scenarios, test_tabs {
  play(() => {
    store = with_two_loads_to_witness()
    tab = store.asha.client.open_tab("/reweighings/1")
    tab.click("Something is wrong")
    tab.type("What was wrong?", "A sack was missed")
    tab.click("Object")
    expect not tab.is_visible("Something is wrong") and tab.count(css("dialog")) == 0
    zuhuras = store.zuhura.client.open_tab("/reweighings/1")
    expect zuhuras.is_visible("Asha objected: A sack was missed")
    expect zuhuras.is_visible("Something is wrong")
    store.zuhura.witness(1)
  })
}

test "past reweighings are listed, and a withdrawn one is struck through"
    with scenarios, test_tabs {
  play(() => {
    tab = eventful_village().asha.client.open_tab("/reweighings")
    expect tab.texts(css("li .change")) == ["−20.00 kg", "−362.00 kg", "−40.00 kg"]
    expect tab.texts(css("li .badge")) == ["Waiting for a witness", "Withdrawn", "Witnessed"]
    expect tab.texts(css(".struck")) == ["−362.00 kg"]
    tab.click("Reweighing 1")
    expect tab.texts(css(".figures dd")) == ["400.00 kg", "360.00 kg", "40.00 kg 10%"]
    expect tab.is_visible("The shares add up to 40.00 kg.")
    tab.visit("/reweighings/9")
    expect tab.is_visible("There's no such reweighing.")
  })
}

// ## What was entered during the weighing

fn entered(tab: BrowserTab) -> List<Text> { tab.texts(css(".entered tbody tr")) }

test "a witness is shown a delivery that was entered during the weighing"
    with scenarios, test_tabs {
  play(() => {
    store = village()
    store.deliver(store.asha, 90)
    store.weigh([90])
    store.deliver(store.juma, 10, is_before_weighing: true)
    _ = store.juma.finish()
    tab = store.asha.client.open_tab("/reweighings/1")
    rows: List<Text> = ["Delivery Mar 1, 2027, line 2 Juma +10.00 kg"]
    in_all = "1 entry was recorded during the weighing, with a net change of +10.00 kg."
    expect entered(tab) == rows and tab.is_visible(in_all)
    expect tab.has_text(css(".entered ~ .decision"), "I witnessed this")

    tab.click("I witnessed this")
    expect tab.has_text(css("dialog"), in_all)
    tab.click("Yes, I saw it")
    expect store.weights() == "81.00 + 0.00 + 0.00 = 90.00"
    expect store.juma.client.open_tab("/growers/{store.juma.id}").texts(css(".hero-weight"))
      == ["9.00 kg"]
    expect entered(tab) == rows
    kill()
    start([])
    tab.reload()
    expect entered(tab) == rows and tab.is_visible(in_all)
  })
}

test "a striking out and a sale are listed, without the buyer or the price"
    with scenarios, test_tabs {
  play(() => {
    store = village()
    store.deliver(store.asha, 100)
    store.deliver(store.bimkubwa, 50)
    store.deliver(store.juma, 10)
    store.sell(store.juma, 10)
    store.weigh([])
    store.strike_out(4)
    store.sell(store.bimkubwa, 20, "Zanea", 800, is_before_weighing: true)
    store.add_load(126)
    _ = store.juma.finish()
    tab = store.asha.client.open_tab("/reweighings/1")
    expect entered(tab) == [
      "Correction Mar 1, 2027, line 5 Strikes out line 4: A slip Juma +10.00 kg",
      "Sale Mar 1, 2027, line 6 Bimkubwa −20.00 kg",
    ]
    expect tab.is_visible(
      "2 entries were recorded during the weighing, with a net change of −10.00 kg."
    )
    expect not tab.received_text().contains("Zanea") and not tab.received_text().contains(":800")
    expect tab.texts(css("td .change-loss")) == ["10.00", "3.00", "1.00"]
  })
}

test "entries from a weighing that was given up, or from afterwards, aren't listed"
    with scenarios, test_tabs {
  play(() => {
    store = village()
    store.deliver(store.asha, 100)
    store.weigh([])
    store.deliver(store.bimkubwa, 5, is_before_weighing: true)
    store.juma.give_up()
    _ = store.reweigh([84])
    store.deliver(store.bimkubwa, 7)
    tab = store.asha.client.open_tab("/reweighings/1")
    expect tab.count(css(".entered")) == 0
    expect tab.texts(css("td .change-loss")) == ["20.00", "1.00"]
    tab.click("I witnessed this")
    expect not tab.has_text(css("dialog"), "during the weighing")
  })
}

test "a long list of entries from a weighing is all on one page" with scenarios, test_tabs {
  play(() => {
    store = village()
    store.deliver(store.asha, 100)
    store.weigh([100])
    for _ in 0..120 { store.deliver(store.juma, 0.5, is_before_weighing: true) }
    tab = store.asha.client.open_tab("/reweighings/{store.juma.finish()}")
    expect entered(tab).size == 120
    expect tab.is_visible(
      "120 entries were recorded during the weighing, with a net change of +60.00 kg."
    )
  })
}

type Grower = Int where 0 <= it <= 1
type Kilos = Int where 1 <= it <= 9
type Move = deliver(Grower, Kilos) | sell(Grower, Kilos) | strike_out
type Moves = List<Move> where it.size <= 3
type Ending = given_up | withdrawn | witnessed

// What's recorded before a weighing, during it, and while it waits for a witness.
data Round { before: Moves, during: Moves, after: Moves, ending: Ending }

type Rounds = List<Round> where 1 <= it.size <= 4

data Slip { number: Int, kind: Text, grower: Grower, kilos: Int }

// `open` has the lines that can still be struck out.
type Notebook { lines: Int, open: List<Slip> = [] }

fn Notebook.record(edit self, store: Village, moves: [Move], is_weighing: Bool) -> List<Slip> {
  growers = [copy store.asha, copy store.juma]
  var written = List<Slip>()
  for move in moves {
    number = @lines + 1
    slip = match move {
      :deliver(grower, kilos) => {
        store.deliver(growers[grower], Kg(kilos), is_before_weighing: is_weighing)
        Slip { number, kind: "Delivery", grower, kilos }
      }
      :sell(grower, kilos) => {
        store.sell(growers[grower], Kg(kilos), is_before_weighing: is_weighing)
        Slip { number, kind: "Sale", grower, kilos: -kilos }
      }
      :strike_out => {
        struck = @open.pop() else continue
        store.strike_out(struck.number)
        Slip { number, kind: "Correction", grower: struck.grower, kilos: -struck.kilos }
      }
    }

    @lines = number
    if move is not :strike_out { @open.push(slip) }
    written.push(slip)
  }

  written
}

fn signed(kilos: Int) -> Text {
  sign = if kilos > 0 { "+" } else if kilos < 0 { "−" } else { "" }
  "{sign}{kilos.abs()}.00 kg"
}

fn expect_listed(tab: BrowserTab, reweighing: Int, slips: [Slip]) {
  tab.visit("/reweighings/{reweighing}")
  rows = entered(tab)
  expect rows.size == slips.size
  for i, slip in slips {
    expect rows[i].starts_with("{slip.kind} Mar 1, 2027, line {slip.number} ")
    expect rows[i].ends_with("{["Asha", "Juma"][slip.grower]} {signed(slip.kilos)}")
  }

  if slips.is_empty() {
    expect tab.count(css(".entered")) == 0
  } else {
    expect tab.has_text(css(".entered"), "a net change of {signed(slips.sum(slip => slip.kilos))}.")
  }
}

test "a reweighing lists all that was recorded during its weighing, and nothing else" (
  rounds: Rounds,
) with scenarios, test_tabs {
  set_time_limit(5m)
  play(() => {
    store = village()
    store.deliver(store.asha, 500)
    store.deliver(store.juma, 500)
    tab = store.zuhura.client.open_tab("/")
    var notebook = Notebook { lines: 2 }, recorded = List<(Int, List<Slip>)>()
    for round in rounds {
      _ = notebook.record(store, round.before, false)
      store.weigh([])
      during = notebook.record(store, round.during, true)
      if round.ending is :given_up {
        store.juma.give_up()
        continue
      }

      store.add_load(store.tally().in_book - 1)
      number = store.juma.finish()
      notebook.open.clear()
      _ = notebook.record(store, round.after, false)
      expect_listed(tab, number, during)
      recorded.push((number, during))
      if round.ending is :withdrawn {
        store.withdraw(number)
      } else {
        store.zuhura.witness(number)
        notebook.lines += 2  // for the two shares
      }
    }

    for (number, during) in recorded { expect_listed(tab, number, during) }
  })
}

// ## After an amendment

test "a reweighing keeps its figures, beside those that it's been amended to"
    with scenarios, test_tabs {
  play(() => {
    store = with_60_and_40()
    store.find(9)
    store.find(8)
    store.amend(:scale(1, 90))
    tab = store.asha.client.open_tab("/reweighings")
    expect tab.texts(css("li .badge")) == ["Witnessed", "Reworked", "Witnessed", "Amended"]
    tab.click("Reweighing 1")
    expect tab.texts(css(".figures dd"))
      == ["100.00 kg", "90.00 kg", "10.00 kg 10%", "100.00 kg", "9.00 kg", "91.00 kg 91%"]
    expect tab.texts(css(".share dd, .reworked-share dd"))
      == ["60.00 kg", "−54.60 kg", "5.40 kg", "60.00 kg", "−6.00 kg", "54.00 kg"]
    expect tab.texts(css(".reworked td"))
      == ["Asha", "60.00", "6.00", "54.00", "Bimkubwa", "40.00", "4.00", "36.00"]
    tab.click("The scale's figure was amended by amendment 1")
    expect tab.is_visible("Nobody's weight changes.")
    tab.visit("/reweighings/2")
    tab.click("Reworked by amendment 1")
    expect tab.address() == "/amendments/1"
  })
}
