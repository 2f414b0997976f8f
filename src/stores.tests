// The stores that scenes in several files begin with.
import server/scenarios { wait }
import ./village { Village, village }

// Lines 1 and 2 are Asha's and Bimkubwa's 100 kg.
pub fn with_100_each() -> Village {
  store = village()
  store.deliver(store.asha, 100)
  store.deliver(store.bimkubwa, 100)
  store
}

// Line 1 is Asha's 60 kg, and line 2 is Bimkubwa's 40.
pub fn with_60_and_40() -> Village {
  store = village()
  store.deliver(store.asha, 60)
  store.deliver(store.bimkubwa, 40)
  store
}

// Reweighing 1 has found 90 of those 100 kg.
pub fn with_a_loss_waiting() -> Village {
  store = with_60_and_40()
  _ = store.reweigh([90])
  store
}

// Lines 1 and 2 are Asha's 100 and 50 kg, line 3 is Bimkubwa's 50, and 180 were found.
pub fn with_the_wrong_name() -> Village {
  store = village()
  store.deliver(store.asha, 100)
  store.deliver(store.asha, 50)
  store.deliver(store.bimkubwa, 50)
  store.find(180)
  store
}

// Asha's 500 kg on line 1 were really 50, and two reweighings have been witnessed since.
pub fn with_a_zero_too_many() -> Village {
  store = village()
  store.deliver(store.asha, 500)
  store.deliver(store.bimkubwa, 150)
  store.find(190)
  store.deliver(store.zuhura, 110)
  store.find(240)
  store
}

// Zuhura's 150 kg on line 3 were really 200, and Asha has sold all that she seemed to have.
pub fn with_all_of_ashas_sold() -> Village {
  store = with_100_each()
  store.deliver(store.zuhura, 150)
  store.find(336)
  store.sell(store.asha, 96)
  store
}

// Lines 3 to 5 are Asha's and Bimkubwa's sales.
pub fn on_the_buyers_day() -> Village {
  store = with_100_each()
  store.sell(store.asha, 30, "Zanea", 800)
  store.sell(store.bimkubwa, 20.5, "Zanea Seaweed", 750)
  store.sell(store.asha, 10, "Pwani", 900)
  store
}

// Line 3 says that Asha sold 50 kg to Zanea, but Bimkubwa sold 40. Then 135 were found.
pub fn with_the_wrong_seller() -> Village {
  store = with_100_each()
  store.sell(store.asha, 50, "Zanea", 800)
  store.find(135)
  store
}

// Three days, from March 1, with every kind of line and reweighing in them. At the end Asha has
// 60 kg, Bimkubwa 270 and Zuhura 70, and a loss of 20 kg is waiting for a witness.
pub fn eventful_village() -> Village {
  store = village()
  store.deliver(store.asha, 100)
  store.deliver(store.bimkubwa, 300)
  wait(24h)
  store.bimkubwa.witness(store.reweigh([360]))
  store.deliver(store.zuhura, 700)
  store.strike_out(5, "It was 70")
  store.deliver(store.zuhura, 70)
  wait(24h)
  store.sell(store.asha, 3, "Zanea", 800)
  store.strike_out(8, "It was 30")
  store.sell(store.asha, 30, "Zanea", 800)
  store.withdraw(store.reweigh([38]), "A digit is missing")
  _ = store.reweigh([380])
  store
}
