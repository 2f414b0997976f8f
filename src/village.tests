// The four people whom most scenes begin with, and what they do together.
import server/scenarios { wait }
import ../share/deals { Buyer, Price }
import ../share/kilograms { Amount, Weight }
import ./amending
import ./amendments { Version }
import ./corrections
import ./desk
import ./pile
import ./proposing { Request }
import ./scale { Tally }
import ./villagers { Member, added, change_role }
import ./witnessing

// Juma is the storekeeper, and the others are growers.
pub data Village { juma: Member, asha: Member, bimkubwa: Member, zuhura: Member }

pub fn village() -> Village {
  Village {
    juma: added("Juma", :storekeeper),
    asha: added("Asha"),
    bimkubwa: added("Bimkubwa"),
    zuhura: added("Zuhura"),
  }
}

// Three days, from March 1, with every kind of line and reweighing in them. At the end Asha has
// 60 kg, Bimkubwa 270 and Zuhura 70, and a loss of 20 kg is waiting for a witness.
pub fn eventful_village() -> Village {
  store = village()
  keeper = store.juma.client
  store.deliver(store.asha, 100)
  store.deliver(store.bimkubwa, 300)
  wait(24h)
  store.bimkubwa.witness(store.reweigh([360]))
  store.deliver(store.zuhura, 700)
  keeper.send(Server.corrections.strike_out(5, "It was 70"))
  store.deliver(store.zuhura, 70)
  wait(24h)
  store.sell(store.asha, 3, "Zanea", 800)
  keeper.send(Server.corrections.strike_out(8, "It was 30"))
  store.sell(store.asha, 30, "Zanea", 800)
  keeper.send(Server.witnessing.withdraw(store.reweigh([38]), "A digit is missing"))
  _ = store.reweigh([380])
  store
}

pub fn Village.deliver(self, grower: Member, weight: Amount, is_before_weighing: Bool = false) {
  @juma.client.send(Server.desk.deliver(grower.id, weight, is_before_weighing))
}

pub fn Village.sell(
  self,
  grower: Member,
  weight: Amount,
  buyer: Buyer = "",
  price: Price? = none,
  is_before_weighing: Bool = false,
) {
  @juma.client.send(Server.desk.sell(grower.id, weight, buyer, price, is_before_weighing))
}

pub fn Village.strike_out(self, line: Int) {
  @juma.client.send(Server.corrections.strike_out(line, "A slip"))
}

pub fn Village.weigh(self, loads: [Amount]) { @juma.weigh(loads) }

pub fn Village.add_load(self, load: Amount) {
  @juma.client.send(Server.scale.add_load(@tally().id, load))
}

// As a grower who follows the weighing sees it.
pub fn Village.tally(self) -> Tally { @asha.tally() }

pub fn Village.reweigh(self, loads: [Amount]) -> Int { @juma.reweigh(loads) }

pub fn Village.withdraw(self, number: Int) {
  @juma.client.send(Server.witnessing.withdraw(number, "A mistake"))
}

// A reweighing that Zuhura witnesses.
pub fn Village.find(self, weight: Amount) { @zuhura.witness(@reweigh([weight])) }

// Lines 1 and 2 are Asha's 100 and 50 kg, line 3 is Bimkubwa's 50, and 180 were found.
pub fn with_the_wrong_name() -> Village {
  store = village()
  store.deliver(store.asha, 100)
  store.deliver(store.asha, 50)
  store.deliver(store.bimkubwa, 50)
  store.find(180)
  store
}

// Asha's 500 kg on line 1 were really 50, and two reweighings have been witnessed since.
pub fn with_a_zero_too_many() -> Village {
  store = village()
  store.deliver(store.asha, 500)
  store.deliver(store.bimkubwa, 150)
  store.find(190)
  store.deliver(store.zuhura, 110)
  store.find(240)
  store
}

// Zuhura's 150 kg on line 3 were really 200, and Asha has sold all that she seemed to have.
pub fn with_all_of_ashas_sold() -> Village {
  store = village()
  store.deliver(store.asha, 100)
  store.deliver(store.bimkubwa, 100)
  store.deliver(store.zuhura, 150)
  store.find(336)
  store.sell(store.asha, 96)
  store
}

// Lines 1 and 2 are Asha's and Bimkubwa's 100 kg, and lines 3 to 5 are their sales.
pub fn on_the_buyers_day() -> Village {
  store = village()
  store.deliver(store.asha, 100)
  store.deliver(store.bimkubwa, 100)
  store.sell(store.asha, 30, "Zanea", 800)
  store.sell(store.bimkubwa, 20.5, "Zanea Seaweed", 750)
  store.sell(store.asha, 10, "Pwani", 900)
  store
}

// Line 3 says that Asha sold 50 kg to Zanea, but Bimkubwa sold 40. Then 135 were found.
pub fn with_the_wrong_seller() -> Village {
  store = village()
  store.deliver(store.asha, 100)
  store.deliver(store.bimkubwa, 100)
  store.sell(store.asha, 50, "Zanea", 800)
  store.find(135)
  store
}

// Zuhura becomes the storekeeper, and Juma a grower. Returns the village with her at the desk.
pub fn Village.hand_over(self) -> Village {
  change_role(@zuhura, :grower, :storekeeper)
  change_role(@juma, :storekeeper, :grower)
  Village { ..self, juma: @zuhura }
}

pub fn version(grower: Member, weight: Weight) -> Version {
  Version { grower_id: grower.id, weight }
}

pub fn line_was(number: Int, grower: Member, weight: Weight) -> Request {
  :entry(:line(number), version(grower, weight))
}

pub fn Village.propose(self, request: Request, buyer: Buyer = "", price: Price? = none) -> Int {
  @juma.propose(request, buyer, price)
}

// An amendment that Zuhura witnesses.
pub fn Village.amend(self, request: Request) { @zuhura.witness_amendment(@propose(request)) }

pub fn Village.withdraw_amendment(self, number: Int) {
  @juma.client.send(Server.amending.withdraw(number, "A mistake"))
}

// What Asha, Bimkubwa and Zuhura can't sell.
pub fn Village.held_back(self) -> Text {
  growers = @asha.client.send(Server.pile.now()).holdings
    .filter(it => it.name is "Asha" | "Bimkubwa" | "Zuhura")
  growers.map(it => "{it.held_back}").join(" ")
}

// Asha's, Bimkubwa's and Zuhura's weights, and then the store's total.
pub fn Village.weights(self) -> Text {
  pile = @asha.client.send(Server.pile.now())
  growers = pile.holdings.filter(it => it.name is "Asha" | "Bimkubwa" | "Zuhura")
  "{growers.map(it => "{it.weight}").join(" + ")} = {pile.total}"
}
