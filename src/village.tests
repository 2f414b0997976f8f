// The people whom most scenes begin with.
import calls { Seen }
import server/scenarios { TestClient }
import ../share/deals { Buyer, Price }
import ../share/kilograms { Amount, Weight }
import ./people { Member, added }
import ./desk
import ./pile
import ./scale { Tally }

// Juma is the storekeeper, and the others are growers.
pub data Village { juma: Member, asha: Member, bimkubwa: Member, zuhura: Member }

pub fn village() -> Village {
  Village {
    juma: added("Juma", :storekeeper),
    asha: added("Asha"),
    bimkubwa: added("Bimkubwa"),
    zuhura: added("Zuhura"),
  }
}

pub fn Village.deliver(self, grower: Member, weight: Amount) {
  @juma.client.send(Server.desk.deliver(grower.id, weight))
}

pub fn Village.sell(self, grower: Member, weight: Amount, buyer: Buyer = "", price: Price? = none) {
  @juma.client.send(Server.desk.sell(grower.id, weight, buyer, price))
}

// Starts a weighing, and puts these loads on the scale.
pub fn Village.weigh(self, loads: [Amount]) {
  @juma.client.send(Server.scale.start())
  id = @tally().id
  for load in loads { @juma.client.send(Server.scale.add_load(id, load)) }
}

pub fn Village.tally(self) -> Tally {
  @asha.client.send(Server.scale.tally()) else panic("nothing is being weighed")
}

// Returns the number of the reweighing, which is left waiting for a witness.
pub fn Village.reweigh(self, loads: [Amount]) -> Int {
  @weigh(loads)
  @juma.client.send(Server.scale.finish(Seen.of(@tally())))
}

// Asha's, Bimkubwa's and Zuhura's weights, and then the store's total.
pub fn Village.weights(self) -> Text {
  pile = @asha.client.send(Server.pile.now())
  growers = pile.holdings.filter(it => it.name is "Asha" | "Bimkubwa" | "Zuhura")
  "{growers.map(it => "{it.weight}").join(" + ")} = {pile.total}"
}
