// The people whom most scenes begin with.
import server/scenarios { TestClient }
import ../share/deals { Buyer, Price }
import ../share/kilograms { Amount, Weight }
import ./people { Member, added }
import ./desk
import ./pile

// Juma is the storekeeper, and the others are growers.
pub data Village { juma: Member, asha: Member, bimkubwa: Member, zuhura: Member }

pub fn village() -> Village {
  Village {
    juma: added("Juma", :storekeeper),
    asha: added("Asha"),
    bimkubwa: added("Bimkubwa"),
    zuhura: added("Zuhura"),
  }
}

pub fn Village.deliver(self, grower: Member, weight: Amount) {
  @juma.client.send(Server.desk.deliver(grower.id, weight))
}

pub fn Village.sell(self, grower: Member, weight: Amount, buyer: Buyer = "", price: Price? = none) {
  @juma.client.send(Server.desk.sell(grower.id, weight, buyer, price))
}

// Asha's, Bimkubwa's and Zuhura's weights, and then the store's total.
pub fn Village.weights(self) -> Text {
  pile = @asha.client.send(Server.pile.now())
  growers = pile.holdings.filter(it => it.name is "Asha" | "Bimkubwa" | "Zuhura")
  "{growers.map(it => "{it.weight}").join(" + ")} = {pile.total}"
}
