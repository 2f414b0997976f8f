// The four people whom most scenes begin with, and what they do together.
import server/scenarios
import ../share/deals { Buyer, Price }
import ../share/kilograms { Amount, Weight }
import ../share/versions { Version }
import ./amending
import ./corrections
import ./desk
import ./lines { Reason }
import ./pile
import ./proposing { Request }
import ./scale { Tally }
import ./villagers { Member, added, change_role }
import ./witnessing

// Juma is the storekeeper, and the others are growers.
pub data Village { juma: Member, asha: Member, bimkubwa: Member, zuhura: Member }

pub fn village() -> Village {
  Village {
    juma: added("Juma", :storekeeper),
    asha: added("Asha"),
    bimkubwa: added("Bimkubwa"),
    zuhura: added("Zuhura"),
  }
}

pub fn Village.deliver(self, grower: Member, weight: Amount, is_before_weighing: Bool = false) {
  @juma.client.send(Server.desk.deliver(grower.id, weight, is_before_weighing))
}

pub fn Village.sell(
  self,
  grower: Member,
  weight: Amount,
  buyer: Buyer = "",
  price: Price? = none,
  is_before_weighing: Bool = false,
) {
  @juma.client.send(Server.desk.sell(grower.id, weight, buyer, price, is_before_weighing))
}

pub fn Village.strike_out(self, line: Int, reason: Reason = "A slip") {
  @juma.client.send(Server.corrections.strike_out(line, reason))
}

pub fn Village.weigh(self, loads: [Amount]) { @juma.weigh(loads) }

pub fn Village.add_load(self, load: Amount) {
  @juma.client.send(Server.scale.add_load(@tally().id, load))
}

// As a grower who follows the weighing sees it.
pub fn Village.tally(self) -> Tally { @asha.tally() }

pub fn Village.reweigh(self, loads: [Amount]) -> Int { @juma.reweigh(loads) }

pub fn Village.withdraw(self, number: Int, reason: Reason = "A mistake") {
  @juma.client.send(Server.witnessing.withdraw(number, reason))
}

// A reweighing that Zuhura witnesses.
pub fn Village.find(self, weight: Amount) { @zuhura.witness(@reweigh([weight])) }

// Zuhura becomes the storekeeper, and Juma a grower. Returns the village with her at the desk.
pub fn Village.hand_over(self) -> Village {
  change_role(@zuhura, :grower, :storekeeper)
  change_role(@juma, :storekeeper, :grower)
  Village { ..self, juma: @zuhura }
}

pub fn version(grower: Member, weight: Weight) -> Version {
  Version { grower_id: grower.id, weight }
}

pub fn line_was(number: Int, grower: Member, weight: Weight) -> Request {
  :entry(:line(number), version(grower, weight))
}

pub fn Village.propose(self, request: Request, buyer: Buyer = "", price: Price? = none) -> Int {
  @juma.propose(request, buyer, price)
}

// An amendment that Zuhura witnesses.
pub fn Village.amend(self, request: Request) { @zuhura.witness_amendment(@propose(request)) }

pub fn Village.withdraw_amendment(self, number: Int) {
  @juma.client.send(Server.amending.withdraw(number, "A mistake"))
}

// What Asha, Bimkubwa and Zuhura can't sell.
pub fn Village.held_back(self) -> Text {
  growers = @asha.client.send(Server.pile.now()).holdings
    .filter(it => it.name is "Asha" | "Bimkubwa" | "Zuhura")
  growers.map(it => "{it.held_back}").join(" ")
}

// Asha's, Bimkubwa's and Zuhura's weights, and then the store's total.
pub fn Village.weights(self) -> Text {
  pile = @asha.client.send(Server.pile.now())
  growers = pile.holdings.filter(it => it.name is "Asha" | "Bimkubwa" | "Zuhura")
  "{growers.map(it => "{it.weight}").join(" + ")} = {pile.total}"
}
