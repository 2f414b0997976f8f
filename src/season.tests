// Ten weeks in a store, to look at the screens with. `stet eval src/main.stet` can call it.
import random
import server/scenarios { wait }
import ../share/kilograms { Kg }
import ./desk
import ./people
import ./pile
import ./village { Village, village }
import ./villagers { member, signed_in }

const neighbors: List<Text> = [
  "Mwanaisha Makame", "Fatuma Haji Vuai", "Patima Khamis", "Safia Hashim", "Mize Juma Ali",
  "Riziki Pandu", "Khadija Mussa", "Semeni Mohamed",
]

// It ends with a reweighing that's waiting for a witness.
pub fn season() -> Village {
  var store = village(), chance = random.new(3)
  chair = signed_in("chair")
  for i, name in neighbors {
    _ = chair.send(Server.people.add(name, "077712340{i}", :grower))
  }

  for week in 1..=10 {
    // A session lasts 30 days.
    store = Village {
      ..store,
      juma: member("juma"),
      asha: member("asha"),
      zuhura: member("zuhura"),
    }

    keeper = store.juma.client
    for grower in keeper.send(Server.pile.now()).holdings {
      if grower.name is "Juma" | "Mwenyekiti" { continue }
      if week == 6 and grower.weight > 60 {
        keeper.send(Server.desk.sell(grower.id, grower.weight - 40, "Zanea Seaweed", 800))
      } else if chance.below(3) > 0 {
        keeper.send(Server.desk.deliver(grower.id, Kg.units(1_000 + 50 * chance.below(90))))
      }

      wait(11h)
    }

    wait(47h)
    if week % 2 == 1 { continue }
    found = keeper.send(Server.pile.now()).total.to_int(:down) * 95 / 100
    number = store.reweigh([Kg(found / 3), Kg(found / 3 - 4), Kg(found / 3 + 4)])
    if week < 10 { store.zuhura.witness(number) }
  }

  store
}
