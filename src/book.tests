// Compares the server with a book that's kept by hand, through any run of events. The model counts
// in hundredths of a kilogram, and shares no code with the server.
import server/scenarios
import ./main { play }
import ./village { Village, village }
import ./witnessing

type Grower = Int where 0 <= it <= 2
type Hundredths = Int where 1 <= it <= 5_000
type Percent = Int where 0 <= it <= 100

type Event =
  | deliver(Grower, Hundredths)
  | sell(Grower, Percent)
  | reweigh(Percent)
  | witness(Grower)
  | withdraw

type Model { weights: List<Int> = [0, 0, 0], waiting: List<Int>? = none, reweighings: Int = 0 }

// Hands out the loss a hundredth at a time, to whoever is furthest below her exact share.
fn shares_by_hand(weights: [Int], loss: Int) -> List<Int> {
  var shares = weights.map(weight => loss * weight / weights.sum())
  while shares.sum() < loss {
    order = [0, 1, 2].sorted_by(i => shares[i] * weights.sum() - loss * weights[i])
    shares[order[0]] += 1
  }

  shares
}

fn Model.follow(edit self, store: Village, event: Event) {
  growers = [copy store.asha, copy store.bimkubwa, copy store.zuhura]
  match event {
    :deliver(i, amount) => {
      store.deliver(growers[i], Kg.units(amount))
      @weights[i] += amount
    }
    :sell(i, percent) => {
      amount = max(1, @weights[i] * percent / 100)
      may_sell = amount <= @weights[i] - (@waiting.map(shares => shares[i]) else 0)
      expect may_sell != (store.sell(growers[i], Kg.units(amount)) fails _)
      if may_sell { @weights[i] -= amount }
    }
    :reweigh(percent) => {
      found = @weights.sum() * percent / 100
      may_weigh = @waiting is none and @weights.sum() > 0
      loads: List<kilograms.Amount> = if found == 0 { [] } else { [Kg.units(found)] }
      expect may_weigh != (store.reweigh(loads) fails _)
      if not may_weigh { return }
      @waiting = shares_by_hand(@weights, @weights.sum() - found)
      @reweighings += 1
    }
    :witness(i) => {
      expect (@waiting is none) == (growers[i].witness(@reweighings) fails _)
      for j, share in (@waiting.take() else []) { @weights[j] -= share }
    }
    :withdraw => {
      withdrawal = Server.witnessing.withdraw(@reweighings, "A mistake")
      expect (@waiting.take() is none) == (store.juma.client.send(withdrawal) fails _)
    }
  }
}

test "the server agrees with a book that's kept by hand" (events: List<Event>) with scenarios {
  set_time_limit(5m)
  play(() => {
    store = village()
    var model = Model {}
    for event in events {
      model.follow(store, event)
      weights = model.weights.map(weight => "{Kg.units(weight)}").join(" + ")
      expect store.weights() == "{weights} = {Kg.units(model.weights.sum())}"
    }
  })
}
