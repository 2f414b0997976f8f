// What happens at a stop, which is a place where reworking the book judges the weights.
import ../share/kilograms { Kg, Weight }
import ./shares { split }

// What one grower had at a stop, and her share of what was missing there. If `had` is below zero,
// she has oversold. `borne` is the part of `loss` that makes up for others who did, and the rest
// of it dried away.
pub data Part { had: Kg, loss: Kg, borne: Kg }

pub fn Part.oversold(self) -> Kg { max(-@had, 0) }
pub fn Part.left(self) -> Kg { max(@had, 0) - @loss }

// One grower's seaweed, as the book is gone through. Her `stake` is the least that she has had
// since the last reweighing, and `stayed` is what's left of the seaweed that was in that pile. The
// two only differ once she has borne something since then, while a later delivery kept her weight
// up.
pub data Stock { weight: Kg = 0, stake: Kg = 0, stayed: Kg = 0 }
  where 0 <= stayed <= stake <= max(weight, 0)

pub fn Stock.reweighed(weight: Weight) -> Stock { Stock { weight, stake: weight, stayed: weight } }

pub fn Stock.moved_to(self, weight: Kg) -> Stock {
  // No delivery adds to a stake.
  claim result.stake <= @stake and result.stayed <= @stayed

  has = max(weight, 0)
  Stock { weight, stake: min(@stake, has), stayed: min(@stayed, has) }
}

// After a stop at which the pile wasn't weighed.
pub fn Stock.after(self, part: Part) -> Stock {
  require part.borne >= 0

  Stock { ..self, stayed: max(@stayed - part.borne, 0) }.moved_to(part.left())
}

// How much of what's oversold the seaweed that has stayed can't make up for.
pub fn uncovered(stocks: [Stock]) -> Kg {
  Kg.units(max(oversold_in(stocks) - stocks.sum(stock => stock.stayed.units), 0))
}

fn oversold_in(stocks: [Stock]) -> Int { stocks.sum(stock => max(-stock.weight.units, 0)) }

// Gives a part for each stock, in the same order. `found` is what's really in the store.
pub fn settle(stocks: [Stock], found: Weight) -> List<Part> {
  require found.units <= stocks.sum(stock => stock.weight.units)

  claim result.size == stocks.size
  claim every i in 0..stocks.size { result[i].had == stocks[i].weight }

  // Together they're left with just what's there, and nobody with less than nothing.
  claim result.sum(part => max(part.had.units, 0) - part.loss.units) == found.units
  claim every part in result { 0 <= part.borne <= part.loss <= max(part.had, 0) }

  // What some oversold is just what the others bear.
  spec oversold = stocks.sum(stock => max(-stock.weight.units, 0))
  claim result.sum(part => part.borne.units) == oversold

  // A later delivery bears none of it, so long as enough has stayed.
  spec stayed = stocks.sum(stock => stock.stayed.units)
  claim if oversold <= stayed {
    every i in 0..stocks.size { result[i].borne <= stocks[i].stayed }
  }

  // Each bears less than 0.01 kg from her stake's proportion.
  claim if 0 < oversold <= stayed and stocks.all(stock => stock.stake == stock.stayed) {
    every i in 0..stocks.size {
      (result[i].borne.units * stayed - oversold * stocks[i].stake.units).abs() < stayed
    }
  }

  // What dried away is shared as closely, by what each has left.
  spec pile = stocks.sum(stock => stock.weight.units)
  claim every part in result {
    pile == 0
      or (
        (part.loss.units - part.borne.units) * pile
          - (pile - found.units) * (max(part.had.units, 0) - part.borne.units)
      ).abs() < pile
  }

  borne = bear(stocks)
  left = left_after(stocks, borne)
  prove left.sum() == pile
  dried = split(left.sum() - found.units, left)
  prove every i in 0..stocks.size {
    left[i] == max(stocks[i].weight.units, 0) - borne[i]
      and (pile == 0 or (dried[i] * pile - (pile - found.units) * left[i]).abs() < pile)
  }

  List.filled_by(stocks.size, i => Part {
    had: stocks[i].weight,
    loss: Kg.units(borne[i] + dried[i]),
    borne: Kg.units(borne[i]),
  })
}

// Each grower's part of what's oversold, in hundredths.
fn bear(stocks: [Stock]) -> List<Int> {
  require stocks.sum(stock => stock.weight.units) >= 0

  spec owed = stocks.sum(stock => max(-stock.weight.units, 0))
  spec cover = stocks.sum(stock => stock.stayed.units)
  claim result.size == stocks.size and result.sum() == owed
  claim every i in 0..stocks.size { 0 <= result[i] <= max(stocks[i].weight.units, 0) }
  claim if owed <= cover {
    every i in 0..stocks.size { result[i] <= stocks[i].stayed.units }
  }

  claim if 0 < owed <= cover and stocks.all(stock => stock.stake == stock.stayed) {
    every i in 0..stocks.size {
      (result[i] * cover - owed * stocks[i].stake.units).abs() < cover
    }
  }

  (oversold, stayed) = (oversold_in(stocks), stocks.map(stock => stock.stayed.units))
  if oversold > stayed.sum() { return bear_uncovered(stocks, stayed, oversold) }

  // A stake that has already borne something may be too large for the seaweed that's behind it.
  shares = split(oversold, stocks.map(stock => stock.stake.units))
  for i, share in shares {
    if share > stayed[i] { return split(oversold, stayed) }
  }

  shares
}

// What has stayed bears all that it can, and the rest falls on what's left, so that the weights
// still add up. A new store never saves this: it only lets reworking go on to the end, where
// `overselling.check_covered` refuses the amendment. old_amendments.stet has the exception.
fn bear_uncovered(stocks: [Stock], stayed: [Int], oversold: Int) -> List<Int> {
  rest = split(oversold - stayed.sum(), left_after(stocks, stayed))
  List.filled_by(stocks.size, i => stayed[i] + rest[i])
}

fn left_after(stocks: [Stock], borne: [Int]) -> List<Int> {
  require borne.size == stocks.size

  claim result.sum() == stocks.sum(stock => max(stock.weight.units, 0)) - borne.sum()

  List.filled_by(stocks.size, i => max(stocks[i].weight.units, 0) - borne[i])
}
