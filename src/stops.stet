// What happens at a stop, which is a place where reworking the book judges the weights.
import decimal
import ../share/kilograms { Kg, Weight }

// What one grower had at a stop, and her share of what was missing there. If `had` is below zero,
// she has oversold. `borne` is the part of `loss` that makes up for others who did, and the rest
// of it dried away.
pub data Part { had: Kg, loss: Kg, borne: Kg }

pub fn Part.oversold(self) -> Kg { max(-@had, 0) }
pub fn Part.left(self) -> Kg { max(@had, 0) - @loss }

// Gives a part for each weight, in the same order. `found` is what's really in the store.
pub fn settle(weights: [Kg], found: Weight) -> List<Part> {
  require found.units <= weights.sum(weight => weight.units)

  claim result.size == weights.size and every i in 0..weights.size { result[i].had == weights[i] }

  // Together they're left with just what's there, and nobody with less than nothing.
  claim result.sum(part => max(part.had.units, 0) - part.loss.units) == found.units
  claim every part in result { 0 <= part.borne <= part.loss <= max(part.had, 0) }

  // What some oversold is just what the others bear.
  claim result.sum(part => part.borne.units) == result.sum(part => max(-part.had.units, 0))

  // Each share is less than 0.01 kg from its proportion of all that's missing.
  spec pile = weights.sum(weight => max(weight.units, 0))
  claim every part in result {
    pile == 0
      or (part.loss.units * pile - (pile - found.units) * max(part.had.units, 0)).abs() < pile
  }

  // Putting some growers at zero makes the pile look larger, by just what they oversold.
  stakes = weights.map(weight => max(weight.units, 0))
  losses = split(stakes.sum() - found.units, stakes)
  borne = split(weights.sum(weight => max(-weight.units, 0)), losses)
  List.filled_by(weights.size, i => Part {
    had: weights[i],
    loss: Kg.units(losses[i]),
    borne: Kg.units(borne[i]),
  })
}

// The same split as in `shares.divide`, in hundredths. That can't be used, since a pile that's
// reworked may be empty, or may look larger than a store can hold.
fn split(amount: Int, stakes: [Int]) -> List<Int> {
  require 0 <= amount <= stakes.sum() and stakes.all(stake => stake >= 0)

  claim result.size == stakes.size and result.sum() == amount
  claim every i in 0..stakes.size { 0 <= result[i] <= stakes[i] }
  claim every i in 0..stakes.size {
    stakes.sum() == 0 or (result[i] * stakes.sum() - amount * stakes[i]).abs() < stakes.sum()
  }

  if amount == 0 { return stakes.map(_ => 0) }
  decimal.split_by_weights(amount, stakes) else panic("the stakes come to the amount or more")
}
