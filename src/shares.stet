// Dividing a loss among the growers whose seaweed was in the pile.
import decimal
import ../share/kilograms { Kg, Weight }

// What one grower had in the pile, and her part of what it lost.
pub data Share { grower_id: Text, had: Weight, loss: Weight } where loss <= had

// What one grower has in the pile.
pub data Portion { grower_id: Text, weight: Weight }

// Gives a share for each portion, in the same order.
pub fn divide(loss: Weight, portions: [Portion], pile: Weight) -> List<Share> {
  require pile.units == portions.sum(portion => portion.weight.units) and pile > 0 and loss <= pile

  claim result.size == portions.size
  claim every i in 0..portions.size {
    result[i].grower_id == portions[i].grower_id and result[i].had == portions[i].weight
  }

  // No weight is made or lost by rounding.
  claim result.sum(share => share.loss.units) == loss.units

  // Each share is less than 0.01 kg from the exact proportion, which is loss × had ÷ pile.
  claim every share in result {
    (share.loss.units * pile.units - loss.units * share.had.units).abs() < pile.units
  }

  // Any loss can be divided, and a Share's type then says that nobody loses more than she had.
  claim never panics

  parts = split(loss.units, portions.map(portion => portion.weight.units))
  List.filled_by(portions.size, i => Share {
    grower_id: portions[i].grower_id,
    had: portions[i].weight,
    loss: Kg.units(parts[i]),
  })
}

// Splits an amount in proportion to the weights, all in hundredths. A pile that's reworked may be
// empty, or may look larger than a store can hold, so it takes plain numbers.
pub fn split(amount: Int, weights: [Int]) -> List<Int> {
  require 0 <= amount <= weights.sum() and weights.all(weight => weight >= 0)

  claim result.size == weights.size and result.sum() == amount
  claim every i in 0..weights.size { 0 <= result[i] <= weights[i] }
  claim every i in 0..weights.size {
    weights.sum() == 0 or (result[i] * weights.sum() - amount * weights[i]).abs() < weights.sum()
  }

  if amount == 0 { return weights.map(_ => 0) }
  decimal.split_by_weights(amount, weights) else panic("the weights come to the amount or more")
}
