// Dividing a loss among the growers whose seaweed was in the pile.
import ../share/kilograms { Weight }

// What one grower had in the pile, and her part of what it lost.
pub data Share { grower_id: Text, had: Weight, loss: Weight } where loss <= had

pub data Stake { grower_id: Text, weight: Weight }

// Gives a share for each stake, in the same order.
pub fn divide(loss: Weight, stakes: [Stake], pile: Weight) -> List<Share> {
  require pile.units == stakes.sum(stake => stake.weight.units) and pile > 0 and loss <= pile

  claim result.size == stakes.size
  claim every i in 0..stakes.size {
    result[i].grower_id == stakes[i].grower_id and result[i].had == stakes[i].weight
  }

  // No weight is made or lost by rounding.
  claim result.sum(share => share.loss.units) == loss.units

  // Each share is less than 0.01 kg from the exact proportion, which is loss × had ÷ pile.
  claim every share in result {
    (share.loss.units * pile.units - loss.units * share.had.units).abs() < pile.units
  }

  // Any loss can be divided, and a Share's type then says that nobody loses more than she had.
  claim never panics

  parts = kilograms.Kg(loss).split_by_weights(stakes.map(stake => stake.weight.units))
    else panic("the pile isn't empty")
  List.filled_by(stakes.size, i => Share {
    grower_id: stakes[i].grower_id,
    had: stakes[i].weight,
    loss: parts[i],
  })
}
