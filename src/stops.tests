import ./shares { Stake }

// Each grower's loss, and in brackets the part of it that's borne.
fn settled(weights: [Kg], found: Weight) -> Text {
  settle(weights, found).map(part => "{part.loss} ({part.borne})").join(", ")
}

test "what a grower oversold is shared by the others" {
  expect settled([-12, 84, 168], 240) == "0.00 (0.00), 4.00 (4.00), 8.00 (8.00)"
  expect settle([-12, 84, 168], 240).map(part => "{part.oversold()} {part.left()}")
    == ["12.00 0.00", "0.00 80.00", "0.00 160.00"]
}

test "it's shared in one split with what dried away" {
  expect settled([-12, 84, 168], 210) == "0.00 (0.00), 14.00 (4.00), 28.00 (8.00)"

  // Two splits of 0.01 kg would both fall on the same grower.
  expect settled([-0.01, 100, 100], 199.98) == "0.00 (0.00), 0.01 (0.01), 0.01 (0.00)"
}

test "a store may be empty at a stop" {
  expect settled([], 0) == "" and settled([0], 0) == "0.00 (0.00)"
  expect settled([-5, 5], 0) == "0.00 (0.00), 5.00 (5.00)"
}

test "the others may seem to have more than a store can hold" {
  expect settle([-20_000_000, 15_000_000, 15_000_000], 10_000_000).map(part => "{part.left()}")
    == ["0.00", "5000000.00", "5000000.00"]
}

test "if nobody oversold, the shares are a reweighing's" (hundredths: List<u8>, percent: u8) {
  weights = hundredths.map(n => Kg.units(Int(n)))
  pile: Weight = weights.sum(it => it)
  if pile == 0 { return }
  loss = Kg.units(pile.units * min(Int(percent), 100) / 100)
  stakes = weights.filter(weight => weight > 0).map(weight => Stake { grower_id: "", weight })
  expect settle(weights, pile - loss).filter(part => part.had > 0).map(part => part.loss.units)
    == shares.divide(loss, stakes, pile).map(share => share.loss.units)
}
