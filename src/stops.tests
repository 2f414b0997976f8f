import ./shares { Portion }

// All that each grower has was in the last reweighing.
fn old_stocks(weights: [Kg]) -> List<Stock> {
  weights.map(weight => Stock { weight, stake: max(weight, 0), stayed: max(weight, 0) })
}

// Each grower's loss, and in brackets the part of it that's borne.
fn losses(stocks: [Stock], found: Weight) -> Text {
  settle(stocks, found).map(part => "{part.loss} ({part.borne})").join(", ")
}

fn settled(weights: [Kg], found: Weight) -> Text { losses(old_stocks(weights), found) }

test "what a grower oversold is shared by the others" {
  expect settled([-12, 84, 168], 240) == "0.00 (0.00), 4.00 (4.00), 8.00 (8.00)"
  expect settle(old_stocks([-12, 84, 168]), 240).map(part => "{part.oversold()} {part.left()}")
    == ["12.00 0.00", "0.00 80.00", "0.00 160.00"]
}

test "at a stop, what dried away is shared by what each has left after bearing what's oversold" {
  expect settled([-12, 84, 168], 210) == "0.00 (0.00), 14.00 (4.00), 28.00 (8.00)"

  // The first hundredth leaves her with less, so the second falls on the other grower.
  expect settled([-0.01, 100, 100], 199.98) == "0.00 (0.00), 0.01 (0.01), 0.01 (0.00)"
}

test "a stake that has borne something counts in full, until that would touch a later delivery" {
  // Each had 50 kg and has borne 20, but the first has also delivered 60.
  stocks: List<Stock> = [
    Stock { weight: 90, stake: 50, stayed: 30 },
    Stock { weight: 30, stake: 30, stayed: 30 },
  ]
  expect losses(stocks + old_stocks([-48]), 72) == "30.00 (30.00), 18.00 (18.00), 0.00 (0.00)"
  expect losses(stocks + old_stocks([-56]), 64) == "28.00 (28.00), 28.00 (28.00), 0.00 (0.00)"
  expect uncovered(stocks + old_stocks([-60])) == 0
  expect uncovered(stocks + old_stocks([-60.01])) == 0.01
}

test "what isn't covered falls on what's left, once the stakes are used up" {
  stocks =
    old_stocks([-40, 20]) + [Stock { weight: 100 }, Stock { weight: 110, stake: 10, stayed: 10 }]
  expect losses(stocks, 190) == "0.00 (0.00), 20.00 (20.00), 5.00 (5.00), 15.00 (15.00)"
}

test "a store may be empty at a stop" {
  expect settled([], 0) == "" and settled([0], 0) == "0.00 (0.00)"
  expect settled([-5, 5], 0) == "0.00 (0.00), 5.00 (5.00)"
}

test "a stop is settled even if those who didn't oversell seem to have more than a store holds" {
  expect settle(old_stocks([-20_000_000, 15_000_000, 15_000_000]), 10_000_000)
      .map(part => "{part.left()}")
    == ["0.00", "5000000.00", "5000000.00"]
}

test "if nobody oversold, the shares are a reweighing's" (hundredths: List<u8>, percent: u8) {
  weights = hundredths.map(n => Kg.units(Int(n)))
  pile: Weight = weights.sum(it => it)
  if pile == 0 { return }
  loss = Kg.units(pile.units * min(Int(percent), 100) / 100)
  portions = weights.filter(weight => weight > 0).map(weight => Portion { grower_id: "", weight })
  expect settle(old_stocks(weights), pile - loss)
      .filter(part => part.had > 0)
      .map(part => part.loss.units)
    == shares.divide(loss, portions, pile).map(share => share.loss.units)
}
