fn losses(loss: Weight, weights: [Weight]) -> Text {
  portions = weights.map(weight => Portion { grower_id: "", weight })
  divide(loss, portions, weights.sum(it => it)).map(share => "{share.loss}").join(" ")
}

test "a loss is divided in proportion" {
  expect losses(10, [50, 30, 20]) == "5.00 3.00 2.00"
  expect losses(0, [50, 30]) == "0.00 0.00"
  expect losses(80, [50, 0, 30]) == "50.00 0.00 30.00"
}

test "the hundredths left over from a split go to those who were rounded down the most" {
  expect losses(1, [10, 10, 10]) == "0.34 0.33 0.33"
  expect losses(1, [10, 20, 40]) == "0.14 0.29 0.57"
  expect losses(0.01, [0.01, 500]) == "0.00 0.01"
}

test "the largest pile can be divided" {
  expect losses(9_999_999.99, [5_000_000, 5_000_000]) == "5000000.00 4999999.99"
}

test "nobody loses more than a grower who had more" (hundredths: List<u16>, percent: u8) {
  portions = hundredths.map(n => Portion { grower_id: "", weight: Kg.units(Int(n) + 1) })
  if portions.is_empty() { return }
  pile: Weight = portions.sum(portion => portion.weight)
  shares = divide(Kg.units(pile.units * min(Int(percent), 100) / 100), portions, pile)
  for one in shares {
    expect shares.all(other => other.had <= one.had or other.loss >= one.loss)
  }
}
