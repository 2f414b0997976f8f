// Where a weight came from: what was delivered, less what was sold and what dried away.
import ../share/kilograms { Kg }
import ./lines { Line }

pub data Totals { delivered: Kg = 0, sold: Kg = 0, lost: Kg = 0 }

pub fn of(lines: [Line]) -> Totals {
  // Every line counts, and counts once.
  claim result.delivered.units - result.sold.units - result.lost.units
    == lines.sum(line => line.change.units)

  var sums = Totals {}
  for line in lines {
    match line.cause {
      :delivery => sums.delivered += line.change
      :sale => sums.sold -= line.change
      :loss(_) => sums.lost -= line.change

      // A line that's struck out was never really delivered or sold.
      :correction(..) if line.change < 0 => sums.delivered += line.change
      :correction(..) => sums.sold -= line.change
    }
  }

  sums
}
