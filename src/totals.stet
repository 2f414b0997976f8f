// Where a weight came from: what was delivered, less what was sold and what dried away.
import ../share/kilograms { Kg }
import ./lines { Line }

// Only reworking the book finds that someone has oversold, and has the others bear it.
pub data Totals { delivered: Kg = 0, sold: Kg = 0, lost: Kg = 0, oversold: Kg = 0, borne: Kg = 0 }

pub fn Totals.weight(self) -> Kg { @delivered - @sold - @lost + @oversold - @borne }

pub fn of(lines: [Line]) -> Totals {
  // Every line counts, and counts once.
  claim result.weight().units == lines.sum(line => line.change.units)

  var sums = Totals {}
  for line in lines { sums.count(line) }
  sums
}

pub fn Totals.count(edit self, line: Line) {
  match line.cause {
    :delivery => @delivered += line.change
    :sale => @sold -= line.change
    :loss(_) => @lost -= line.change

    // A line that's struck out was never really delivered or sold.
    :correction(..) if line.change < 0 => @delivered += line.change
    :correction(..) => @sold -= line.change
  }
}
