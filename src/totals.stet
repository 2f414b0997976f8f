// Where a weight came from: what was delivered, less what was sold and what dried away.
import ../share/kilograms { Kg }
import ./lines { Line }

pub data Totals { delivered: Kg = 0, sold: Kg = 0, lost: Kg = 0 }

pub fn Totals.add(edit self, line: Line) {
  // Every line counts, and counts once.
  claim @delivered - @sold - @lost == old @delivered - old @sold - old @lost + line.change

  match line.cause {
    :delivery => @delivered += line.change
    :sale => @sold -= line.change
    :loss(_) => @lost -= line.change

    // A line that's struck out was never really delivered or sold.
    :correction(..) if line.change < 0 => @delivered += line.change
    :correction(..) => @sold -= line.change
  }
}
