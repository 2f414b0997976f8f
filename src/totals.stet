// Where a weight came from: what was delivered, less what was sold and what dried away.
import ../share/kilograms { Kg }
import ./lines { Line }

// Only reworking the book finds that someone has oversold, and has the others bear it.
pub data Totals { delivered: Kg = 0, sold: Kg = 0, lost: Kg = 0, oversold: Kg = 0, borne: Kg = 0 }

pub fn Totals.weight(self) -> Kg { @delivered - @sold - @lost + @oversold - @borne }

pub fn Totals.plus(self, other: Totals) -> Totals {
  Totals {
    delivered: @delivered + other.delivered,
    sold: @sold + other.sold,
    lost: @lost + other.lost,
    oversold: @oversold + other.oversold,
    borne: @borne + other.borne,
  }
}

// `reworked` is what the last witnessed amendment worked out, and the lines are those since it was
// proposed.
pub fn of(reworked: Totals, lines: [Line]) -> Totals {
  // Every line counts, and counts once. An amendment's own are part of what it worked out.
  claim result.weight().units
    == reworked.weight().units
      + lines.sum(line => if line.cause is :amendment(_) { 0 } else { line.change.units })

  var sums = reworked
  for line in lines { sums.count(line) }
  sums
}

pub fn Totals.count(edit self, line: Line) {
  match line.cause {
    :delivery => @delivered += line.change
    :sale => @sold -= line.change
    :loss(_) => @lost -= line.change

    // A line that's struck out was never really delivered or sold.
    :correction(..) if line.change < 0 => @delivered += line.change
    :correction(..) => @sold -= line.change
    :amendment(_) => {}
  }
}
