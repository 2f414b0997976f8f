// The storekeeper's daily work: deliveries and sales.
import calls
import server/backend { Tx }
import server/private_rows { Private }
import ../share/deals { Buyer, Price }
import ../share/kilograms { Amount, most }
import ./access
import ./book
import ./lines { Cause, Deal }
import ./roles { Role }
import ./state { State }

export mutation deliver(
  edit db: State,
  edit tx: Tx,
  grower_id: Text,
  weight: Amount,
  is_before_weighing: Bool = false,
) {
  // The rules would all hold if every delivery were refused, or saved with another weight.
  claim succeeds == may_enter(old db, tx, grower_id, weight.units, is_before_weighing)
  claim if succeeds { has_entered(old db, db, grower_id, :delivery, weight.units) }

  access.check_storekeeper(tx.role)
  check_timing(db, is_before_weighing)
  _ = book.write_line(edit db, tx, grower_id, :delivery, weight, is_before_weighing)
}

export mutation sell(
  edit db: State,
  edit tx: Tx,
  grower_id: Text,
  weight: Amount,
  buyer: Buyer,
  price: Price?,
  is_before_weighing: Bool = false,
) {
  claim succeeds == may_enter(old db, tx, grower_id, -weight.units, is_before_weighing)
  claim if succeeds { has_entered(old db, db, grower_id, :sale, -weight.units) }

  access.check_storekeeper(tx.role)
  check_timing(db, is_before_weighing)
  number = book.write_line(edit db, tx, grower_id, :sale, -weight, is_before_weighing)
  db.deals.insert(number, Private(grower_id, Deal { buyer, price }))
}

// `change` is in hundredths of a kilogram.
spec fn may_enter(
  db: State,
  tx: Tx,
  grower_id: Str,
  change: Int,
  is_before_weighing: Bool,
) -> Bool {
  tx.role == Role.storekeeper.rank()
    and db.names.row(grower_id) is not none
    and is_before_weighing == (db.weighing is not none)
    and db.held_back(grower_id).units <= db.weight_of(grower_id).units + change <= most.units
    and 0 <= db.total.units + change <= most.units
}

// The book has one more line, which is this one, and nobody else's weight has moved.
spec fn has_entered(
  before: State,
  after: State,
  grower_id: Str,
  cause: Cause,
  change: Int,
) -> Bool {
  after.lines.size() == before.lines.size() + 1
    and after.lines.row(after.lines.size()) is some(line)
    and line.grower_id == grower_id
    and line.cause == cause
    and line.change.units == change
    and every id: Text {
      after.weight_of(id).units
        == before.weight_of(id).units + if id == grower_id { change } else { 0 }
    }
}

// A weighing is compared with the book as it stands at the end. So meanwhile the book may catch up
// with the pile that's on the scale, but a new delivery would be taken for part of the loss.
fn check_timing(db: State, is_before_weighing: Bool) {
  if db.weighing is not none and not is_before_weighing {
    fail calls.invalid(
      "The pile is being weighed. Keep this seaweed apart, and record it afterwards."
    )
  }

  if db.weighing is none and is_before_weighing {
    fail calls.invalid("The weighing has ended without this entry, so its figures may be wrong.")
  }
}
