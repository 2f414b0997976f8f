// The storekeeper's daily work: deliveries and sales.
import calls
import server/backend { Tx }
import server/private_rows { Private }
import ../share/deals { Buyer, Price }
import ../share/kilograms { Amount }
import ./access
import ./book
import ./lines { Deal }
import ./state { State }

export mutation deliver(
  edit db: State,
  edit tx: Tx,
  grower_id: Text,
  weight: Amount,
  is_before_weighing: Bool = false,
) {
  access.check_storekeeper(tx)
  check_timing(db, is_before_weighing)
  _ = book.write_line(edit db, tx, grower_id, :delivery, weight, is_before_weighing)
}

export mutation sell(
  edit db: State,
  edit tx: Tx,
  grower_id: Text,
  weight: Amount,
  buyer: Buyer,
  price: Price?,
  is_before_weighing: Bool = false,
) {
  access.check_storekeeper(tx)
  check_timing(db, is_before_weighing)
  number = book.write_line(edit db, tx, grower_id, :sale, -weight, is_before_weighing)
  db.deals.insert(number, Private(grower_id, Deal { buyer, price }))
}

// A weighing is compared with the book as it stands at the end. So meanwhile the book may catch up
// with the pile that's on the scale, but a new delivery would be taken for part of the loss.
fn check_timing(db: State, is_before_weighing: Bool) {
  if db.weighing is not none and not is_before_weighing {
    fail calls.invalid(
      "The pile is being weighed. Keep this seaweed apart, and record it afterwards."
    )
  }

  if db.weighing is none and is_before_weighing {
    fail calls.invalid("The weighing has ended without this entry, so its figures may be wrong.")
  }
}
