// The storekeeper's daily work: deliveries and sales.
import server/backend { Tx }
import server/private_rows { Private }
import ../share/deals { Buyer, Price }
import ../share/kilograms { Amount }
import ./access
import ./book
import ./lines { Deal }
import ./state { State }

export mutation deliver(edit db: State, edit tx: Tx, grower_id: Text, weight: Amount) {
  access.check_storekeeper(tx)
  _ = book.write_line(edit db, tx, grower_id, :delivery, weight)
}

export mutation sell(
  edit db: State,
  edit tx: Tx,
  grower_id: Text,
  weight: Amount,
  buyer: Buyer,
  price: Price?,
) {
  access.check_storekeeper(tx)
  number = book.write_line(edit db, tx, grower_id, :sale, -weight)
  db.deals.insert(number, Private(grower_id, Deal { buyer, price }))
}
