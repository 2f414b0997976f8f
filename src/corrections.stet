// Striking out a delivery or a sale that was written by mistake. The line stays in the book, and a
// new one undoes it.
import calls
import server/backend { Tx }
import ./access
import ./book
import ./lines { Line, Reason }
import ./state { State }

// A line never changes, so its number is enough to say what the storekeeper saw.
export mutation strike_out(edit db: State, edit tx: Tx, number: Int, reason: Reason) {
  access.check_storekeeper(tx)
  line = db.lines.get(number) else fail calls.not_found("There's no such line.")
  if refusal(db, number, line) is some(why) { fail why }
  _ = book.write_line(edit db, tx, line.grower_id, :correction(number, reason), -line.change)
}

// The page asks this too, so that it only offers lines that can be struck out.
pub fn refusal(db: State, number: Int, line: Line) -> calls.CallError? {
  if line.cause is not :delivery | :sale {
    return calls.invalid("Only a delivery or a sale can be struck out.")
  }

  if db.is_struck_out(number) {
    return calls.invalid("That line has already been struck out.")
  }

  if number <= last_weighed_line(db) {
    return calls.invalid(
      "A reweighing has been worked out from that line, so it can't be struck out."
    )
  }

  none
}

fn last_weighed_line(db: State) -> Int {
  for row in db.reweighings.all().reversed() {
    reweighing = row.value()
    if reweighing.status is not :withdrawn(..) { return reweighing.finding.last_line }
  }

  0
}
