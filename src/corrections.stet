// Striking out a delivery or a sale that was written by mistake. The line stays in the book, and a
// new one undoes it.
import calls
import server/backend { Tx }
import ./access
import ./book
import ./lines { Cause, Line, Reason }
import ./state { State }

// A line never changes, so its number is enough to say what the storekeeper saw.
export mutation strike_out(edit db: State, edit tx: Tx, number: Int, reason: Reason) {
  // The rules would all hold if it struck out some other line, or none.
  claim if succeeds {
    db.lines.size() == (old db).lines.size() + 1
      and db.lines.row(db.lines.size())?.cause == Cause.correction(number, reason)
  }

  access.check_storekeeper(tx.role)
  line = db.lines.get(number) else fail calls.not_found("There's no such line.")
  if refusal(db, number, line) is some(why) { fail why }
  _ = book.write_line(edit db, tx, line.grower_id, :correction(number, reason), -line.change)

  prove db.reweighings.all().values().all(row => {
    row.status is :withdrawn(..) or row.finding.last_line < number
  })

  prove db.amendments.all().values().all(row => {
    row.status is :withdrawn(..) or row.proposal.last_line < number
  })
}

// The page asks this too, so that it only offers lines that can be struck out.
pub fn refusal(db: State, number: Int, line: Line) -> calls.CallError? {
  if line.cause is not :delivery | :sale {
    return calls.invalid("Only a delivery or a sale can be struck out.")
  }

  if db.is_struck_out(number) {
    return calls.invalid("That line has already been struck out.")
  }

  if is_weighed(db, number) {
    return calls.invalid(
      "A reweighing has been worked out from that line, so it can't be struck out."
    )
  }

  if is_reworked(db, number) {
    return calls.invalid(
      "An amendment has been worked out from that line, so it can't be struck out."
    )
  }

  none
}

// Whether a reweighing that hasn't been withdrawn was worked out from this line.
fn is_weighed(db: State, number: Int) -> Bool {
  claim result == any key: Int {
    db.reweighings.row(key) is some(row)
      and row.status is not :withdrawn(..)
      and number <= row.finding.last_line
  }

  for row in db.reweighings.all().reversed() {
    if row.read(it => it.status is not :withdrawn(..) and number <= it.finding.last_line) {
      return true
    }
  }

  false
}

// Likewise for an amendment.
fn is_reworked(db: State, number: Int) -> Bool {
  claim result == any key: Int {
    db.amendments.row(key) is some(row)
      and row.status is not :withdrawn(..)
      and number <= row.proposal.last_line
  }

  for row in db.amendments.all().reversed() {
    if row.read(it => it.status is not :withdrawn(..) and number <= it.proposal.last_line) {
      prove db.amendments.row(row.key()) is some(found)
        and found.status is not :withdrawn(..)
        and number <= found.proposal.last_line
      return true
    }
  }

  false
}
