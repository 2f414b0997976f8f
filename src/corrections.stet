// Striking out a delivery or a sale that was written by mistake. The line stays in the book, and a
// new one undoes it.
import calls
import server/backend { Tx }
import server/store
import ./access
import ./book
import ./lines { Cause, Line, Reason }
import ./reweighings { Status }
import ./state { State }

// A line never changes, so its number is enough to say what the storekeeper saw.
export mutation strike_out(edit db: State, edit tx: Tx, number: Int, reason: Reason) {
  // The rules would all hold if it struck out some other line, or none.
  claim if succeeds {
    db.lines.size() == (old db).lines.size() + 1
      and db.lines.row(db.lines.size())?.cause == Cause.correction(number, reason)
  }

  access.check_storekeeper(tx.role)
  line = db.lines.get(number) else fail calls.not_found("There's no such line.")
  if refusal(db, number, line) is some(why) { fail why }
  _ = book.write_line(edit db, tx, line.grower_id, :correction(number, reason), -line.change)

  prove db.reweighings.all().values().all(row => {
    row.status is :withdrawn(..) or row.finding.last_line < number
  })

  prove db.amendments.all().values().all(row => {
    row.status is :withdrawn(..) or row.proposal.last_line < number
  })
}

// The page asks this too, so that it only offers lines that can be struck out.
pub fn refusal(db: State, number: Int, line: Line) -> calls.CallError? {
  spec is_weighed = any key: Int {
    db.reweighings.row(key) is some(row)
      and row.status is not :withdrawn(..)
      and number <= row.finding.last_line
  }

  spec is_reworked = any key: Int {
    db.amendments.row(key) is some(row)
      and row.status is not :withdrawn(..)
      and number <= row.proposal.last_line
  }

  claim (result is none)
    == (line.cause is :delivery | :sale
      and not db.has_correction_of(number)
      and not is_weighed
      and not is_reworked)

  if line.cause is not :delivery | :sale {
    return calls.invalid("Only a delivery or a sale can be struck out.")
  }

  if db.is_struck_out(number) {
    return calls.invalid("That line has already been struck out.")
  }

  if any_row(db.reweighings, row => rests_on(number, row.status, row.finding.last_line)) {
    return calls.invalid(
      "A reweighing has been worked out from that line, so it can't be struck out."
    )
  }

  if any_row(db.amendments, row => rests_on(number, row.status, row.proposal.last_line)) {
    return calls.invalid(
      "An amendment has been worked out from that line, so it can't be struck out."
    )
  }

  none
}

// Whether a reweighing or an amendment was worked out from this line, and hasn't been withdrawn.
fn rests_on(line: Int, status: Status, last_line: Int) -> Bool {
  status is not :withdrawn(..) and line <= last_line
}

// It starts from the newest, which is the likeliest, and copies no row.
fn any_row<T: Copy + Owned, By: store.Indexes<Int, T>>(
  all: store.Table<Int, T, store.InMemory, By>,
  is_wanted: pure fn(T) -> Bool,
) -> Bool {
  claim result == any key: Int { all.row(key) is some(row) and is_wanted(row) }

  for row in all.all().reversed() {
    if row.read(is_wanted) {
      prove all.row(row.key()) is some(found) and is_wanted(found)
      return true
    }
  }

  false
}
