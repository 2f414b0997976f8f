import ./book
import ./fakes { tx_of }
import ./lines { Cause, Change }

fn finding_through(last_line: Int) -> Finding {
  Finding {
    at: Moment.epoch(),
    recorded_by: "juma",
    last_line,
    in_book: 0,
    loads: [],
    found: 0,
    shares: [],
  }
}

test "if its start wasn't saved, a reweighing lists each line that could be from its weighing" {
  (cause, change): (Cause, Change) = each((:delivery, 10), (:loss(1), 0))
  var db = State {}
  db.names.put("asha", "Asha")
  tx = tx_of("juma")
  _ = book.write_line(edit db, tx, "asha", :delivery, 60, is_before_weighing: true)
  _ = book.write_line(edit db, tx, "asha", cause, change)
  _ = book.write_line(edit db, tx, "asha", :correction(1, "A slip"), -60)
  _ = book.write_line(edit db, tx, "asha", :delivery, 5, is_before_weighing: true)
  _ = book.write_line(edit db, tx, "asha", :delivery, 7)
  expect earliest_start(db.lines, db.reweighings, 1, finding_through(4)) == 2
  expect earliest_start(db.lines, db.reweighings, 1, finding_through(5)) == 5

  db.reweighings.insert(1, Reweighing { finding: finding_through(3) })
  expect earliest_start(db.lines, db.reweighings, 2, finding_through(4)) == 3
}
