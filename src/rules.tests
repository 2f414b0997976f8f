// These tests break each rule on purpose. The mutations never do, so nothing else would notice if a
// rule were weakened or removed.
import server/saved_state
import ./book

fn tx_of(name: Str) -> Tx {
  role: Role = match name {
    "juma" => :storekeeper
    "chair" => :chair
    else => :grower
  }

  saved_state.fake_tx(name, Moment.epoch(), role.rank())
}

// Asha has delivered 60 kg, and Zuhura 40.
fn stocked() -> State {
  var db = State {}
  for name in ["asha", "zuhura", "juma", "chair"] { db.names.put(name, name) }
  _ = book.write_line(edit db, tx_of("juma"), "asha", :delivery, 60)
  _ = book.write_line(edit db, tx_of("juma"), "zuhura", :delivery, 40)
  db
}

// Returns the name of the first rule that the edit breaks, or "" if it breaks none.
fn broken(before: State, by: Str, make_edit: fn(edit State, Tx)) -> Text {
  var after = copy before, tx = tx_of(by)
  make_edit(edit after, tx)
  saved_state.run_rules(before, after, edit tx)
  if tx.broken_rule is some(rule) { "{rule.text()}" } else { "" }
}

test "only the chair names people, and nobody is removed" {
  rule = "only the chair names people"
  expect broken(stocked(), "chair", (db, _) => db.names.put("asha", "Asha Haji")) == ""
  expect broken(stocked(), each("asha", "juma"), (db, _) => db.names.put("asha", "A")) == rule
  expect broken(stocked(), "chair", (db, _) => db.names.remove("asha")) == rule
}

test "only the storekeeper writes in the book" {
  by = each("juma", "asha", "chair")
  rule = broken(stocked(), by, (db, tx) => { _ = book.write_line(edit db, tx, "asha", :sale, -1) })
  expect rule == if by == "juma" { "" } else { "only the storekeeper writes in the book" }
}

test "a line is never changed or removed" {
  rule = "a line is never changed"
  expect broken(stocked(), "juma", (db, _) => db.lines.remove(2)) == rule
  expect broken(stocked(), "juma", (db, _) => {
    _ = db.lines.update(1, line => { line.grower_id = "zuhura" })
  }) == rule
}

test "the weights have to add up to the total, and to each grower's lines" {
  before = stocked()
  var after = copy before
  after.weights.put("asha", 59)
  expect not weights_add_up(before, after)
  after.weights.put("zuhura", 41)
  expect weights_add_up(before, after) and not weights_follow_lines(before, after)
}
