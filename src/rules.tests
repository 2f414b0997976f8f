// These tests break each rule on purpose. The mutations never do, so nothing else would notice if a
// rule were weakened or removed.
import server/saved_state
import ./book
import ./reweighings { Finding, Reweighing }
import ./shares { Share }

fn tx_of(name: Str) -> Tx {
  role: Role = match name {
    "juma" => :storekeeper
    "chair" => :chair
    else => :grower
  }

  saved_state.fake_tx(name, Moment.epoch(), role.rank())
}

// Asha has delivered 60 kg, and Zuhura 40.
fn stocked() -> State {
  var db = State {}
  for name in ["asha", "zuhura", "juma", "chair"] { db.names.put(name, name) }
  _ = book.write_line(edit db, tx_of("juma"), "asha", :delivery, 60)
  _ = book.write_line(edit db, tx_of("juma"), "zuhura", :delivery, 40)
  db
}

// A finding that the 100 kg have dried to 90.
fn finding_of(shares: List<Share>, by: Str = "juma") -> Finding {
  Finding {
    at: Moment.epoch(),
    recorded_by: by,
    last_line: 2,
    in_book: 100,
    loads: [90],
    found: 90,
    shares,
  }
}

const fair: List<Share> = [
  Share { grower_id: "asha", had: 60, loss: 6 },
  Share { grower_id: "zuhura", had: 40, loss: 4 },
]

// Returns the name of the first rule that the edit breaks, or "" if it breaks none.
fn broken(before: State, by: Str, make_edit: fn(edit State, Tx)) -> Text {
  var after = copy before, tx = tx_of(by)
  make_edit(edit after, tx)
  saved_state.run_rules(before, after, edit tx)
  if tx.broken_rule is some(rule) { "{rule.text()}" } else { "" }
}

test "only the chair names people, and nobody is removed" {
  rule = "only the chair names people"
  expect broken(stocked(), "chair", (db, _) => db.names.put("asha", "Asha Haji")) == ""
  expect broken(stocked(), each("asha", "juma"), (db, _) => db.names.put("asha", "A")) == rule
  expect broken(stocked(), "chair", (db, _) => db.names.remove("asha")) == rule
}

test "only the storekeeper writes in the book" {
  by = each("juma", "asha", "chair")
  rule = broken(stocked(), by, (db, tx) => { _ = book.write_line(edit db, tx, "asha", :sale, -1) })
  expect rule == if by == "juma" { "" } else { "only the storekeeper writes in the book" }
}

test "a line is never changed or removed" {
  rule = "a line is never changed"
  expect broken(stocked(), "juma", (db, _) => db.lines.remove(2)) == rule
  expect broken(stocked(), "juma", (db, _) => {
    _ = db.lines.update(1, line => { line.grower_id = "zuhura" })
  }) == rule
}

test "the weights have to add up to the total, and to each grower's lines" {
  before = stocked()
  var after = copy before
  after.weights.put("asha", 59)
  expect not weights_add_up(before, after)
  after.weights.put("zuhura", 41)
  expect weights_add_up(before, after) and not weights_follow_lines(before, after)
}

fn record(by: Str, finding: Finding) -> Text {
  broken(stocked(), by, (db, _) => db.reweighings.insert(1, Reweighing { finding }))
}

test "only the storekeeper weighs" {
  (other, rule) = (each("asha", "chair"), "only the storekeeper weighs")
  expect record("juma", finding_of(fair)) == ""
  expect record(other, finding_of(fair, by: other)) == rule
  expect record("juma", finding_of(fair, by: other)) == rule
  expect broken(stocked(), other, (db, _) => db.loads.put("1", 5)) == rule
}

test "a loss can't be put on seaweed that wasn't in the pile" {
  rule = "a loss is shared by what was in the pile when it was found"
  expect record("juma", finding_of([Share { grower_id: "asha", had: 100, loss: 10 }])) == rule
}
