// These tests break each rule on purpose. The mutations never do, so nothing else would notice if a
// rule were weakened or removed.
import server/members
import server/private_rows { Private }
import server/saved_state
import ../share/kilograms { Amount, Weight }
import ../share/versions { Version }
import ./amendments { Account, Amendment, EntryFix, Figures, Proposal, Reworked }
import ./book
import ./fakes { tx_of }
import ./lines { Cause, Change, Deal }
import ./reweighings { Finding, Reweighing, Status, Weighing }
import ./shares { Share }
import ./state { database }
import ./totals { Totals }

// Asha has delivered 60 kg, and Zuhura 40.
fn stocked() -> State {
  var db = State {}
  for name in ["asha", "zuhura", "juma", "chair"] { db.names.put(name, name) }
  _ = book.write_line(edit db, tx_of("juma"), "asha", :delivery, 60)
  _ = book.write_line(edit db, tx_of("juma"), "zuhura", :delivery, 40)
  db
}

// A finding that the 100 kg have dried to 90.
fn finding_of(shares: List<Share>, by: Str = "juma") -> Finding {
  Finding {
    at: Moment.epoch(),
    recorded_by: by,
    last_line: 2,
    in_book: 100,
    loads: [50, 40],
    found: 90,
    shares,
    weighers: ["juma"],
    lines_before: 2,
  }
}

const fair: List<Share> = [
  Share { grower_id: "asha", had: 60, loss: 6 },
  Share { grower_id: "zuhura", had: 40, loss: 4 },
]

// Returns the name of the first rule that the edit breaks, or "" if it breaks none.
fn broken(before: State, by: Str, make_edit: fn(edit State, Tx)) -> Text {
  var after = copy before, tx = tx_of(by)
  make_edit(edit after, tx)
  saved_state.run_rules(before, after, edit tx)
  if tx.broken_rule is some(rule) { "{rule.text()}" } else { "" }
}

test "only the chair names people, and nobody is removed" {
  rule = "only the chair names people"
  expect broken(stocked(), "chair", (db, _) => db.names.put("asha", "Asha Haji")) == ""
  expect broken(stocked(), each("asha", "juma"), (db, _) => db.names.put("asha", "A")) == rule
  expect broken(stocked(), "chair", (db, _) => db.names.remove("asha")) == rule
}

test "an unused code's maker is still a chair" {
  (role, is_blocked) = (each(Role.grower, :storekeeper, :chair), each(false, true))
  var db = stocked(), tx = tx_of("chair")
  maker = members.add_account(edit tx, "mize", members.no_password(), database).id
  members.set_role(edit tx, maker, role.rank(), members.allowed_by_app(), database)
  if is_blocked {
    members.disable(edit tx, maker, members.allowed_by_app(), database)
  }

  db.code_makers.put("asha", maker)
  expect code_makers_are_serving(db, db, tx) == (role is :chair and not is_blocked)

  // Nor can a code be put down to another chair, or be made by someone who isn't one.
  expect not code_makers_are_serving(stocked(), db, tx)
  expect broken(stocked(), "juma", (after, _) => after.code_makers.put("asha", "juma"))
    == "an unused code's maker is still a chair"
}

test "only the storekeeper writes in the book" {
  by = each("juma", "asha", "chair")
  rule = broken(stocked(), by, (db, tx) => { _ = book.write_line(edit db, tx, "asha", :sale, -1) })
  expect rule == if by == "juma" { "" } else { "only the storekeeper writes in the book" }
}

test "a line is never changed or removed" {
  rule = "a line is never changed"
  expect broken(stocked(), "juma", (db, _) => db.lines.remove(2)) == rule
  expect broken(stocked(), "juma", (db, _) => {
    _ = db.lines.update(1, line => { line.grower_id = "zuhura" })
  }) == rule
}

test "a correction undoes one delivery or sale exactly" {
  (grower, change): (Text, Change) = each(("asha", -60), ("asha", -59), ("zuhura", -40))
  rule = broken(stocked(), "juma", (db, tx) => {
    _ = book.write_line(edit db, tx, grower, :correction(1, "A slip"), change)
  })

  expect rule == if change == -60 { "" } else { "a correction undoes one delivery or sale exactly" }
}

test "a line isn't struck out twice" {
  var before = stocked()
  _ = book.write_line(edit before, tx_of("juma"), "asha", :delivery, 60)
  strike_first_line(edit before, tx_of("juma"))
  expect broken(before, "juma", (db, tx) => strike_first_line(edit db, tx))
    == "a correction undoes one delivery or sale exactly"
}

fn strike_first_line(edit db: State, tx: Tx) {
  _ = book.write_line(edit db, tx, "asha", :correction(1, "A slip"), -60)
}

test "a line isn't struck out while any reweighing that was worked out from it stands" {
  at = Moment.epoch()
  (status, last_line) =
    (each(Status.waiting, :witnessed("zuhura", at), :withdrawn("juma", at, "Wet")), each(0, 1, 2))
  var before = stocked()
  _ = book.write_line(edit before, tx_of("juma"), "asha", :delivery, 60)
  before.reweighings.insert(1, Reweighing {
    finding: Finding { ..finding_of(fair), last_line },
    status,
  })

  before.reweighings.insert(2, Reweighing {
    finding: finding_of(fair),
    status: :withdrawn("juma", at, "Wet"),
  })

  expect broken(before, "juma", (db, tx) => strike_first_line(edit db, tx))
    == if status is :withdrawn(..) or last_line == 0 {
      ""
    } else {
      "a line that a reweighing was worked out from isn't struck out"
    }
}

test "a new line is numbered next, and neither before the old ones nor past a gap" {
  (before, number) = (stocked(), each(-1, 0, 3, 4))
  var after = copy before
  after.lines.insert(number, before.lines.get(1) else panic("it's stocked"))
  expect lines_go_in_order(before, after) == (number == 3)
}

test "the weights have to add up to the total, and to each grower's lines" {
  before = stocked()
  var after = copy before
  after.weights.put("asha", 59)
  expect not weights_add_up(before, after)
  after.weights.put("zuhura", 41)
  expect weights_add_up(before, after) and not weights_follow_lines(before, after)
}

// The pile has been weighed in two loads, and the weighing isn't finished yet.
fn on_the_scale() -> State {
  var db = stocked()
  db.weighing = Weighing {
    id: "first",
    started_at: Moment.epoch(),
    weighers: ["juma"],
    lines_before: 2,
  }

  db.loads.put("1", 50)
  db.loads.put("2", 40)
  db
}

test "a delivery or a sale joins a pile that's on the scale only if it's marked as earlier" {
  (cause, change): (Cause, Change) = each((:delivery, 5), (:sale, -5))
  (is_weighing, is_marked) = (each(false, true), each(false, true))
  rule = broken(if is_weighing { on_the_scale() } else { stocked() }, "juma", (db, tx) => {
    _ = book.write_line(edit db, tx, "asha", cause, change, is_before_weighing: is_marked)
  })

  expect rule
    == if is_weighing == is_marked { "" } else { "nothing new joins a pile that's on the scale" }
}

test "a mistake can be struck out while the pile is on the scale" {
  expect broken(on_the_scale(), "juma", (db, tx) => strike_first_line(edit db, tx)) == ""
}

fn record(by: Str, finding: Finding) -> Text {
  broken(on_the_scale(), by, (db, _) => finish(edit db, finding))
}

fn finish(edit db: State, finding: Finding) {
  db.reweighings.insert(1, Reweighing { finding })
  db.weighing = none
  for id in ["1", "2"] { db.loads.remove(id) }
}

test "a load is added or removed during its weighing, and doesn't outlast it" {
  rule = "a load belongs to one weighing, and isn't altered"
  next = Weighing { id: "second", started_at: Moment.epoch(), weighers: ["juma"], lines_before: 2 }
  expect broken(on_the_scale(), "juma", (db, _) => db.loads.put("3", 5)) == ""
  expect broken(on_the_scale(), "juma", (db, _) => db.loads.remove("1")) == ""
  expect broken(on_the_scale(), "juma", (db, _) => db.loads.put("1", 5)) == rule
  expect broken(stocked(), "juma", (db, _) => db.loads.put("1", 5)) == rule
  expect broken(on_the_scale(), "juma", (db, _) => { db.weighing = none }) == rule
  expect broken(on_the_scale(), "juma", (db, _) => { db.weighing = next }) == rule
}

test "whoever starts a weighing or changes its loads is listed, and stays so" {
  rule = "a weighing lists everyone who worked the scale"
  weighers: List<Text> = each([], ["juma"], ["haji"], ["juma", "haji"])
  weighing = Weighing { id: "first", started_at: Moment.epoch(), weighers, lines_before: 2 }
  expect broken(stocked(), "haji", (db, _) => { db.weighing = weighing })
    == if weighers.has("haji") { "" } else { rule }

  is_adding = each(false, true)
  expect broken(on_the_scale(), "haji", (db, _) => {
    db.weighing = weighing
    if is_adding { db.loads.put("3", 5) } else { db.loads.remove("1") }
  }) == if weighers.size == 2 { "" } else { rule }
}

test "a reweighing has the loads that were on the scale, and ends their weighing" {
  (rule, finding) = ("a reweighing has the loads that were on the scale", finding_of(fair))
  loads: List<Amount> = each([90], [40, 50], [45, 45])
  expect record("juma", Finding { ..finding, loads }) == rule
  expect record("juma", Finding { ..finding, weighers: [] }) == rule
  expect broken(on_the_scale(), "juma", (db, _) => db.reweighings.insert(1, Reweighing { finding }))
    == rule

  // With no weighing there are no loads, but that doesn't mean that the store was found empty.
  all_gone = Finding {
    ..finding,
    loads: [],
    found: 0,
    shares: fair.map(share => Share { ..share, loss: share.had }),
  }

  expect broken(stocked(), "juma", (db, _) => finish(edit db, all_gone)) == rule
}

test "a weighing and its reweighing keep where the book stood as it began" {
  lines_before: Int? = each(none, 1, 2, 3)
  rule = if lines_before == 2 { "" } else { "a weighing keeps where the book stood as it began" }
  weighing = Weighing { id: "first", started_at: Moment.epoch(), weighers: ["juma"], lines_before }
  expect broken(stocked(), "juma", (db, _) => { db.weighing = weighing }) == rule
  expect broken(on_the_scale(), "juma", (db, _) => { db.weighing = weighing }) == rule
  expect record("juma", Finding { ..finding_of(fair), lines_before }) == rule
}

test "a weighing by anyone but the storekeeper breaks a rule" {
  (other, rule) = (each("asha", "chair"), "only the storekeeper weighs")
  expect record("juma", finding_of(fair)) == ""
  expect record(other, finding_of(fair, by: other)) == rule
  expect record("juma", finding_of(fair, by: other)) == rule
  expect broken(stocked(), other, (db, _) => db.loads.put("1", 5)) == rule
}

test "a loss can't be put on seaweed that wasn't in the pile" {
  rule = "a loss is shared by what was in the pile when it was found"
  expect record("juma", finding_of([Share { grower_id: "asha", had: 100, loss: 10 }])) == rule
}

// It's waiting for a witness.
fn with_a_reweighing() -> State {
  var db = stocked()
  db.reweighings.insert(1, Reweighing { finding: finding_of(fair) })
  db
}

// Marks reweighing 1 as witnessed, and takes these losses from Asha and Zuhura.
fn witness(edit db: State, tx: Tx, ashas: Weight, zuhuras: Weight) {
  status = Status.witnessed(by: tx.user_id, at: tx.now)
  _ = db.reweighings.update(1, row => { row.status = status })
  _ = book.write_line(edit db, tx, "asha", :loss(1), -ashas)
  _ = book.write_line(edit db, tx, "zuhura", :loss(1), -zuhuras)
}

test "a witness is a grower other than the storekeeper" {
  expect broken(with_a_reweighing(), "asha", (db, tx) => witness(edit db, tx, 6, 4)) == ""
  expect broken(with_a_reweighing(), each("juma", "chair"), (db, tx) => witness(edit db, tx, 6, 4))
    == "a witness is a grower other than the storekeeper"
}

test "a chair is a grower only by a delivery that stands, from before the reweighing" {
  (undoing, is_late): (Cause, Bool) = (each(:sale, :correction(3, "A slip")), each(false, true))
  var before = stocked()
  _ = book.write_line(edit before, tx_of("juma"), "chair", :delivery, 5)
  _ = book.write_line(edit before, tx_of("juma"), "chair", undoing, -5)
  finding = Finding { ..finding_of(fair), last_line: if is_late { 2 } else { 4 } }
  before.reweighings.insert(1, Reweighing { finding })
  expect broken(before, "chair", (db, tx) => witness(edit db, tx, 6, 4))
    == if undoing is :sale and not is_late {
      ""
    } else {
      "a witness is a grower other than the storekeeper"
    }
}

test "whoever weighed or recorded a reweighing isn't its witness, and nobody signs for another" {
  rule = "a witness is a grower other than the storekeeper"
  var before = stocked()
  finding = each(finding_of(fair, by: "asha"), Finding { ..finding_of(fair), weighers: ["asha"] })
  before.reweighings.insert(1, Reweighing { finding })
  expect broken(before, "asha", (db, tx) => witness(edit db, tx, 6, 4)) == rule
  expect broken(with_a_reweighing(), "asha", (db, tx) => {
    witness(edit db, tx, 6, 4)
    _ = db.reweighings.update(1, row => { row.status = :witnessed(by: "zuhura", at: tx.now) })
  }) == rule
}

test "a witness takes exactly the shares" {
  (ashas, zuhuras): (Weight, Weight) = each((5, 5), (6, 0), (0, 0), (7, 4))
  expect broken(with_a_reweighing(), "asha", (db, tx) => witness(edit db, tx, ashas, zuhuras))
    == "a witnessed reweighing takes each grower's share and no more"
}

test "a loss isn't taken before it's witnessed, or a second time" {
  var before = with_a_reweighing()
  if each(false, true) { witness(edit before, tx_of("asha"), 6, 4) }
  expect broken(before, "asha", (db, tx) => {
    _ = book.write_line(edit db, tx, "asha", :loss(1), -6)
  }) == "a loss is only taken as it's witnessed"
}

test "a reweighing isn't removed, changed, reopened or overtaken" {
  (rule, waiting) = ("a reweighing is decided once, and its figures stay", with_a_reweighing())
  var done = copy waiting
  witness(edit done, tx_of("asha"), 6, 4)
  fresh = Reweighing { finding: finding_of(fair) }
  changed = Reweighing { finding: Finding { ..finding_of(fair), last_line: 1 } }
  expect broken(waiting, "juma", (db, _) => db.reweighings.remove(1)) == rule
  expect broken(waiting, "juma", (db, _) => db.reweighings.put(1, changed)) == rule
  expect broken(waiting, "juma", (db, _) => db.reweighings.put(2, fresh)) == rule
  expect broken(done, "juma", (db, _) => db.reweighings.put(1, fresh)) == rule
}

test "a share that's waiting can't be sold" {
  expect broken(with_a_reweighing(), "juma", (db, _) => db.weights.put("asha", 5.99))
    == "nobody sells her share of a loss that's waiting"
}

test "only the storekeeper withdraws a reweighing, and in her own name" {
  (by, signed) = (each("juma", "asha", "chair"), each("juma", "asha", "chair"))
  rule = broken(with_a_reweighing(), by, (db, tx) => {
    _ = db.reweighings.update(1, row => { row.status = :withdrawn(signed, tx.now, "Wet") })
  })

  expect rule == if by == "juma" and signed == "juma" { "" } else { "only the storekeeper weighs" }
}

test "nothing is dated earlier or later than it's recorded" {
  offset = each(-1ms, 0ms, 1ms)
  (at, rule) = (
    Moment.epoch() + offset,
    if offset == 0ms { "" } else { "an entry is dated when it's recorded" },
  )
  expect broken(stocked(), "juma", (db, tx) => {
    number = book.write_line(edit db, tx, "asha", :delivery, 5)
    _ = db.lines.update(number, line => { line.at = at })
  }) == rule

  expect broken(stocked(), "juma", (db, _) => {
    db.weighing = Weighing { id: "first", started_at: at, weighers: ["juma"], lines_before: 2 }
  }) == rule

  expect broken(on_the_scale(), "juma", (db, _) => {
    db.weighing = Weighing { id: "first", started_at: at, weighers: ["juma"], lines_before: 2 }
  }) == rule

  expect record("juma", Finding { ..finding_of(fair), at }) == rule
  expect broken(with_a_reweighing(), "juma", (db, _) => {
    _ = db.reweighings.update(1, row => { row.status = :withdrawn("juma", at, "Wet") })
  }) == rule

  expect broken(with_a_reweighing(), "asha", (db, tx) => {
    witness(edit db, tx, 6, 4)
    _ = db.reweighings.update(1, row => { row.status = :witnessed("asha", at) })
  }) == rule
}

test "a buyer and a price belong to the grower who sold" {
  (number, owner) = (each(1, 3, 4), each("asha", "zuhura", "juma"))
  expect broken(stocked(), "juma", (db, tx) => {
    _ = book.write_line(edit db, tx, "asha", :sale, -5)
    db.deals.insert(number, Private(owner, Deal { buyer: "Zanea", price: 800 }))
  })
    == if number == 3 and owner == "asha" {
      ""
    } else {
      "a buyer and a price belong to the grower who sold"
    }
}

test "an objection is a grower's own, and never changes" {
  rule = "an objection is a grower's own, and never changes"
  key: (Int, Text) = (1, "asha")
  var objected = with_a_reweighing()
  expect broken(objected, "asha", (db, _) => db.objections.put(key, "A sack was missed")) == ""
  expect broken(objected, "juma", (db, _) => db.objections.put(key, "It's fine")) == rule
  objected.objections.put(key, "A sack was missed")
  expect broken(objected, each("asha", "juma"), (db, _) => db.objections.remove(key)) == rule
  expect broken(objected, "asha", (db, _) => db.objections.put(key, "It's fine")) == rule
}

test "an objection comes from someone who could witness, while the reweighing waits" {
  (rule, waiting) = ("an objection is a grower's own, and never changes", with_a_reweighing())
  var done = copy waiting
  witness(edit done, tx_of("zuhura"), 6, 4)
  other = each("juma", "chair")
  expect broken(waiting, other, (db, _) => db.objections.put((1, other), "No")) == rule
  expect broken(done, "asha", (db, _) => db.objections.put((1, "asha"), "No")) == rule
  expect broken(waiting, "asha", (db, _) => db.objections.put((2, "asha"), "No")) == rule
}

// ## The amendments

fn account(grower_id: Text, before: Weight, after: Weight) -> Account {
  Account { grower_id, before, after, totals: Totals { delivered: after }, oversold_before: 0 }
}

// It says that the delivery or sale on line 1 was Zuhura's, which moves 60 kg from Asha to her.
fn proposal_by(proposed_by: Text = "juma", way: amendments.Way = :delivery) -> Proposal {
  Proposal {
    at: Moment.epoch(),
    proposed_by,
    last_line: 2,
    reason: "A slip",
    fix: :entry(EntryFix {
      origin: :line(1),
      way,
      was: Version { grower_id: "asha", weight: 60 },
      right: Version { grower_id: "zuhura", weight: 60 },
    }),
    accounts: [account("asha", 60, 0), account("zuhura", 40, 100)],
  }
}

fn propose(before: State, by: Str, proposal: Proposal) -> Text {
  broken(before, by, (db, _) => db.amendments.insert(1, Amendment { proposal }))
}

fn with_an_amendment(proposal: Proposal = proposal_by(), status: Status = :waiting) -> State {
  var db = stocked()
  db.amendments.insert(1, Amendment { proposal, status })
  db
}

test "only the storekeeper proposes or withdraws an amendment, and in her own name" {
  (by, signed) = (each("juma", "asha", "chair"), each("juma", "asha", "chair"))
  rule = if by == "juma" and signed == "juma" {
    ""
  } else {
    "only the storekeeper proposes or withdraws an amendment"
  }

  expect propose(stocked(), by, proposal_by(signed)) == rule
  expect broken(with_an_amendment(), by, (db, tx) => {
    _ = db.amendments.update(1, row => { row.status = :withdrawn(signed, tx.now, "No") })
  }) == rule
}

test "an amendment starts from the book as it stands, and is dated then" {
  (rule, proposal) = ("an amendment starts from the book as it stands", proposal_by())
  expect propose(stocked(), "juma", Proposal { ..proposal, last_line: 1 }) == rule
  expect propose(stocked(), "juma", Proposal { ..proposal, accounts: [account("asha", 59, 0)] })
    == rule

  at = Moment.epoch() - 1ms
  expect propose(stocked(), "juma", Proposal { ..proposal, at })
    == "an entry is dated when it's recorded"
  expect broken(with_an_amendment(), "juma", (db, _) => {
    _ = db.amendments.update(1, row => { row.status = :withdrawn("juma", at, "No") })
  }) == "an entry is dated when it's recorded"
}

test "an amendment isn't removed, changed, reopened or overtaken" {
  (rule, waiting) = ("an amendment is decided once, and its figures stay", with_an_amendment())
  done = with_an_amendment(status: :withdrawn("juma", Moment.epoch(), "No"))
  fresh = Amendment { proposal: proposal_by() }
  changed = Amendment { proposal: Proposal { ..proposal_by(), accounts: [] } }
  expect broken(waiting, "juma", (db, _) => db.amendments.remove(1)) == rule
  expect broken(waiting, "juma", (db, _) => db.amendments.put(1, changed)) == rule
  expect broken(waiting, "juma", (db, _) => db.amendments.put(2, fresh)) == rule
  expect broken(done, "juma", (db, _) => db.amendments.put(1, fresh)) == rule
}

test "one weighing, reweighing or amendment is open at a time" {
  rule = "one weighing, reweighing or amendment is open at a time"
  expect propose(each(on_the_scale(), with_a_reweighing()), "juma", proposal_by()) == rule
  expect broken(with_an_amendment(), "juma", (db, _) => { db.weighing = on_the_scale().weighing })
    == rule
}

test "what an amendment would take can't be sold" {
  expect broken(with_an_amendment(), "juma", (db, _) => db.weights.put("asha", 59.99))
    == "nobody sells her share of a loss that's waiting"
}

test "a line isn't struck out while an amendment that was worked out from it stands" {
  at = Moment.epoch()
  (status, last_line) =
    (each(Status.waiting, :witnessed("asha", at), :withdrawn("juma", at, "No")), each(0, 1))
  before = with_an_amendment(Proposal { ..proposal_by(), last_line, accounts: [] }, status)
  expect broken(before, "juma", (db, tx) => strike_first_line(edit db, tx))
    == if status is :withdrawn(..) or last_line == 0 {
      ""
    } else {
      "a line that an amendment was worked out from isn't struck out"
    }
}

test "a forgotten sale's buyer and price belong to the grower who sold, and never change" {
  (way, owner, key) =
    (each(amendments.Way.delivery, :sale), each("asha", "zuhura"), each((1, 1), (1, 2), (2, 1)))
  :entry(entry) = proposal_by(way: way).fix else panic("it's about an entry")
  var before = with_an_amendment(Proposal {
    ..proposal_by(),
    fix: :entry(EntryFix { ..entry, origin: :added(1, 1) }),
  })

  deal = Private(owner, Deal { buyer: "Zanea", price: 800 })
  expect broken(before, "juma", (db, _) => db.added_deals.insert(key, deal))
    == if way is :sale and owner == "zuhura" and key == (1, 1) {
      ""
    } else {
      "a buyer and a price belong to the grower who sold"
    }

  before.added_deals.insert(key, deal)
  expect broken(before, "juma", (db, _) => db.added_deals.remove(key)) == "a line is never changed"
}

// Marks amendment 1 as witnessed, and moves these weights from Asha and to Zuhura.
fn witness_amendment(edit db: State, tx: Tx, ashas: Weight = 60, zuhuras: Weight = 60) {
  _ = db.amendments.update(1, row => { row.status = :witnessed(by: tx.user_id, at: tx.now) })
  if ashas > 0 {
    _ = book.write_line(edit db, tx, "asha", :amendment(1), -ashas)
  }

  if zuhuras > 0 {
    _ = book.write_line(edit db, tx, "zuhura", :amendment(1), zuhuras)
  }
}

test "an amendment's witness is a grower who neither proposed it nor is credited" {
  rule = "an amendment's witness is a grower who didn't propose it or weigh it, and isn't credited"
  (by, way) =
    (each("asha", "zuhura", "juma", "chair", "mize"), each(amendments.Way.delivery, :sale))
  expect broken(
    with_an_amendment(proposal_by("mize", way)),
    by,
    (db, tx) => witness_amendment(edit db, tx),
  ) == if by == (if way is :delivery { "asha" } else { "zuhura" }) { "" } else { rule }
  expect broken(with_an_amendment(), "asha", (db, tx) => {
    witness_amendment(edit db, tx)
    _ = db.amendments.update(1, row => { row.status = :witnessed(by: "mize", at: tx.now) })
  }) == rule
}

// Mize started reweighing 1 and Zuhura finished it, when they kept the store. Asha had no part in
// it, but weighed reweighing 2.
fn with_a_figure_amended() -> State {
  var db = with_an_amendment(Proposal { ..proposal_by(), fix: :scale(1, 90, 95) })
  status = Status.witnessed("chair", Moment.epoch())
  db.reweighings.insert(1, Reweighing {
    finding: Finding { ..finding_of(fair, "zuhura"), weighers: ["mize"] },
    status,
  })

  db.reweighings.insert(2, Reweighing { finding: finding_of(fair, "asha"), status })
  db
}

test "nobody witnesses an amendment of a figure that she weighed" {
  rule = "an amendment's witness is a grower who didn't propose it or weigh it, and isn't credited"
  by = each("asha", "zuhura", "mize")
  expect broken(with_a_figure_amended(), by, (db, tx) => witness_amendment(edit db, tx))
    == if by == "asha" { "" } else { rule }
}

test "an amendment's witness makes exactly its changes" {
  rule = "a witnessed amendment makes each grower's change and no other"
  (ashas, zuhuras): (Weight, Weight) = each((59, 59), (60, 0), (0, 0), (60, 61))
  expect broken(
    with_an_amendment(),
    "asha",
    (db, tx) => witness_amendment(edit db, tx, ashas, zuhuras),
  ) == rule
  expect broken(with_an_amendment(), "asha", (db, tx) => {
    witness_amendment(edit db, tx)
    _ = book.write_line(edit db, tx, "juma", :amendment(1), 1)
  }) == rule
}

test "an amendment moves no weight before it's witnessed, or a second time" {
  var before = with_an_amendment()
  if each(false, true) { witness_amendment(edit before, tx_of("asha")) }
  expect broken(before, "asha", (db, tx) => {
    _ = book.write_line(edit db, tx, "zuhura", :amendment(1), 60)
  }) == "an amendment only moves a weight as it's witnessed"
}

test "an objection to an amendment comes from someone who could witness it or is credited, while it waits" {
  (rule, waiting) = ("an objection is a grower's own, and never changes", with_an_amendment())
  (by, signed) = (each("asha", "zuhura", "juma", "chair"), each("asha", "zuhura", "juma", "chair"))
  expect broken(waiting, by, (db, _) => db.amendment_objections.put((1, signed), "No"))
    == if by == signed and by is "asha" | "zuhura" { "" } else { rule }

  var done = copy waiting, objected = copy waiting
  witness_amendment(edit done, tx_of("asha"))
  objected.amendment_objections.put((1, "asha"), "No")
  for before in [done, objected] {
    expect broken(before, "asha", (db, _) => db.amendment_objections.put((1, "asha"), "Yes"))
      == rule
  }
}

test "whoever weighed a figure may object to its amendment, unless she proposed it" {
  (rule, by) = ("an objection is a grower's own, and never changes", each("zuhura", "mize"))
  var waiting = with_a_figure_amended()
  expect broken(waiting, by, (db, _) => db.amendment_objections.put((1, by), "No")) == ""
  _ = waiting.amendments.update(1, row => { row.proposal.proposed_by = by })
  expect broken(waiting, by, (db, _) => db.amendment_objections.put((1, by), "No")) == rule
}

test "a delivery is whose its last witnessed amendment says" {
  witnessed = Status.witnessed("mize", Moment.epoch())
  (status, weight): (Status, Weight) = (each(Status.waiting, copy witnessed), each(0, 60))
  var db = with_an_amendment(status: witnessed)
  expect not has_a_delivery(db, "asha", 1) and has_a_delivery(db, "zuhura", 1)

  :entry(moved) = proposal_by().fix else panic("it's about line 1")
  back = EntryFix { ..moved, was: moved.right, right: Version { grower_id: "asha", weight } }
  db.amendments.insert(2, Amendment {
    proposal: Proposal { ..proposal_by(), fix: :entry(back) },
    status,
  })

  expect has_a_delivery(db, "asha", 1) == (status is :witnessed(..) and weight > 0)
  expect has_a_delivery(db, "zuhura", 1) == (status is :waiting)
}

test "a reweighing is only reworked as an amendment is witnessed" {
  rule = "a reweighing is only reworked as an amendment is witnessed"
  row = Reworked { amendment: 1, figures: Figures { in_book: 0, found: 0, shares: [] } }
  var before = with_an_amendment()
  expect broken(before, "asha", (db, _) => db.reworked.put(1, row)) == rule
  expect broken(before, "asha", (db, tx) => {
    witness_amendment(edit db, tx)
    db.reworked.put(1, row)
  }) == ""

  witness_amendment(edit before, tx_of("asha"))
  expect broken(before, "asha", (db, _) => db.reworked.put(1, row)) == rule
  before.reworked.put(1, row)
  expect broken(before, "asha", (db, _) => db.reworked.remove(1)) == rule
}
