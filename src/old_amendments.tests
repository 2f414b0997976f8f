// Books with an amendment from a build that split what's oversold by all that each grower had.
import calls { CallError, Seen }
import ../share/kilograms { Kg, Weight }
import ../share/versions { Version }
import ./amending
import ./amendments { Account, Amendment, Proposal }
import ./book
import ./fakes { tx_of }
import ./lines { Cause }
import ./proposing { Request }
import ./reweighings { Finding, Reweighing }
import ./reworking
import ./shares { Share }
import ./state { State }
import ./totals { Totals }

fn write(edit db: State, grower: Str, cause: Cause, change: Kg) {
  _ = book.write_line(edit db, tx_of("juma"), grower, cause, change)
}

// Asha and Bi deliver 100 kg each, 180 are found, Asha sells 90, and Zuhura delivers 100 on line 6.
fn before_the_old_amendment() -> State {
  var db = State {}
  for name in ["asha", "bi", "zuhura", "mize", "juma"] { db.names.put(name, name) }
  for grower in ["asha", "bi"] { write(edit db, grower, :delivery, 100) }
  finding = Finding {
    at: Moment.epoch(),
    recorded_by: "juma",
    last_line: 2,
    in_book: 200,
    loads: [180],
    found: 180,
    shares: ["asha", "bi"].map(grower_id => Share { grower_id, had: 100, loss: 10 }),
  }

  db.reweighings.insert(1, Reweighing { finding, status: :witnessed("mize", Moment.epoch()) })
  for grower in ["asha", "bi"] { write(edit db, grower, :loss(1), -10) }
  write(edit db, "asha", :sale, -90)
  write(edit db, "zuhura", :delivery, 100)
  db
}

// The figure is amended to 100, and Bi and Zuhura share the 40 kg that Asha has oversold.
fn with_an_old_amendment(bi_sold: Kg, bi_bears: Kg, is_witnessed: Bool = true) -> State {
  var db = before_the_old_amendment()
  if bi_sold > 0 { write(edit db, "bi", :sale, -bi_sold) }
  accounts = [
    account(db, "asha", Totals { delivered: 100, sold: 90, lost: 50, oversold: 40 }),
    account(db, "bi", Totals { delivered: 100, sold: bi_sold, lost: 50, borne: bi_bears }),
    account(db, "zuhura", Totals { delivered: 100, borne: 40 - bi_bears }),
  ]
  proposal = Proposal {
    at: Moment.epoch(),
    proposed_by: "juma",
    last_line: db.lines.size(),
    reason: "A slip",
    fix: :scale(1, 180, 100),
    accounts,
  }

  db.amendments.insert(1, Amendment { proposal })
  if not is_witnessed { return db }
  db.amendments.put(1, Amendment { proposal, status: :witnessed("mize", Moment.epoch()) })
  for changed in accounts.filter(it => it.change() != 0) {
    write(edit db, changed.grower_id, :amendment(1), changed.change())
  }

  db
}

fn account(db: State, grower_id: Str, sums: Totals) -> Account {
  Account {
    grower_id,
    before: db.weight_of(grower_id),
    after: sums.weight(),
    totals: sums,
    oversold_before: 0,
  }
}

fn amend(edit db: State, request: Request) {
  var keepers = tx_of("juma"), mizes = tx_of("mize")
  seen = Seen.of(proposing.Bookmark { lines: db.lines.size(), amendments: db.amendments.size() })
  number = proposing.propose(edit db, edit keepers, request, "A slip", seen)
  amending.witness(edit db, edit mizes, number)
}

fn line_was(number: Int, grower_id: Str, weight: Weight) -> Request {
  :entry(:line(number), Version { grower_id, weight })
}

fn weights(db: State) -> Text {
  "{["asha", "bi", "zuhura"].map(it => "{db.weight_of(it)}").join(" + ")} = {db.total}"
}

test "an old amendment stands until the next one gives the late delivery back" {
  var db = with_an_old_amendment(0, 13.33)
  expect weights(db) == "0.00 + 36.67 + 73.33 = 110.00"
  amend(edit db, line_was(6, "zuhura", 101))
  expect weights(db) == "0.00 + 10.00 + 101.00 = 111.00"
}

test "what an old amendment left uncovered blocks no other, but can't be added to" {
  var db = with_an_old_amendment(30, 6.67)
  amend(edit db, line_was(6, "zuhura", 101))
  expect weights(db) == "0.00 + 0.00 + 81.00 = 81.00"
  expect amend(edit db, :scale(1, 99.99)) fails CallError(e)
    and e.message.starts_with("20.01 kg of what would have been oversold can't be covered")
    and e.message.contains("this amendment adds 0.01 kg")
  amend(edit db, :scale(1, 110))
  expect weights(db) == "0.00 + 0.00 + 91.00 = 91.00"
  amend(edit db, :scale(1, 120))
  expect weights(db) == "0.00 + 0.00 + 101.00 = 101.00"
}

test "a grower who sold what an old amendment left her can still have her entry amended" {
  var db = with_an_old_amendment(0, 13.33)
  write(edit db, "bi", :sale, -36.67)
  amend(edit db, line_was(2, "bi", 101))
  expect weights(db) == "0.00 + 0.00 + 73.33 = 73.33"

  expect amend(edit db, line_was(9, "bi", 37.67)) fails CallError(e)
    and e.message == "bi would have oversold 27.67 kg, which is 1.00 kg more than now."
}

test "covering what an old amendment left at one stop excuses nothing uncovered at another" {
  db = with_an_old_amendment(30, 6.67)
  var reworked = reworking.rework(db, none, db.lines.size())
  expect reworked.uncovered == [0, 20, 0]
  reworked.uncovered = [0, 0, 5]
  expect overselling.check_covered(db, reworked) fails e
    and e.message.starts_with("5.00 kg of what")
}

test "an old amendment that's still waiting can't be witnessed at a late delivery's cost" {
  // If Bi has sold all her 50 kg, both rules give the same figures, but none of it is covered.
  (bi_sold, bi_bears): (Kg, Kg) = each((0, 13.33), (30, 6.67), (50, 0))
  var db = with_an_old_amendment(bi_sold, bi_bears, is_witnessed: false), mizes = tx_of("mize")
  expect amending.witness(edit db, edit mizes, 1) fails CallError(e)
    and e.message.contains("has to withdraw it")
}

test "an old amendment that's still waiting can be witnessed if today's rule gives the same" {
  var db = with_an_old_amendment(0, 40, is_witnessed: false), mizes = tx_of("mize")
  amending.witness(edit db, edit mizes, 1)
  expect weights(db) == "0.00 + 10.00 + 100.00 = 110.00"
}
