// The storekeeper sees what an amendment would do, and proposes it.
import calls { CallError, Seen }
import server/backend { Tx, User }
import server/private_rows { Private }
import ../share/deals { Buyer, Price }
import ../share/kilograms { Weight }
import ../share/versions { Version }
import ./access
import ./amendment_reports { Effect, Subject }
import ./amendments { Account, Amendment, EntryFix, Fix, Origin, Proposal, Way }
import ./corrections
import ./lines { Deal, Line, Reason }
import ./overselling
import ./reworking
import ./scale
import ./state { State }
import ./totals { Totals }

pub type Request =
  | entry(origin: Origin, right: Version)
  | forgotten(reweighing: Int, way: Way, right: Version)
  | scale(reweighing: Int, found: Weight)

// How far the book has got. While this stays the same, so does a request's effect.
pub data Bookmark { lines: Int, amendments: Int }

fn bookmark(db: State) -> Bookmark {
  Bookmark { lines: db.lines.size(), amendments: db.amendments.size() }
}

pub data Preview { subject: Subject, effect: Effect, bookmark: Bookmark }

export query preview(user: User, db: State, request: Request) -> Preview {
  access.check_storekeeper(user.role)
  scale.check_nothing_open(db)
  fix = fix_for(db, request)
  Preview {
    subject: amendment_reports.subject(db, user, fix),
    effect: amendment_reports.effect(db, fix, accounts_for(db, fix)),
    bookmark: bookmark(db),
  }
}

// Returns the number of the amendment, which then waits for a witness. The buyer and the price are
// for a forgotten sale.
export mutation propose(
  edit db: State,
  edit tx: Tx,
  request: Request,
  reason: Reason,
  seen: Seen<Bookmark>,
  buyer: Buyer = "",
  price: Price? = none,
) -> Int {
  claim identical(db, State { ..old db, amendments: db.amendments, added_deals: db.added_deals })

  access.check_storekeeper(tx.role)
  scale.check_nothing_open(db)
  seen.check_unchanged(bookmark(db))
  fix = fix_for(db, request)
  proposal = Proposal {
    at: tx.now,
    proposed_by: tx.user_id,
    last_line: db.lines.size(),
    reason,
    fix,
    accounts: accounts_for(db, fix),
  }

  number = db.amendments.size() + 1
  db.amendments.insert(number, Amendment { proposal })
  if request is :forgotten(reweighing, :sale, sold) {
    db.added_deals.insert((number, reweighing), Private(sold.grower_id, Deal { buyer, price }))
  }

  number
}

fn accounts_for(db: State, fix: Fix) -> List<Account> {
  claim if succeeds {
    result.all(account => account.before == db.weight_of(account.grower_id))
  }

  amended = amendments.last_witnessed(db.amendments)
  book = reworking.rework(db, fix, db.lines.size())
  var accounts = List<Account>()
  for grower_id, sums in book.totals {
    account = Account {
      grower_id,
      before: db.weight_of(grower_id),
      after: sums.weight(),
      totals: sums,
      oversold_before: amended?.totals_of(grower_id).oversold else 0,
    }

    if fix.changes_entry_of(grower_id) { overselling.check_not_more_oversold(db, account) }
    is_in_the_book = account.before > 0 or account.oversold_before > 0 or sums != Totals {}
    if is_in_the_book or fix.changes_entry_of(grower_id) { accounts.push(account) }
  }

  overselling.check_covered(db, book)
  accounts
}

fn fix_for(db: State, request: Request) -> Fix {
  match request {
    :entry(origin, right) => {
      way = way_if_amendable(db, origin)
      was = db.as_it_stands(origin) else panic("it can be amended, so it's in the book")
      :entry(entry_fix(db, origin, way, was, right))
    }
    :forgotten(reweighing, way, right) => {
      _ = figure_of(db, reweighing)
      origin = Origin.added(db.amendments.size() + 1, reweighing)
      :entry(entry_fix(db, origin, way, Version { ..right, weight: 0 }, right))
    }
    :scale(reweighing, found) => {
      was = figure_of(db, reweighing)
      if found == was { fail changes_nothing() }
      :scale(reweighing, was, found)
    }
  }
}

fn entry_fix(db: State, origin: Origin, way: Way, was: Version, asked: Version) -> EntryFix {
  if not db.names.has(asked.grower_id) {
    fail calls.invalid("Choose a grower.", field: "grower_id")
  }

  // A sale that never happened isn't moved, or someone else would get its buyer and price.
  right = if asked.weight == 0 { Version { ..was, weight: 0 } } else { asked }
  if right == was { fail changes_nothing() }
  EntryFix { origin, way, was, right }
}

fn changes_nothing() -> CallError { calls.invalid("That's what the book says already.") }

// Whether an entry is a delivery or a sale. Refuses a line that can't be amended.
fn way_if_amendable(db: State, origin: Origin) -> Way {
  if amendments.last_of_entry(db.amendments, origin) is some((_, entry)) { return entry.way }
  :line(number) = origin else fail calls.not_found("There's no such line.")
  line = db.lines.get(number) else fail calls.not_found("There's no such line.")
  if refusal(db, number, line) is some(why) { fail why }
  if line.cause is :delivery { :delivery } else { :sale }
}

// The page asks this too, so that it only offers lines that can be amended.
pub fn refusal(db: State, number: Int, line: Line) -> CallError? {
  if line.cause is not :delivery | :sale {
    return calls.invalid("Only a delivery or a sale can be amended.")
  }

  if db.is_struck_out(number) {
    return calls.invalid("That line has already been struck out.")
  }

  if corrections.refusal(db, number, line) is none {
    return calls.invalid("That line can still be struck out, so it needs no amendment.")
  }

  none
}

// What the book says that the scale showed.
fn figure_of(db: State, number: Int) -> Weight {
  reweighing = db.reweighings.get(number) else fail calls.not_found("There's no such reweighing.")
  if reweighing.status is not :witnessed(..) {
    fail calls.invalid("That reweighing wasn't witnessed, so it never counted.")
  }

  amendments.last_of_figure(db.amendments, number)?.1 else reweighing.finding.found
}
