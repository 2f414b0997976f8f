// The storekeeper sees what an amendment would do, and proposes it.
import calls { CallError }
import server/backend { User }
import ../share/kilograms { Weight }
import ./access
import ./amendment_reports { Effect }
import ./amendments { Account, EntryFix, Fix, Origin, Version, Way }
import ./corrections
import ./lines { Line }
import ./reworking
import ./state { State }
import ./totals { Totals }

pub type Request =
  | entry(origin: Origin, right: Version)
  | forgotten(reweighing: Int, way: Way, right: Version)
  | scale(reweighing: Int, found: Weight)

pub data Preview { effect: Effect }

export query preview(user: User, db: State, request: Request) -> Preview {
  access.check_storekeeper(user.role)
  (fix, accounts) = work_out(db, request)
  Preview { effect: amendment_reports.effect(db, fix, accounts) }
}

fn work_out(db: State, request: Request) -> (Fix, List<Account>) {
  if db.weighing is not none { fail calls.invalid("The pile is already being weighed.") }
  if db.waiting() is not none {
    fail calls.invalid("The last reweighing is still waiting for a witness.")
  }

  fix = fix_for(db, request)
  var accounts = List<Account>()
  for grower_id, sums in reworking.rework(db, fix, db.lines.size()).totals {
    account = Account {
      grower_id,
      before: db.weight_of(grower_id),
      after: sums.weight(),
      totals: sums,
      oversold_before: 0,
    }

    if fix.changes_entry_of(grower_id) and sums.oversold > account.oversold_before {
      fail oversells(db, account)
    }

    if account.before > 0 or sums != Totals {} or fix.changes_entry_of(grower_id) {
      accounts.push(account)
    }
  }

  (fix, accounts)
}

fn oversells(db: State, account: Account) -> CallError {
  calls.invalid("\{name} would have oversold \{amount} kg.")
    .with_value("name", db.name_of(account.grower_id))
    .with_value("amount", "{account.totals.oversold}")
}

fn fix_for(db: State, request: Request) -> Fix {
  match request {
    :entry(origin, right) => {
      (way, was) = as_it_stands(db, origin)
      :entry(entry_fix(db, origin, way, was, right))
    }
    :forgotten(reweighing, way, right) => {
      _ = figure_of(db, reweighing)
      :entry(entry_fix(db, :added(1, reweighing), way, Version { ..right, weight: 0 }, right))
    }
    :scale(reweighing, found) => {
      was = figure_of(db, reweighing)
      if found == was { fail changes_nothing() }
      :scale(reweighing, was, found)
    }
  }
}

fn entry_fix(db: State, origin: Origin, way: Way, was: Version, asked: Version) -> EntryFix {
  if not db.names.has(asked.grower_id) {
    fail calls.invalid("Choose a grower.", field: "grower_id")
  }

  // A sale that never happened isn't moved, or someone else would get its buyer and price.
  right = if asked.weight == 0 { Version { ..was, weight: 0 } } else { asked }
  if right == was { fail changes_nothing() }
  EntryFix { origin, way, was, right }
}

fn changes_nothing() -> CallError { calls.invalid("That's what the book says already.") }

fn as_it_stands(db: State, origin: Origin) -> (Way, Version) {
  :line(number) = origin else fail calls.not_found("There's no such line.")
  line = db.lines.get(number) else fail calls.not_found("There's no such line.")
  if refusal(db, number, line) is some(why) { fail why }
  written = Version { grower_id: line.grower_id, weight: line.change.abs() }
  (if line.cause is :delivery { :delivery } else { :sale }, written)
}

// The page asks this too, so that it only offers lines that can be amended.
pub fn refusal(db: State, number: Int, line: Line) -> CallError? {
  if line.cause is not :delivery | :sale {
    return calls.invalid("Only a delivery or a sale can be amended.")
  }

  if db.is_struck_out(number) {
    return calls.invalid("That line has already been struck out.")
  }

  if corrections.refusal(db, number, line) is none {
    return calls.invalid("That line can still be struck out, so it needs no amendment.")
  }

  none
}

// What the book says that the scale showed.
fn figure_of(db: State, number: Int) -> Weight {
  reweighing = db.reweighings.get(number) else fail calls.not_found("There's no such reweighing.")
  if reweighing.status is not :witnessed(..) {
    fail calls.invalid("That reweighing wasn't witnessed, so it never counted.")
  }

  reweighing.finding.found
}
