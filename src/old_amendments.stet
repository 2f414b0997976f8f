// Allowances for amendments from an earlier build, which split what's oversold by all that each
// grower had. Reworking such a book by today's rule can give other figures than it has saved, even
// with nothing more amended. In any other book it gives the same, so none of this has any effect.
import calls { CallError }
import ../share/kilograms { Kg }
import ./amendments { Account, Proposal }
import ./overselling
import ./reworking { Reworking }
import ./state { State }

// How much of what a reworked book leaves uncovered was so before its last fix. That goes stop by
// stop, since what was left at one is no excuse for more at another.
pub fn uncovered_already(db: State, book: Reworking) -> Kg {
  var already: Kg = 0
  for i, amount in reworking.rework(db, none, book.last_line).uncovered {
    already += min(amount, book.uncovered[i])
  }

  already
}

// What was uncovered already blocks no amendment, but none may add to it.
pub fn check_nothing_added(amount: Kg, already: Kg) {
  if amount == already { return }
  fail calls.invalid(
    "\{amount} kg of what would have been oversold can't be covered, and this amendment adds \{more} kg of that. Too little seaweed had stayed in the store since the reweighing before."
  )
    .with_value("more", "{amount - already}")
    .with_value("amount", "{amount}")
}

// What a grower had oversold before a new amendment. Today's rule may find more than was saved.
pub fn oversold_already(db: State, account: Account) -> Kg {
  unamended = reworking.rework(db, none, db.lines.size())
  max(account.oversold_before, unamended.totals[account.grower_id].oversold)
}

// Refuses a waiting amendment unless this build would have proposed the same. `book` is what
// reworking gives with it today.
pub fn check_up_to_date(db: State, proposal: Proposal, book: Reworking) {
  overselling.check_covered(db, book) catch _ { fail out_of_date() }
  if proposal.accounts.any(account => account.totals != book.totals[account.grower_id]) {
    fail out_of_date()
  }
}

fn out_of_date() -> CallError {
  calls.invalid(
    "This amendment was worked out by the old rule for overselling. The storekeeper has to withdraw it and propose it again."
  )
}
