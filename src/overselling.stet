// The two limits on what an amendment may leave oversold. stops.stet says who bears it.
import calls
import ./amendments { Account }
import ./old_amendments
import ./reworking { Reworking }
import ./state { State }

// The seaweed that has stayed has to cover what's oversold at every stop.
pub fn check_covered(db: State, book: Reworking) {
  amount = book.uncovered.sum(it => it)
  if amount == 0 { return }

  already = old_amendments.uncovered_already(db, book)
  if already > 0 { return old_amendments.check_nothing_added(amount, already) }
  fail calls.invalid(
    "\{amount} kg of what would have been oversold can't be covered. Too little seaweed had stayed in the store since the reweighing before."
  ).with_value("amount", "{amount}")
}

// For a grower whose own entry the amendment changes, so that the others don't bear her mistake.
pub fn check_not_more_oversold(db: State, account: Account) {
  oversold = account.totals.oversold
  if oversold <= account.oversold_before { return }

  already = old_amendments.oversold_already(db, account)
  if oversold <= already { return }
  refusal = if already == 0 {
    calls.invalid("\{name} would have oversold \{amount} kg.")
  } else {
    calls.invalid("\{name} would have oversold \{amount} kg, which is \{more} kg more than now.")
      .with_value("more", "{oversold - already}")
  }

  fail refusal.with_value("name", db.name_of(account.grower_id)).with_value("amount", "{oversold}")
}
