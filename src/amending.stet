// What becomes of an amendment: a grower witnesses it, or the storekeeper withdraws it.
import calls
import server/backend { Tx }
import server/store
import ./access
import ./amendments { Account, Amendment, Figures, Proposal, Reworked }
import ./book
import ./decisions
import ./lines { Reason }
import ./old_amendments
import ./reweighings { Status }
import ./reworking
import ./state { State }

// An amendment's figures never change, so its number is enough to say what the witness saw.
export mutation witness(edit db: State, edit tx: Tx, number: Int) {
  // The rules would all hold if a witness were thanked, and nothing came of it.
  claim if succeeds {
    db.amendments.row(number) is some(row)
      and row.status is :witnessed(..)
      and has_moved(old db, db, row.proposal.accounts)
  }

  proposal = still_waiting(db, number)
  access.check_amendment_witness(db, tx, proposal)
  if db.waiting_reweighing() is not none { panic("only one thing waits at a time") }
  reworked = reworking.rework(db, proposal.fix, proposal.last_line) catch _ {
    panic("it was reworked as it was proposed, and that much of the book can't have changed")
  }

  old_amendments.check_up_to_date(db, proposal, reworked)
  changed = reworking.changed_reweighings(db, reworked)
  keep_reworked(edit db.reworked, number, changed)

  // This comes before the lines, since it frees what was held back.
  status = Status.witnessed(by: tx.user_id, at: tx.now)
  db.amendments.put(number, Amendment { proposal, status })

  // The losses go before the gains, so that a full store isn't overfilled on the way.
  write_changes(edit db, tx, number, proposal.accounts.sorted_by(account => account.change()))
}

export mutation object(edit db: State, edit tx: Tx, number: Int, reason: Reason) {
  access.check_amendment_objector(db, tx, still_waiting(db, number))
  decisions.object(edit db, :amendment, number, tx.user_id, reason)
}

export mutation withdraw(edit db: State, edit tx: Tx, number: Int, reason: Reason) {
  // Otherwise a grower could still witness what the storekeeper has taken back.
  claim if succeeds { db.amendments.row(number)?.status is some(:withdrawn(..)) }

  access.check_storekeeper(tx.role)
  proposal = still_waiting(db, number)
  status = Status.withdrawn(by: tx.user_id, at: tx.now, reason: reason)
  db.amendments.put(number, Amendment { proposal, status })
}

fn keep_reworked(
  edit reworked: store.Table<Int, Reworked>,
  amendment: Int,
  changed: [(Int, Figures)],
) {
  claim only_adds(old reworked, reworked, amendment)

  for (reweighing, figures) in changed {
    invariant only_adds(old reworked, reworked, amendment)

    reworked.put(reweighing, Reworked { amendment, figures })
  }
}

spec fn only_adds(
  before: store.Table<Int, Reworked>,
  after: store.Table<Int, Reworked>,
  amendment: Int,
) -> Bool {
  after.has_same_origin(before) and every key: Int {
    after.row(key) == before.row(key) or after.row(key)?.amendment == amendment
  }
}

fn write_changes(edit db: State, tx: Tx, number: Int, accounts: [Account]) {
  claim if succeeds { has_moved(old db, db, accounts) }
  claim if succeeds { book.has_written(old db, db, :amendment(number), tx) }

  for done, account in accounts {
    invariant has_moved(old db, db, accounts[..done])
    invariant book.has_written(old db, db, :amendment(number), tx)

    if account.change() != 0 {
      _ = book.write_line(edit db, tx, account.grower_id, :amendment(number), account.change())
    }
  }
}

// Each weight has moved by the change that was fixed when the amendment was proposed.
spec fn has_moved(before: State, after: State, accounts: [Account]) -> Bool {
  every id: Text {
    after.weight_of(id).units
      == before.weight_of(id).units
        + accounts.sum(it => if it.grower_id == id { it.after.units - it.before.units } else { 0 })
  }
}

fn still_waiting(db: State, number: Int) -> Proposal {
  amendment = db.amendments.get(number) else fail calls.not_found("There's no such amendment.")
  decisions.check_waiting(:amendment, amendment.status, number == db.amendments.size())
  amendment.proposal
}
