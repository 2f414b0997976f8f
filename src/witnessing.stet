// What becomes of a reweighing: a grower witnesses it, or the storekeeper withdraws it.
import calls
import server/backend { Tx }
import ./access
import ./book
import ./decisions
import ./lines { Reason }
import ./reweighings { Finding, Reweighing, Status }
import ./roles { Role }
import ./shares { Share }
import ./state { State }

// A reweighing's figures never change, so its number is enough to say what the witness saw.
export mutation witness(edit db: State, edit tx: Tx, number: Int) {
  // The rules would all hold if no reweighing could ever be witnessed.
  claim if (old db).waiting_reweighing() is some(waiting)
      and number == (old db).reweighings.size()
      and tx.role == Role.grower.rank()
      and tx.user_id != waiting.recorded_by
      and not waiting.weighers.has(tx.user_id)
      and can_bear(old db, waiting.shares) {
    succeeds
  }

  // Or if a witness were thanked, and nothing came of it.
  claim if succeeds {
    db.reweighings.row(number) is some(row)
      and row.status is :witnessed(..)
      and has_lost(old db, db, row.finding.shares)
  }

  finding = still_waiting(db, number)
  access.check_witness(db, tx, finding)
  if db.waiting_amendment() is not none { panic("only one thing waits at a time") }

  // This comes first, since it frees the shares that were held back.
  status = Status.witnessed(by: tx.user_id, at: tx.now)
  db.reweighings.put(number, Reweighing { finding, status })
  take_shares(edit db, tx, number, finding)
}

export mutation object(edit db: State, edit tx: Tx, number: Int, reason: Reason) {
  if access.standing(db, tx.user_id, tx.role, still_waiting(db, number)) is not :may_witness {
    fail calls.forbidden("Only someone who could witness this reweighing can object to it.")
  }

  decisions.object(edit db, :reweighing, number, tx.user_id, reason)
}

export mutation withdraw(edit db: State, edit tx: Tx, number: Int, reason: Reason) {
  // Otherwise a grower could still witness figures that the storekeeper has taken back.
  claim if succeeds { db.reweighings.row(number)?.status is some(:withdrawn(..)) }

  access.check_storekeeper(tx.role)
  finding = still_waiting(db, number)
  status = Status.withdrawn(by: tx.user_id, at: tx.now, reason: reason)
  db.reweighings.put(number, Reweighing { finding, status })
}

fn take_shares(edit db: State, tx: Tx, number: Int, finding: Finding) {
  // Each grower loses the share that was fixed when the pile was weighed, whatever she has
  // delivered or sold since. One who had nothing there loses nothing.
  claim if succeeds { has_lost(old db, db, finding.shares) }
  claim if succeeds { book.has_written(old db, db, :loss(number), tx) }
  claim if (old db).waiting_reweighing() is none
      and (old db).waiting_amendment() is none
      and can_bear(old db, finding.shares) {
    succeeds
  }

  for done, share in finding.shares {
    invariant has_lost(old db, db, finding.shares[..done])
    invariant book.has_written(old db, db, :loss(number), tx)

    _ = book.write_line(edit db, tx, share.grower_id, :loss(number), -share.loss)
  }
}

// Each share is a member's, and she and the store still have that much.
spec fn can_bear(db: State, shares: [Share]) -> Bool {
  db.total.units >= shares.sum(share => share.loss.units)
    and shares.all(share => db.names.row(share.grower_id) is not none)
    and every id: Text {
      db.weight_of(id).units
        >= shares.sum(share => if share.grower_id == id { share.loss.units } else { 0 })
    }
}

spec fn has_lost(before: State, after: State, shares: [Share]) -> Bool {
  after.total.units == before.total.units - shares.sum(share => share.loss.units)
    and every id: Text {
      after.weight_of(id).units
        == before.weight_of(id).units
          - shares.sum(share => if share.grower_id == id { share.loss.units } else { 0 })
    }
}

fn still_waiting(db: State, number: Int) -> Finding {
  reweighing = db.reweighings.get(number) else fail calls.not_found("There's no such reweighing.")
  decisions.check_waiting(:reweighing, reweighing.status, number == db.reweighings.size())
  reweighing.finding
}
