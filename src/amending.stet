// What becomes of an amendment: a grower witnesses it, or the storekeeper withdraws it.
import calls
import server/backend { Tx }
import ./access
import ./amendments { Amendment, Proposal }
import ./lines { Reason }
import ./reweighings { Status }
import ./state { State }

export mutation withdraw(edit db: State, edit tx: Tx, number: Int, reason: Reason) {
  // Otherwise a grower could still witness what the storekeeper has taken back.
  claim if succeeds { db.amendments.row(number)?.status is some(:withdrawn(..)) }

  access.check_storekeeper(tx.role)
  proposal = still_waiting(db, number)
  status = Status.withdrawn(by: tx.user_id, at: tx.now, reason: reason)
  db.amendments.put(number, Amendment { proposal, status })
}

fn still_waiting(db: State, number: Int) -> Proposal {
  amendment = db.amendments.get(number) else fail calls.not_found("There's no such amendment.")
  match amendment.status {
    :waiting if number == db.amendments.size() => amendment.proposal
    :waiting => panic("only the latest amendment can be waiting")
    :witnessed(..) => fail calls.invalid("This amendment has already been witnessed.")
    :withdrawn(..) => fail calls.invalid("The storekeeper has withdrawn this amendment.")
  }
}
