// Who may do and see what. Every member may read every weight, so that takes only a `User`.
import calls
import server/backend { Tx, User }
import server/private_rows { Private }
import ./lines { Deal }
import ./roles

pub fn is_storekeeper(user: User) -> Bool { roles.with_rank(user.role) is :storekeeper }

pub fn check_storekeeper(tx: Tx) {
  if roles.with_rank(tx.role) is not :storekeeper {
    fail calls.forbidden("Only the storekeeper can write in the book.")
  }
}

// Returns none to a grower if the sale was someone else's.
pub fn deal(user: User, stored: Private<Deal>) -> read Deal? {
  from stored

  claim if result is not none {
    stored.owner == user.id or roles.with_rank(user.role) != :grower
  }

  reader_id = if roles.with_rank(user.role) is :grower { user.id } else { stored.owner }
  stored.read(private_rows.read_as(reader_id))
}
