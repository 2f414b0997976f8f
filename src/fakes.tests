// For tests that change a State directly, with no server. There a person's id is her name.
import server/saved_state { Tx }
import ./roles { Role }

pub fn tx_of(name: Str) -> Tx {
  role: Role = match name {
    "juma" | "haji" => :storekeeper
    "chair" => :chair
    else => :grower
  }

  saved_state.fake_tx(name, Moment.epoch(), role.rank())
}
