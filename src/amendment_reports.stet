// Amendments, as every member is shown them.
import fields
import ../share/kilograms { Kg, Weight }
import ./amendments { Account, Fix }
import ./state { State }

// What an amendment does to one grower. `oversold` and `borne` are for the whole reworked book.
pub data NamedAccount {
  key grower_id: Text,
  name: Text,
  before: Weight,
  after: Weight,
  change: Kg,
  oversold: Kg,
  oversold_before: Kg,
  borne: Kg,
}

pub NamedAccount is fields.Fields

pub data Effect {
  affected: List<NamedAccount>,
  to_settle: List<NamedAccount>,  // those who oversold, and those who bear it
}

pub fn effect(db: State, fix: Fix, accounts: [Account]) -> Effect {
  to_settle =
    accounts.filter(it => it.totals.oversold > 0 or it.oversold_before > 0 or it.totals.borne > 0)
  Effect {
    affected: accounts.filter(it => is_affected(it, fix)).map(it => named(db, it)),
    to_settle: to_settle.map(it => named(db, it)),
  }
}

fn is_affected(account: Account, fix: Fix) -> Bool {
  account.change() != 0
    or account.totals.oversold != account.oversold_before
    or fix.changes_entry_of(account.grower_id)
}

fn named(db: State, account: Account) -> NamedAccount {
  NamedAccount {
    grower_id: account.grower_id,
    name: db.name_of(account.grower_id),
    before: account.before,
    after: account.after,
    change: account.change(),
    oversold: account.totals.oversold,
    oversold_before: account.oversold_before,
    borne: account.totals.borne,
  }
}
