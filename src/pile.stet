// The pile as a whole, and whose it is.
import fields
import server/backend { Now, User }
import ../share/kilograms { Kg, Weight }
import ./amendments
import ./history { Day }
import ./state { State }
import ./totals { Totals }

pub data Holding { key id: Text, name: Text, weight: Weight, held_back: Kg }

pub Holding is fields.Fields

// `holdings` has every member, by name, even one who has nothing in the store.
pub data Pile { total: Weight, holdings: List<Holding>, is_weighing: Bool }

export query now(_: User, db: State) -> Pile {
  // This adds up what `db.held_back` does, but looks up what's waiting just once. Calling that for
  // each grower would copy everyone's shares each time.
  (finding, proposal) = (db.waiting_reweighing(), db.waiting_amendment())
  holdings = db.names.all_by(it => it.spelling).map(row => Holding {
    id: row.key(),
    name: row.value(),
    weight: db.weight_of(row.key()),
    held_back: (finding?.loss_of(row.key()) else 0) + (proposal?.loss_of(row.key()) else 0),
  })

  Pile { total: db.total, holdings, is_weighing: db.weighing is not none }
}

pub data Past { totals: Totals, days: List<Day> }

export query past(_: User, db: State, at: Now) -> Past {
  lines = db.lines.all().values()
  amended = amendments.last_witnessed(db.amendments)
  var reworked = Totals {}
  for account in (amended?.accounts else []) { reworked = reworked.plus(account.totals) }
  Past {
    totals: totals.of(reworked, lines[(amended?.last_line else 0)..]),
    days: history.by_day(lines, at),
  }
}
