// The pile as a whole, and whose it is.
import server/backend { User }
import ../share/kilograms { Weight }
import ./state { State }

pub data Holding { key id: Text, name: Text, weight: Weight }

// `holdings` has every member, by name, even one who has nothing in the store.
pub data Pile { total: Weight, holdings: List<Holding> }

export query now(_: User, db: State) -> Pile {
  holdings = db.names
    .all_by(it => it.spelling)
    .map(row => Holding { id: row.key(), name: row.value(), weight: db.weight_of(row.key()) })

  Pile { total: db.total, holdings }
}
