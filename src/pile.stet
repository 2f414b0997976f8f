// The pile as a whole.
import server/backend { User }
import ../share/kilograms { Weight }
import ./state { State }

export query total(_: User, db: State) -> Weight { db.total }
