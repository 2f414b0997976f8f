// Every sale, as witnessed amendments have left it, and with what one member may see of it.
import server/backend { User }
import ./access
import ./amendments { Amendment, Amendments, Origin, Version }
import ./lines { Deal, Lines }
import ./state { State }

pub data Sale {
  origin: Origin,
  right: Version,  // It weighs nothing if it was struck out or never happened.
  written_at: Moment?,  // A forgotten sale has no line.
  deal: Deal?,  // This is left out for anyone who may not see it.
}

pub fn all(db: State, user: User) -> List<Sale> {
  origins(db.lines, db.amendments).map(origin => sale(db, user, origin))
}

pub fn sale(db: State, user: User, origin: Origin) -> Sale {
  line = if origin is :line(number) { db.lines.get(number) } else { none }
  right = amendments.last_of_entry(db.amendments, origin)?.1.right else as_written(db, origin)
  Sale { origin, right, written_at: line?.at, deal: access.deal(db, user, origin) }
}

fn as_written(db: State, origin: Origin) -> Version {
  :line(number) = origin else panic("a forgotten sale is only listed once it's witnessed")
  line = db.lines.get(number) else panic("a line is never removed")
  Version { grower_id: line.grower_id, weight: if db.is_struck_out(number) { 0 } else { line.change.abs() } }
}

fn origins(book: Lines, amended: Amendments) -> List<Origin> {
  var found = List<Origin>()
  for row in book.all() {
    if row.read(line => line.cause is :sale) { found.push(:line(row.key())) }
  }

  for row in amended.all() {
    if row.read(it => sale_added_by(row.key(), it)) is some(origin) { found.push(origin) }
  }

  found
}

// A later amendment of a forgotten sale has the same origin, which names the one that added it.
fn sale_added_by(number: Int, amendment: Amendment) -> Origin? {
  :entry(entry) = amendment.proposal.fix else return none
  :added(adder, _) = entry.origin else return none
  if adder == number and entry.way is :sale and amendment.status is :witnessed(..) { entry.origin } else { none }
}
