// Every sale, as witnessed amendments have left it, and with what one member may see of it.
import time
import server/backend { User }
import ../share/deals
import ../share/kilograms { Kg }
import ./access
import ./amendments { Amendment, Amendments, Origin, Version }
import ./history
import ./lines { Deal, Lines }
import ./state { State }

pub data Sale {
  origin: Origin,
  right: Version,  // It weighs nothing if it was struck out or never happened.
  written_at: Moment?,  // A forgotten sale has no line.
  deal: Deal?,  // This is left out for anyone who may not see it.
}

pub fn all(db: State, user: User) -> List<Sale> {
  origins(db.lines, db.amendments).map(origin => sale(db, user, origin))
}

pub fn sale(db: State, user: User, origin: Origin) -> Sale {
  line = if origin is :line(number) { db.lines.get(number) } else { none }
  right = amendments.last_of_entry(db.amendments, origin)?.1.right else as_written(db, origin)
  Sale { origin, right, written_at: line?.at, deal: access.deal(db, user, origin) }
}

fn as_written(db: State, origin: Origin) -> Version {
  :line(number) = origin else panic("a forgotten sale is only listed once it's witnessed")
  line = db.lines.get(number) else panic("a line is never removed")
  Version { grower_id: line.grower_id, weight: if db.is_struck_out(number) { 0 } else { line.change.abs() } }
}

fn origins(book: Lines, amended: Amendments) -> List<Origin> {
  var found = List<Origin>()
  for row in book.all() {
    if row.read(line => line.cause is :sale) { found.push(:line(row.key())) }
  }

  for row in amended.all() {
    if row.read(it => sale_added_by(row.key(), it)) is some(origin) { found.push(origin) }
  }

  found
}

// A later amendment of a forgotten sale has the same origin, which names the one that added it.
fn sale_added_by(number: Int, amendment: Amendment) -> Origin? {
  :entry(entry) = amendment.proposal.fix else return none
  :added(adder, _) = entry.origin else return none
  if adder == number and entry.way is :sale and amendment.status is :witnessed(..) { entry.origin } else { none }
}

pub data Sum {
  count: Int,
  weight: Kg,
  proceeds: Int,
  forgotten: Int,  // how many of them have no line
  hidden: Int,  // how many add no proceeds because the reader may not see their prices
}

pub data Sums { in_all: Sum, today: Sum? }

// Returns none if none of them counts.
pub fn add_up(sold: [Sale], today: time.Date) -> Sums? {
  todays = sold.filter(it => it.written_at is some(at) and history.local_date(at) == today)
  Sums { in_all: try sum_of(sold), today: sum_of(todays) }
}

fn sum_of(sold: [Sale]) -> Sum? {
  counted = sold.filter(it => it.right.weight > 0)
  if counted.is_empty() { return none }
  Sum {
    count: counted.size,
    weight: Kg.units(counted.sum(it => it.right.weight.units)),
    proceeds: counted.sum(it => it.proceeds()),
    forgotten: counted.count(it => it.written_at is none),
    hidden: counted.count(it => it.deal is none),
  }
}

// Each sale is rounded by itself, as on a statement.
fn Sale.proceeds(self) -> Int {
  price = @deal?.price else return 0
  deals.proceeds(@right.weight, price)
}
