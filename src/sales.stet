// Every sale, as witnessed amendments have left it, and with what one member may see of it.
import time
import server/backend { User }
import ../share/deals
import ../share/kilograms { Kg }
import ./access
import ./amendments { Amendment, Amendments, Origin, Version }
import ./history
import ./lines { Deal, Lines }
import ./state { State }

pub data Sale {
  origin: Origin,
  right: Version,       // It weighs nothing if it was struck out or never happened.
  written_at: Moment?,  // A forgotten sale has no line.
  deal: Deal?,          // This is left out for anyone who may not see it.
}

pub fn all(db: State, user: User) -> List<Sale> {
  // No sale is listed twice, and none that has a line is left out.
  claim every i in 0..result.size {
    every j in 0..i { result[i].origin != result[j].origin }
  }

  claim every number: Int {
    if db.lines.row(number)?.cause is some(:sale) { result.any(it => it.origin == :line(number)) }
  }

  origins = sale_lines(db.lines) + forgotten_sales(db.amendments)
  origins.map(origin => sale(db, user, origin))
}

pub fn sale(db: State, user: User, origin: Origin) -> Sale {
  claim result.origin == origin

  line = if origin is :line(number) { db.lines.get(number) } else { none }
  right = amendments.last_of_entry(db.amendments, origin)?.1.right else as_written(db, origin)
  Sale { origin, right, written_at: line?.at, deal: access.deal(db, user, origin) }
}

fn as_written(db: State, origin: Origin) -> Version {
  :line(number) = origin else panic("a forgotten sale is only listed once it's witnessed")
  line = db.lines.get(number) else panic("a line is never removed")
  Version {
    grower_id: line.grower_id,
    weight: if db.is_struck_out(number) { 0 } else { line.change.abs() },
  }
}

fn sale_lines(book: Lines) -> List<Origin> {
  claim has_no_repeats(result) and result.all(it => it is :line(_))
  claim every number: Int {
    if book.row(number)?.cause is some(:sale) { result.has(:line(number)) }
  }

  var found = List<Origin>()
  for row in book.all() {
    invariant has_no_repeats(found)
    invariant found.all(it => it is :line(number) and not _rest.rows_left().has(number))
    invariant every number: Int {
      if book.row(number)?.cause is some(:sale) {
        _rest.rows_left().has(number) or found.has(:line(number))
      }
    }

    if row.read(line => line.cause is :sale) { found.push(:line(row.key())) }
  }

  found
}

fn forgotten_sales(amended: Amendments) -> List<Origin> {
  claim has_no_repeats(result) and result.all(it => it is :added(..))

  var found = List<Origin>()
  for row in amended.all() {
    invariant has_no_repeats(found)
    invariant found.all(it => it is :added(number, _) and not _rest.rows_left().has(number))

    if row.read(it => sale_added_by(row.key(), it)) is some(origin) { found.push(origin) }
  }

  found
}

spec fn has_no_repeats(origins: [Origin]) -> Bool {
  every i in 0..origins.size {
    every j in 0..i { origins[i] != origins[j] }
  }
}

// A later amendment of a forgotten sale has the same origin, which names the one that added it.
fn sale_added_by(number: Int, amendment: Amendment) -> Origin? {
  :entry(entry) = amendment.proposal.fix else return none
  :added(adder, _) = entry.origin else return none
  if adder == number and entry.way is :sale and amendment.status is :witnessed(..) {
    entry.origin
  } else {
    none
  }
}

pub data Sum {
  count: Int,
  weight: Kg,
  proceeds: Int,
  forgotten: Int,  // how many of them have no line
  hidden: Int,     // how many add no proceeds because the reader may not see their prices
}

pub data Sums { in_all: Sum, today: Sum? }

// Returns none if none of them counts.
pub fn add_up(sold: [Sale], today: time.Date) -> Sums? {
  // Each sale that counts does so once, and today's are never more than all of them.
  claim (result?.in_all.count else 0) == sold.count(it => it.right.weight > 0)
  claim (result?.in_all.weight.units else 0) == sold.sum(it => it.right.weight.units)
  claim if result is some(sums) and sums.today is some(todays) {
    todays.count + sums.in_all.forgotten <= sums.in_all.count
  }

  todays = sold.filter(it => it.written_at is some(at) and history.local_date(at) == today)
  Sums { in_all: try sum_of(sold), today: sum_of(todays) }
}

fn sum_of(sold: [Sale]) -> Sum? {
  counted = sold.filter(it => it.right.weight > 0)
  if counted.is_empty() { return none }
  Sum {
    count: counted.size,
    weight: Kg.units(counted.sum(it => it.right.weight.units)),
    proceeds: counted.sum(it => it.proceeds()),
    forgotten: counted.count(it => it.written_at is none),
    hidden: counted.count(it => it.deal is none),
  }
}

// Each sale is rounded by itself, as on a statement.
fn Sale.proceeds(self) -> Int {
  price = @deal?.price else return 0
  deals.proceeds(@right.weight, price)
}
