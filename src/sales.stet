// Every sale, as witnessed amendments have left it, and with what one member may see of it.
import time
import server/backend { User }
import ../share/deals
import ../share/kilograms { Kg }
import ../share/versions { Version }
import ./access
import ./amendments { Amendment, Amendments, EntryFix, Origin }
import ./history
import ./lines { Deal, Lines }
import ./state { State }

pub data Sale {
  origin: Origin,
  right: Version,       // It weighs nothing if it was struck out or never happened.
  written_at: Moment?,  // A forgotten sale has no line.
  deal: Deal?,          // This is left out for anyone who may not see it.
}

pub fn all(db: State, user: User) -> List<Sale> {
  // No sale is listed twice, and none that has a line is left out.
  claim every i in 0..result.size {
    every j in 0..i { result[i].origin != result[j].origin }
  }

  claim every number: Int {
    if db.lines.row(number)?.cause is some(:sale) { result.any(it => it.origin == :line(number)) }
  }

  origins = sale_lines(db.lines) + forgotten_sales(db.amendments)
  origins.map(origin => sale(db, user, origin))
}

// The sales that are one grower's today. It doesn't go through the whole book, as `all` does.
pub fn by(db: State, user: User, grower_id: Str) -> List<Sale> {
  origins = ever_under(db.lines, db.amendments, grower_id)
  origins.map(origin => sale(db, user, origin)).filter(it => it.right.grower_id == grower_id)
}

pub fn sale(db: State, user: User, origin: Origin) -> Sale {
  claim result.origin == origin

  line = if origin is :line(number) { db.lines.get(number) } else { none }
  right = db.as_it_stands(origin) else panic("only a sale that's in the book is listed")
  Sale { origin, right, written_at: line?.at, deal: access.deal(db, user, origin) }
}

fn sale_lines(book: Lines) -> List<Origin> {
  claim has_no_repeats(result) and result.all(it => it is :line(_))
  claim every number: Int {
    if book.row(number)?.cause is some(:sale) { result.has(:line(number)) }
  }

  var found = List<Origin>()
  for row in book.all() {
    invariant has_no_repeats(found)
    invariant found.all(it => it is :line(number) and not _rest.rows_left().has(number))
    invariant every number: Int {
      if book.row(number)?.cause is some(:sale) {
        _rest.rows_left().has(number) or found.has(:line(number))
      }
    }

    if row.read(line => line.cause is :sale) { found.push(:line(row.key())) }
  }

  found
}

fn forgotten_sales(amended: Amendments) -> List<Origin> {
  claim has_no_repeats(result) and result.all(it => it is :added(..))

  var found = List<Origin>()
  for row in amended.all() {
    invariant has_no_repeats(found)
    invariant found.all(it => it is :added(number, _) and not _rest.rows_left().has(number))

    if row.read(it => sale_added_by(row.key(), it)) is some(origin) { found.push(origin) }
  }

  found
}

// Each sale that was written under her name, or that a witnessed amendment has put there.
fn ever_under(book: Lines, amended: Amendments, grower_id: Str) -> List<Origin> {
  var found = Set<Origin>()
  for row in book.all_with_key(it => it.grower, grower_id) {
    if row.read(line => line.cause is :sale) { _ = found.add(:line(row.key())) }
  }

  for row in amended.all() {
    if row.read(witnessed_sale) is some(entry) and entry.right.grower_id == grower_id {
      _ = found.add(entry.origin)
    }
  }

  found.keys()
}

spec fn has_no_repeats(origins: [Origin]) -> Bool {
  every i in 0..origins.size {
    every j in 0..i { origins[i] != origins[j] }
  }
}

// A later amendment of a forgotten sale has the same origin, which names the one that added it.
fn sale_added_by(number: Int, amendment: Amendment) -> Origin? {
  origin = (try witnessed_sale(amendment)).origin
  if origin is :added(adder, _) and adder == number { origin } else { none }
}

fn witnessed_sale(amendment: Amendment) -> EntryFix? {
  :entry(entry) = amendment.proposal.fix else return none
  if entry.way is :sale and amendment.status is :witnessed(..) { entry } else { none }
}

pub data Sum {
  count: Int,
  weight: Kg,
  proceeds: Int,
  forgotten: Int,  // how many of them have no line
  hidden: Int,     // how many add no proceeds because the reader may not see their prices
}

pub data Sums { in_all: Sum, today: Sum? }

// Returns none if none of them counts.
pub fn add_up(sold: [Sale], today: time.Date) -> Sums? {
  // Each sale that counts does so once, and today's are never more than all of them.
  claim (result?.in_all.count else 0) == sold.count(it => it.right.weight > 0)
  claim (result?.in_all.weight.units else 0) == sold.sum(it => it.right.weight.units)
  claim if result is some(sums) and sums.today is some(todays) {
    todays.count + sums.in_all.forgotten <= sums.in_all.count
  }

  todays = sold.filter(it => it.written_at is some(at) and history.local_date(at) == today)
  Sums { in_all: try sum_of(sold), today: sum_of(todays) }
}

fn sum_of(sold: [Sale]) -> Sum? {
  counted = sold.filter(it => it.right.weight > 0)
  if counted.is_empty() { return none }
  Sum {
    count: counted.size,
    weight: Kg.units(counted.sum(it => it.right.weight.units)),
    proceeds: counted.sum(it => it.proceeds()),
    forgotten: counted.count(it => it.written_at is none),
    hidden: counted.count(it => it.deal is none),
  }
}

// Each sale is rounded by itself.
pub fn Sale.proceeds(self) -> Int {
  price = @deal?.price else return 0
  deals.proceeds(@right.weight, price)
}
