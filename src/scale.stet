// The storekeeper reweighs the pile. Each load is saved as it's weighed, so a flat battery loses
// nothing, and the growers can follow along.
import calls { Seen }
import server/backend { Tx, User }
import ../share/kilograms { Amount, Kg, Weight }
import ./access
import ./reweighings { Finding, Reweighing, Weighing }
import ./roles { Role }
import ./shares { Portion }
import ./state { State }

pub data Load { key id: Text, weight: Amount }

// A weighing that's under way. It has all that the storekeeper goes by when she finishes it.
pub data Tally { id: Text, started_at: Moment, in_book: Weight, loads: List<Load>, found: Kg }

export query tally(_: User, db: State) -> Tally? { db.weighing.map(it => tally_of(db, it)) }

export mutation start(edit db: State, edit tx: Tx) {
  access.check_storekeeper(tx.role)
  check_nothing_open(db)
  check_not_empty(db)
  db.weighing = Weighing {
    id: tx.new_id(),
    started_at: tx.now,
    weighers: [tx.user_id],
    lines_before: db.lines.size(),
  }
}

export mutation add_load(edit db: State, edit tx: Tx, weighing_id: Text, weight: Amount) {
  claim succeeds == (tx.role == Role.storekeeper.rank() and (old db).weighing?.id == weighing_id)
  claim if succeeds {
    db.loads.sum_change(old db.loads, load => load.units) == weight.units
  }

  _ = open_tally(db, tx, weighing_id)
  list_as_weigher(edit db.weighing, tx.user_id)
  db.loads.insert(tx.new_id(), weight)
}

export mutation remove_load(edit db: State, edit tx: Tx, weighing_id: Text, id: Text) {
  _ = open_tally(db, tx, weighing_id)
  list_as_weigher(edit db.weighing, tx.user_id)
  db.loads.remove(id)
}

fn list_as_weigher(edit under_way: Weighing?, id: Str) {
  if edit under_way is some(weighing) and not weighing.weighers.has(id) {
    weighing.weighers.push(id)
  }
}

export mutation abandon(edit db: State, edit tx: Tx, seen: Seen<Tally>) {
  seen.check_unchanged(open_tally(db, tx, seen.value.id))
  clear_scale(edit db)
}

// Records the reweighing, which then waits for a witness. Returns its number.
export mutation finish(edit db: State, edit tx: Tx, seen: Seen<Tally>) -> Int {
  weighed = open_tally(db, tx, seen.value.id)
  seen.check_unchanged(weighed)
  check_not_empty(db)
  check_nothing_waits(db)
  if weighed.found > db.total {
    fail calls.invalid(
      "The pile can't weigh more than the book says. Look for a load that was entered twice, or a delivery that wasn't recorded."
    )
  }

  number = db.reweighings.size() + 1
  db.reweighings.insert(number, Reweighing { finding: finding_of(db, tx, weighed) })
  clear_scale(edit db)
  number
}

fn check_not_empty(db: State) {
  if db.total == 0 {
    fail calls.invalid("The store is empty, so there's nothing to weigh.")
  }
}

pub fn check_nothing_open(db: State) {
  if db.weighing is not none { fail calls.invalid("The pile is already being weighed.") }
  check_nothing_waits(db)
}

fn check_nothing_waits(db: State) {
  if db.waiting_reweighing() is not none {
    fail calls.invalid("The last reweighing is still waiting for a witness.")
  }

  if db.waiting_amendment() is not none {
    fail calls.invalid("An amendment is still waiting for a witness.")
  }
}

fn finding_of(db: State, tx: Tx, weighed: Tally) -> Finding {
  weighing = db.weighing else panic("the weighing is still open")
  Finding {
    at: tx.now,
    recorded_by: tx.user_id,
    last_line: db.lines.size(),
    in_book: db.total,
    loads: weighed.loads.map(load => load.weight),
    found: weighed.found,
    shares: shares.divide(db.total - weighed.found, portions(db), db.total),
    weighers: weighing.weighers,
    lines_before: weighing.lines_before else count_lines_before(db, weighing.started_at),
  }
}

// Only for a weighing that an earlier build started, since times can tie or go back.
fn count_lines_before(db: State, start: Moment) -> Int {
  db.lines.all().values().count(line => line.at < start)
}

fn portions(db: State) -> List<Portion> {
  claim every portion in result { db.weights.row(portion.grower_id) == portion.weight }

  everyone = db.weights.all().to_list().map(((grower_id, weight)) => Portion { grower_id, weight })
  everyone.filter(portion => portion.weight > 0)
}

// The id keeps a screen that's out of date from adding to a later weighing.
fn open_tally(db: State, tx: Tx, weighing_id: Str) -> Tally {
  access.check_storekeeper(tx.role)
  if db.weighing is some(weighing) and weighing.id == weighing_id { return tally_of(db, weighing) }
  fail calls.invalid("That weighing has already ended.")
}

fn tally_of(db: State, weighing: Weighing) -> Tally {
  loads = db.loads.all().to_list().map(((id, weight)) => Load { id, weight })
  found = loads.sum(load => load.weight)
  Tally { id: weighing.id, started_at: weighing.started_at, in_book: db.total, loads, found }
}

fn clear_scale(edit db: State) {
  db.weighing = none
  db.loads.clear()
}
