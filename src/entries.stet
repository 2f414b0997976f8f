// The book's lines, as a member is shown them.
import fields
import server/backend { User }
import ../share/deals { Price }
import ../share/kilograms { Kg, Weight }
import ./access
import ./amendments
import ./corrections
import ./lines { Line, Lines }
import ./proposing
import ./state { State }

pub type Kind = delivery | sale | loss | correction | amendment

// What the last witnessed amendment of a line says is right.
pub data Amended { by: Int, grower_id: Text, grower: Text, weight: Weight }

pub data Entry {
  key number: Int,
  at: Moment,
  grower_id: Text,
  grower: Text,
  kind: Kind,
  change: Kg,
  written_by: Text,
  is_struck_out: Bool,
  may_strike_out: Bool,
  may_amend: Bool,
  amended: Amended?,
  reworked_by: Int? = none,  // the last amendment that changed a loss's reweighing
  about: Int = 0,  // the reweighing or the amendment, or the line that a correction strikes out
  reason: Text = "",
  buyer: Text = "",  // This and the price are left out for anyone who may not see them.
  price: Price? = none,
}

pub Entry is fields.Fields

pub fn entry(db: State, user: User, number: Int, line: Line) -> Entry {
  claim result.number == number
    and result.grower_id == line.grower_id
    and result.change == line.change

  var shown = Entry {
    number,
    at: line.at,
    grower_id: line.grower_id,
    grower: db.name_of(line.grower_id),
    kind: kind_of(line),
    change: line.change,
    written_by: db.name_of(line.written_by),
    is_struck_out: db.is_struck_out(number),
    may_strike_out: access.is_storekeeper(user) and corrections.refusal(db, number, line) is none,
    may_amend: access.may_propose(db, user) and proposing.refusal(db, number, line) is none,
    amended: amended(db, number),
  }

  match line.cause {
    :delivery => {}
    :sale => if access.deal(db, user, :line(number)) is some(deal) {
      (shown.buyer, shown.price) = (deal.buyer, deal.price)
    }
    :loss(reweighing) => {
      shown.about = reweighing
      shown.reworked_by = db.reworked.read(reweighing, row => row.amendment)
    }
    :amendment(amendment) => shown.about = amendment
    :correction(struck, reason) => (shown.about, shown.reason) = (struck, reason)
  }

  shown
}

fn amended(db: State, number: Int) -> Amended? {
  (by, entry) = try amendments.last_of_entry(db.amendments, :line(number))
  right = entry.right
  Amended {
    by,
    grower_id: right.grower_id,
    grower: db.name_of(right.grower_id),
    weight: right.weight,
  }
}

pub fn kind_of(line: Line) -> Kind {
  match line.cause {
    :delivery => :delivery
    :sale => :sale
    :loss(_) => :loss
    :correction(..) => :correction
    :amendment(_) => :amendment
  }
}

// What the storekeeper has written lately, newest first, for her to check.
export query latest(user: User, db: State) -> List<Entry> {
  written_lately(db.lines).map(((number, line)) => entry(db, user, number, line))
}

fn written_lately(book: Lines) -> List<(Int, Line)> {
  var found = List<(Int, Line)>()
  for row in book.all().reversed() {
    line = row.value()
    if line.cause is not :loss(_) | :amendment(_) { found.push((row.key(), line)) }
    if found.size == 6 { break }
  }

  found
}
