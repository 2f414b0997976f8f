// The book is a list of numbered lines, each of which changes one grower's weight.
import server/store
import ../share/deals { Buyer, Price }
import ../share/kilograms { Kg, most }

pub type Cause =
  | delivery
  | sale
  | loss(reweighing: Int)
  | correction(line: Int, reason: Reason)
  | amendment(number: Int)

pub type Reason = Text
  where not it.is_blank() and it.char_count() <= 200, "Give a reason, in up to 200 characters."

pub type Change = Kg where -most <= it <= most

pub data Line {
  grower_id: Text,
  cause: Cause,
  change: Change,
  at: Moment,
  written_by: Text,

  // It was written while the pile was on the scale, and the storekeeper said that it happened
  // first.
  is_before_weighing: Bool = false,
} where goes_the_right_way(cause, change)

fn goes_the_right_way(cause: Cause, change: Change) -> Bool {
  match cause {
    :delivery => change > 0
    :sale => change < 0
    :loss(_) => change <= 0
    :correction(..) => true
    :amendment(_) => change != 0
  }
}

pub type Lines = store.Table<Int, Line, store.InMemory, LineIndexes>

pub data LineIndexes { grower: store.Index<Text>, struck_line: store.Index<Int> }

pub LineIndexes is store.Indexes<Int, Line> {
  fn add_keys(edit self, _number: Int, line: Line) {
    @grower.add(line.grower_id)
    if line.cause is :correction(struck, _) { @struck_line.add_unique(struck) }
  }
}

// The private part of a sale, which is saved apart from its line.
pub data Deal { buyer: Buyer, price: Price? }
