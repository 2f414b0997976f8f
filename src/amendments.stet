// An amendment mends a mistake that's too old to strike out. The old lines and figures stay as
// they are, and the whole book is reworked as if they had been right.
import ../share/kilograms { Kg, Weight }
import ./totals { Totals }

// A delivery or a sale is a line of the book, unless it was forgotten. Then an amendment added it,
// just before a reweighing.
pub type Origin = line(number: Int) | added(amendment: Int, reweighing: Int)

pub type Way = delivery | sale

// Whose an entry is, and how heavy. Zero means that it never happened.
pub data Version { grower_id: Text, weight: Weight }

// `was` is what the book said until then, with any earlier amendment. It's zero if it was forgotten.
pub data EntryFix { origin: Origin, way: Way, was: Version, right: Version }

pub type Fix = entry(EntryFix) | scale(reweighing: Int, was: Weight, right: Weight)

pub fn Fix.changes_entry_of(self, grower_id: Str) -> Bool {
  self is :entry(entry) and (entry.was.grower_id == grower_id or entry.right.grower_id == grower_id)
}

// What reworking the book gives one grower, where the amendment was proposed.
pub data Account {
  grower_id: Text,
  before: Weight,
  after: Weight,
  totals: Totals,
  oversold_before: Kg,
} where totals.weight() == after

pub fn Account.change(self) -> Kg { @after - @before }
