// An amendment mends a mistake that's too old to strike out. The old lines and figures stay as
// they are, and the whole book is reworked as if they had been right.
import server/store
import ../share/kilograms { Kg, Weight }
import ./lines { Reason }
import ./reweighings { Status }
import ./totals { Totals }

// A delivery or a sale is a line of the book, unless it was forgotten. Then an amendment added it,
// just before a reweighing.
pub type Origin = line(number: Int) | added(amendment: Int, reweighing: Int)

pub type Way = delivery | sale

// Whose an entry is, and how heavy. Zero means that it never happened.
pub data Version { grower_id: Text, weight: Weight }

// `was` is what the book said until then, with any earlier amendment. It's zero if it was forgotten.
pub data EntryFix { origin: Origin, way: Way, was: Version, right: Version }

pub type Fix = entry(EntryFix) | scale(reweighing: Int, was: Weight, right: Weight)

pub fn Fix.changes_entry_of(self, grower_id: Str) -> Bool {
  self is :entry(entry) and (entry.was.grower_id == grower_id or entry.right.grower_id == grower_id)
}

// What reworking the book gives one grower, where the amendment was proposed.
pub data Account {
  grower_id: Text,
  before: Weight,
  after: Weight,
  totals: Totals,
  oversold_before: Kg,
} where totals.weight() == after

pub fn Account.change(self) -> Kg { @after - @before }

// The changes are worked out as it's proposed, so nothing that's delivered or sold afterwards can
// alter them.
pub data Proposal {
  at: Moment,
  proposed_by: Text,
  last_line: Int,  // of the book at that time
  reason: Reason,
  fix: Fix,
  accounts: List<Account>,  // of everyone who is in the book, as it was or as it's reworked
}

// What a grower stands to lose.
pub fn Proposal.loss_of(self, grower_id: Str) -> Kg {
  Kg.units(@accounts.sum(account => if account.grower_id == grower_id {
    max(account.before.units - account.after.units, 0)
  } else {
    0
  }))
}

pub data Amendment { proposal: Proposal, status: Status = :waiting }

pub type Amendments = store.Table<Int, Amendment>
