// An amendment mends a mistake that's too old to strike out. The old lines and figures stay as
// they are, and the whole book is reworked as if they had been right.
import server/store
import ../share/kilograms { Kg, Weight }
import ../share/versions { Version }
import ./lines { Reason }
import ./reweighings { Status }
import ./stops { Part }
import ./totals { Totals }

// A delivery or a sale is a line of the book, unless it was forgotten. Then an amendment added it,
// just before a reweighing.
pub type Origin = line(number: Int) | added(amendment: Int, reweighing: Int)

pub type Way = delivery | sale

// `was` is what the book said until then, with any earlier amendment. It's zero if it was
// forgotten.
pub data EntryFix { origin: Origin, way: Way, was: Version, right: Version }

pub type Fix = entry(EntryFix) | scale(reweighing: Int, was: Weight, right: Weight)

pub fn Fix.changes_entry_of(self, grower_id: Str) -> Bool {
  self is :entry(entry) and (entry.was.grower_id == grower_id or entry.right.grower_id == grower_id)
}

// The grower whom it gives more delivered or less sold. There can't be two.
pub fn Fix.credited(self) -> Text? {
  :entry(entry) = self else return none
  (less, more) = if entry.way is :delivery {
    (entry.was, entry.right)
  } else {
    (entry.right, entry.was)
  }

  kept = if less.grower_id == more.grower_id { less.weight } else { 0 }
  if more.weight > kept { more.grower_id } else { none }
}

// What reworking the book gives one grower, where the amendment was proposed.
pub data Account {
  grower_id: Text,
  before: Weight,
  after: Weight,
  totals: Totals,
  oversold_before: Kg,
} where totals.weight() == after

pub fn Account.change(self) -> Kg { @after - @before }

// The changes are worked out as it's proposed, so nothing that's delivered or sold afterwards can
// alter them.
pub data Proposal {
  at: Moment,
  proposed_by: Text,
  last_line: Int,  // of the book at that time
  reason: Reason,
  fix: Fix,
  accounts: List<Account>,  // of everyone who is in the book, as it was or as it's reworked
}

pub fn Proposal.totals_of(self, grower_id: Str) -> Totals {
  @accounts.first_where(account => account.grower_id == grower_id)?.totals else Totals {}
}

// What a grower stands to lose.
pub fn Proposal.loss_of(self, grower_id: Str) -> Kg {
  Kg.units(@accounts.sum(account => if account.grower_id == grower_id {
    max(account.before.units - account.after.units, 0)
  } else {
    0
  }))
}

pub data Amendment { proposal: Proposal, status: Status = :waiting }

// One grower's share of a reweighing in the reworked book, as it's saved.
pub data ReworkedShare { grower_id: Text, part: Part }

// A reweighing's figures, with a share for each grower who had anything or had oversold.
pub data Figures { in_book: Weight, found: Weight, shares: List<ReworkedShare> }

// A reweighing as it's been reworked, and the last amendment that changed it.
pub data Reworked { amendment: Int, figures: Figures }

pub type Amendments = store.Table<Int, Amendment, store.InMemory, AmendmentIndexes>

// These find the witnessed amendments by what they're about.
pub data AmendmentIndexes { entry: store.Index<(Int, Int, Int)>, scale: store.Index<Int> }

pub AmendmentIndexes is store.Indexes<Int, Amendment> {
  fn add_keys(edit self, _number: Int, amendment: Amendment) {
    if amendment.status is not :witnessed(..) { return }
    match amendment.proposal.fix {
      :entry(entry) => @entry.add(key_of(entry.origin))
      :scale(reweighing, _, _) => @scale.add(reweighing)
    }
  }
}

// A variant can't be a key.
fn key_of(origin: Origin) -> (Int, Int, Int) {
  match origin {
    :line(number) => (0, number, 0)
    :added(amendment, reweighing) => (1, amendment, reweighing)
  }
}

// The last witnessed amendment of an entry, which says what's right today.
pub fn last_of_entry(amendments: Amendments, origin: Origin) -> (Int, EntryFix)? {
  claim (result is not none) == is_amended(amendments, origin)
  claim if result is some((number, entry)) {
    witnessed_entry(amendments, number) == entry
      and entry.origin == origin
      and is_last(amendments, number, origin)
  }

  number = try amendments.all_with_key(it => it.entry, key_of(origin)).keys().last()
  :entry(entry) = fix_of(amendments, number) else panic("it's indexed as an entry's")
  (number, entry)
}

pub spec fn is_amended(amendments: Amendments, origin: Origin) -> Bool {
  any number: Int { witnessed_entry(amendments, number)?.origin == origin }
}

pub spec fn is_last(amendments: Amendments, number: Int, origin: Origin) -> Bool {
  every other: Int {
    if witnessed_entry(amendments, other)?.origin == origin { other <= number }
  }
}

spec fn witnessed_entry(amendments: Amendments, number: Int) -> EntryFix? {
  row = try amendments.row(number)
  if row.status is :witnessed(..) and row.proposal.fix is :entry(entry) { entry } else { none }
}

// Whether an entry that was amended or added is a delivery of hers today.
pub spec fn has_delivery(amendments: Amendments, grower_id: Str) -> Bool {
  any number: Int {
    witnessed_entry(amendments, number) is some(entry)
      and entry.way is :delivery
      and entry.right.grower_id == grower_id
      and entry.right.weight > 0
      and is_last(amendments, number, entry.origin)
  }
}

pub fn gave_a_delivery(amendments: Amendments, grower_id: Str) -> Bool {
  claim result == has_delivery(amendments, grower_id)

  amendments.all().keys().any(number => {
    fix_of(amendments, number) is :entry(entry)
      and entry.way is :delivery
      and entry.right.grower_id == grower_id
      and entry.right.weight > 0
      and last_of_entry(amendments, entry.origin)?.0 == number
  })
}

// The last witnessed amendment of what the scale showed.
pub fn last_of_figure(amendments: Amendments, reweighing: Int) -> (Int, Weight)? {
  number = try amendments.all_with_key(it => it.scale, reweighing).keys().last()
  :scale(_, _, right) = fix_of(amendments, number) else panic("it's indexed as a figure's")
  (number, right)
}

fn fix_of(amendments: Amendments, number: Int) -> Fix {
  amendments.read(number, row => copy row.proposal.fix) else panic("an amendment is never removed")
}

// Its accounts stand for all the lines through its last.
pub fn last_witnessed(amendments: Amendments) -> Proposal? {
  for row in amendments.all().reversed() {
    if row.read(it => it.status is :witnessed(..)) { return row.value().proposal }
  }

  none
}
