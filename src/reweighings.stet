// A reweighing, from the first load on the scale to its witness.
import ../share/kilograms { Amount, Kg, Weight }
import ./lines { Reason }
import ./shares { Share }

// The pile is far larger than the scale, so it's weighed a load at a time, which can take hours.
// Its weighers are the storekeepers who started it, or added or removed a load.
pub data Weighing {
  id: Text,
  started_at: Moment,
  weighers: List<Text> = [],
  lines_before: Int? = none,  // in the book as it began, which an earlier build didn't save
}

// What a finished weighing found, and each grower's share of the loss. The shares are worked out
// there and then, so nothing that's delivered or sold afterwards can change them.
pub data Finding {
  at: Moment,
  recorded_by: Text,
  last_line: Int,  // of the book at that time
  in_book: Weight,
  loads: List<Amount>,
  found: Weight,
  shares: List<Share>,
  weighers: List<Text> = [],  // as in its Weighing
  lines_before: Int? = none,  // likewise
}
  where found.units == loads.sum(load => load.units)
    and in_book.units == shares.sum(share => share.had.units)
    and in_book.units - found.units == shares.sum(share => share.loss.units)
    and Set.of(shares.map(share => share.grower_id)).size == shares.size
    and shares.all(share => is_in_proportion(share, in_book, found))

// Whether the share is less than 0.01 kg from loss × had ÷ pile.
fn is_in_proportion(share: Share, pile: Weight, found: Weight) -> Bool {
  exact = (pile.units - found.units) * share.had.units
  (share.loss.units * pile.units - exact).abs() < pile.units
}

// The weighers, and then whoever finished the weighing, if she wasn't one of them.
pub fn Finding.keepers(self) -> List<Text> {
  if @weighers.has(@recorded_by) { @weighers } else { @weighers + [@recorded_by] }
}

pub fn Finding.loss_of(self, grower_id: Str) -> Kg {
  Kg.units(@shares.sum(share => if share.grower_id == grower_id { share.loss.units } else { 0 }))
}

// An amendment has a Status too. It stays in this file because the store knows it by its file, and
// moving it to decisions.stet would make the next start recheck every row, which can take minutes.
pub type Status =
  | waiting
  | witnessed(by: Text, at: Moment)
  | withdrawn(by: Text, at: Moment, reason: Reason)

pub data Reweighing { finding: Finding, status: Status = :waiting }
