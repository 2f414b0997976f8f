// Reweighings, as every member is shown them.
import calls
import json { Json }
import server/backend { User }
import server/store
import ../share/kilograms { Amount, Kg, Weight }
import ./access { Standing }
import ./amendments { Amendments, Reworked, ReworkedShare }
import ./decisions { Objection, Outcome }
import ./entries { Entry }
import ./lines { Line, Lines }
import ./reweighings { Finding, Reweighing }
import ./shares { Share }
import ./state { State }

// A reweighing's figures in the amended book.
pub data ReworkedFigures {
  reworked_by: Int,  // the last amendment that changed them
  amended_by: Int?,  // the last that changed what the scale showed
  in_book: Weight,
  found: Weight,
}

// Its own figures are as it was first witnessed.
pub data Summary {
  key number: Int,
  at: Moment,
  in_book: Weight,
  found: Weight,
  loss: Kg,
  outcome: Outcome,
  reworked: ReworkedFigures?,
}

// A page that's already open would be refused if a reply's names changed, so these keep theirs.
pub Summary is Json { reworked as "revision" }

pub data NamedShare { key grower_id: Text, name: Text, had: Weight, loss: Weight, left: Kg }

// The same for a ReworkedShare. If `had` is below zero she had oversold, and `borne` is the part of
// `loss` that's due to others who had.
pub data NamedReworkedShare {
  key grower_id: Text,
  name: Text,
  had: Kg,
  loss: Kg,
  borne: Kg,
  left: Kg,
}

pub data Report {
  summary: Summary,
  weighed_by: List<Text>,
  loads: List<Amount>,
  entered: List<Entry>,  // while the pile was on the scale, oldest first
  shares: List<NamedShare>,
  own_share: NamedShare?,
  reworked_shares: List<NamedReworkedShare>,
  own_reworked_share: NamedReworkedShare?,
  objections: List<Objection>,
  has_objected: Bool,
  standing: Standing,
  may_withdraw: Bool,
  may_amend: Bool,
}

pub Report is Json {
  reworked_shares as "revised_shares"
  own_reworked_share as "own_revised_share"
}

// Newest first.
export query list(_: User, db: State) -> List<Summary> {
  db.reweighings.all().reversed().map(row => summary(db, row.key(), row.value()))
}

export query one(user: User, db: State, number: Int) -> Report {
  // It lists each line that was written between the weighing's start and its finish, and no other.
  claim if succeeds
      and db.reweighings.row(number) is some(row)
      and row.finding.lines_before is some(first) {
    result.entered.all(
      entry => first < entry.number <= row.finding.last_line and is_true_to(db, entry)
    )
      and every line: Int {
        if first < line <= row.finding.last_line and db.lines.row(line) is not none {
          result.entered.any(entry => entry.number == line)
        }
      }
  }

  claim if succeeds {
    every i in 1..result.entered.size { result.entered[i - 1].number < result.entered[i].number }
  }

  reweighing = db.reweighings.get(number) else fail calls.not_found("There's no such reweighing.")
  finding = reweighing.finding
  shares = finding.shares.map(share => named(db, share))
  reworked_shares =
    (db.reworked.get(number)?.figures.shares else []).map(it => named_reworked(db, it))
  start = finding.lines_before else earliest_start(db.lines, db.reweighings, number, finding)
  during = lines_between(db.lines, start, finding.last_line)
  entered = during.map(((line_number, line)) => entries.entry(db, user, line_number, line))
  prove entered.all(entry => start < entry.number <= finding.last_line and is_true_to(db, entry))
  prove every line: Int {
    if start < line <= finding.last_line and db.lines.row(line) is not none {
      entered.any(entry => entry.number == line)
    }
  }

  Report {
    summary: summary(db, number, reweighing),
    weighed_by: finding.keepers().map(id => db.name_of(id)),
    loads: finding.loads,
    entered,
    own_share: shares.first_where(share => share.grower_id == user.id),
    shares,
    own_reworked_share: reworked_shares.first_where(share => share.grower_id == user.id),
    reworked_shares,
    objections: decisions.objections(db, :reweighing, number),
    has_objected: db.objections.has((number, user.id)),
    standing: access.standing(db, user.id, user.role, finding),
    may_withdraw: access.is_storekeeper(user),
    may_amend: access.may_propose(db, user) and reweighing.status is :witnessed(..),
  }
}

spec fn is_true_to(db: State, entry: Entry) -> Bool {
  db.lines.row(entry.number) is some(line)
    and entry.grower_id == line.grower_id
    and entry.change == line.change
}

fn lines_between(book: Lines, start: Int, last: Int) -> List<(Int, Line)> {
  book.all().after(start).through(last).to_list()
}

// For a reweighing whose start wasn't saved. It may take in too many lines, but leaves none out.
fn earliest_start(
  book: Lines,
  reweighings: store.Table<Int, Reweighing>,
  number: Int,
  finding: Finding,
) -> Int {
  previous_end = reweighings.get(number - 1)?.finding.last_line else 0
  for row in book.all().after(previous_end).through(finding.last_line).reversed() {
    line = row.value()
    if not line.is_before_weighing and line.cause is not :correction(..) { return row.key() }
  }

  previous_end
}

pub fn named(db: State, share: Share) -> NamedShare {
  NamedShare {
    grower_id: share.grower_id,
    name: db.name_of(share.grower_id),
    had: share.had,
    loss: share.loss,
    left: share.had - share.loss,
  }
}

pub fn named_reworked(db: State, share: ReworkedShare) -> NamedReworkedShare {
  NamedReworkedShare {
    grower_id: share.grower_id,
    name: db.name_of(share.grower_id),
    had: share.part.had,
    loss: share.part.loss,
    borne: share.part.borne,
    left: share.part.left(),
  }
}

pub fn summary(db: State, number: Int, reweighing: Reweighing) -> Summary {
  finding = reweighing.finding
  Summary {
    number,
    at: finding.at,
    in_book: finding.in_book,
    found: finding.found,
    loss: finding.in_book - finding.found,
    outcome: decisions.outcome(db, reweighing.status),
    reworked: reworked_figures(db.reworked, db.amendments, number),
  }
}

fn reworked_figures(
  reworked: store.Table<Int, Reworked>,
  all: Amendments,
  number: Int,
) -> ReworkedFigures? {
  reworked.read(number, row => ReworkedFigures {
    reworked_by: row.amendment,
    amended_by: amendments.last_of_figure(all, number)?.0,
    in_book: row.figures.in_book,
    found: row.figures.found,
  })
}

pub type Activity =
  | quiet
  | weighing
  | waiting(number: Int, may_witness: Bool)
  | amending(number: Int, may_witness: Bool)

export query activity(user: User, db: State) -> Activity {
  if db.weighing is not none { return :weighing }
  if db.waiting_amendment() is some(proposal) {
    standing = access.amendment_standing(db, user.id, user.role, proposal)
    return :amending(db.amendments.size(), standing is :may_witness)
  }

  finding = db.waiting_reweighing() else return :quiet
  :waiting(db.reweighings.size(), access.standing(db, user.id, user.role, finding) is :may_witness)
}
