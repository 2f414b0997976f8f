// One grower's page of the book.
import calls
import fields
import json { Json }
import server/backend { Now, User }
import server/store
import ../share/kilograms { Kg, Weight }
import ./amendment_reports { NamedAccount }
import ./amendments { Account, Amendment, Amendments, Reworked, ReworkedShare }
import ./entries { Entry }
import ./history { Day }
import ./lines { Line, Lines }
import ./reports { NamedShare, NamedReworkedShare, Summary }
import ./reweighings { Reweighing }
import ./sales
import ./shares { Share }
import ./state { State }
import ./stops { Part }
import ./totals { Totals }

pub data StatementLine { entry: Entry, weight_after: Kg }

pub StatementLine is fields.Fields

// What one reweighing did to this grower's weight, or will do once it's witnessed. If it's been
// reworked she has both shares, even if she had nothing in one of them.
pub data Effect { summary: Summary, share: NamedShare, reworked: NamedReworkedShare? }

pub Effect is Json { reworked as "revised" }  // as in reports.stet

// What one amendment did to her weight, or will do.
pub data AmendmentEffect { summary: amendment_reports.Summary, account: NamedAccount }

// The effects, the amendments and the lines are newest first.
pub data Statement {
  name: Text,
  weight: Weight,
  held_back: Kg,
  totals: Totals,
  proceeds: Int,  // of the sales whose prices the reader may see
  effects: List<Effect>,
  amendments: List<AmendmentEffect>,
  lines: List<StatementLine>,
  days: List<Day>,
}

export query own(user: User, db: State, now: Now) -> Statement { statement(db, user, user.id, now) }

export query of(user: User, db: State, now: Now, grower_id: Text) -> Statement {
  if not db.names.has(grower_id) { fail calls.not_found("There's no such grower.") }
  statement(db, user, grower_id, now)
}

fn statement(db: State, reader: User, grower_id: Str, now: Moment) -> Statement {
  numbered = lines_of(db.lines, grower_id)
  saved = numbered.map(((_, line)) => copy line)
  Statement {
    name: db.name_of(grower_id),
    weight: db.weight_of(grower_id),
    held_back: db.held_back(grower_id),
    totals: totals_of(db.amendments, grower_id, numbered),
    proceeds: sales.by(db, reader, grower_id).sum(sale => sale.proceeds()),
    effects: effects_of(db, grower_id),
    amendments: amendments_of(db, reader, grower_id),
    lines: with_weights(entries_of(db, reader, numbered)).reversed(),
    days: history.by_day(saved, now),
  }
}

pub fn entries_of(db: State, reader: User, numbered: [(Int, Line)]) -> List<Entry> {
  numbered.map(((number, line)) => entries.entry(db, reader, number, line))
}

pub fn effects_of(db: State, grower_id: Str) -> List<Effect> {
  shared_by(db.reweighings, db.reworked, grower_id).map(shared => Effect {
    summary: db.reweighings.read(shared.number, row => reports.summary(db, shared.number, row))
      else panic("a reweighing is never removed"),
    share: reports.named(db, shared.share),
    reworked: shared.reworked.map(it => reports.named_reworked(db, it)),
  })
}

pub fn amendments_of(db: State, reader: User, grower_id: Str) -> List<AmendmentEffect> {
  affecting(db.amendments, grower_id).map(((number, amendment, account)) => AmendmentEffect {
    summary: amendment_reports.summary(db, reader, number, amendment),
    account: amendment_reports.named(db, account),
  })
}

pub fn lines_of(book: Lines, grower_id: Str) -> List<(Int, Line)> {
  book.all_with_key(it => it.grower, grower_id).to_list()
}

fn totals_of(all: Amendments, grower_id: Str, lines: [(Int, Line)]) -> Totals {
  amended = amendments.last_witnessed(all)
  since = lines.filter(((number, _)) => number > (amended?.last_line else 0))
  totals.of(amended?.totals_of(grower_id) else Totals {}, since.map(((_, line)) => copy line))
}

fn with_weights(shown: [Entry]) -> List<StatementLine> {
  var weight_after: Kg = 0, lines = List<StatementLine>()
  for entry in shown {
    weight_after += entry.change
    lines.push(StatementLine { entry, weight_after })
  }

  lines
}

// The amendments that affect her, or will once they're witnessed, newest first.
fn affecting(all: Amendments, grower_id: Str) -> List<(Int, Amendment, Account)> {
  var found = List<(Int, Amendment, Account)>()
  for row in all.all().reversed() {
    amendment = row.value()
    if amendment.status is :withdrawn(..) { continue }
    account = amendment.proposal.accounts.first_where(it => it.grower_id == grower_id) else continue
    if amendment_reports.is_affected(account, amendment.proposal.fix) {
      found.push((row.key(), amendment, account))
    }
  }

  found
}

data Shared { number: Int, share: Share, reworked: ReworkedShare? }

// The reweighings that she has a share of, as first witnessed or as reworked, newest first.
fn shared_by(
  reweighings: store.Table<Int, Reweighing>,
  reworked: store.Table<Int, Reworked>,
  grower_id: Str,
) -> List<Shared> {
  var found = List<Shared>()
  for row in reweighings.all().reversed() {
    if row.read(it => it.status is :withdrawn(..)) { continue }
    witnessed = row.read(it => it.finding.shares.first_where(share => share.grower_id == grower_id))
    afresh = reworked.read(row.key(), it => reworked_share(it, grower_id))
    if witnessed is none and (afresh?.part.had else 0) == 0 { continue }
    share = witnessed else Share { grower_id, had: 0, loss: 0 }
    found.push(Shared { number: row.key(), share, reworked: afresh })
  }

  found
}

fn reworked_share(reworked: Reworked, grower_id: Str) -> ReworkedShare {
  reworked.figures.shares.first_where(it => it.grower_id == grower_id)
    else ReworkedShare { grower_id, part: Part { had: 0, loss: 0, borne: 0 } }
}
