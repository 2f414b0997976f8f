// One grower's page of the book.
import calls
import fields
import server/backend { Now, User }
import server/store
import ../share/deals
import ../share/kilograms { Kg, Weight }
import ./amendments { Amendments, Reworked, ReworkedShare }
import ./entries { Entry }
import ./history { Day }
import ./lines { Line, Lines }
import ./reports { NamedShare, RevisedShare, Summary }
import ./reweighings { Reweighing }
import ./shares { Share }
import ./state { State }
import ./stops { Part }
import ./totals { Totals }

pub data StatementLine { entry: Entry, weight_after: Kg }

pub StatementLine is fields.Fields

// What one reweighing did to this grower's weight, or will do once it's witnessed. If it's been
// reworked she has both shares, even if she had nothing in one of them.
pub data Effect { summary: Summary, share: NamedShare, revised: RevisedShare? }

// The effects and the lines are newest first.
pub data Statement {
  name: Text,
  weight: Weight,
  held_back: Kg,
  totals: Totals,
  proceeds: Int,  // of the sales whose prices the reader may see
  effects: List<Effect>,
  lines: List<StatementLine>,
  days: List<Day>,
}

export query own(user: User, db: State, now: Now) -> Statement { statement(db, user, user.id, now) }

export query of(user: User, db: State, now: Now, grower_id: Text) -> Statement {
  if not db.names.has(grower_id) { fail calls.not_found("There's no such grower.") }
  statement(db, user, grower_id, now)
}

fn statement(db: State, reader: User, grower_id: Str, now: Moment) -> Statement {
  numbered = lines_of(db.lines, grower_id)
  saved = numbered.map(((_, line)) => copy line)
  shown = numbered.map(((number, line)) => entries.entry(db, reader, number, line))
  Statement {
    name: db.name_of(grower_id),
    weight: db.weight_of(grower_id),
    held_back: db.held_back(grower_id),
    totals: totals_of(db.amendments, grower_id, numbered),
    proceeds: shown.sum(proceeds_of),
    effects: shared_by(db.reweighings, db.reworked, grower_id).map(shared => Effect {
      summary: reports.summary(db, shared.number, shared.reweighing),
      share: reports.named(db, shared.share),
      revised: shared.reworked.map(it => reports.revised(db, it)),
    }),
    lines: with_weights(shown).reversed(),
    days: history.by_day(saved, now),
  }
}

fn lines_of(book: Lines, grower_id: Str) -> List<(Int, Line)> {
  book.all_with_key(it => it.grower, grower_id).to_list()
}

fn totals_of(all: Amendments, grower_id: Str, lines: [(Int, Line)]) -> Totals {
  amended = amendments.last_witnessed(all)
  since = lines.filter(((number, _)) => number > (amended?.last_line else 0))
  totals.of(amended?.totals_of(grower_id) else Totals {}, since.map(((_, line)) => copy line))
}

fn with_weights(shown: [Entry]) -> List<StatementLine> {
  var weight_after: Kg = 0, lines = List<StatementLine>()
  for entry in shown {
    weight_after += entry.change
    lines.push(StatementLine { entry, weight_after })
  }

  lines
}

fn proceeds_of(entry: Entry) -> Int {
  price = entry.price else return 0
  if entry.is_struck_out { 0 } else { deals.proceeds(-entry.change, price) }
}

data Shared { number: Int, reweighing: Reweighing, share: Share, reworked: ReworkedShare? }

// The reweighings that she has a share of, as first witnessed or as reworked, newest first.
fn shared_by(
  reweighings: store.Table<Int, Reweighing>,
  reworked: store.Table<Int, Reworked>,
  grower_id: Str,
) -> List<Shared> {
  var found = List<Shared>()
  for row in reweighings.all().reversed() {
    reweighing = row.value()
    if reweighing.status is :withdrawn(..) { continue }
    witnessed = reweighing.finding.shares.first_where(it => it.grower_id == grower_id)
    afresh = reworked.read(row.key(), it => reworked_share(it, grower_id))
    if witnessed is none and (afresh?.part.had else 0) == 0 { continue }
    share = witnessed else Share { grower_id, had: 0, loss: 0 }
    found.push(Shared { number: row.key(), share, reweighing, reworked: afresh })
  }

  found
}

fn reworked_share(reworked: Reworked, grower_id: Str) -> ReworkedShare {
  reworked.figures.shares.first_where(it => it.grower_id == grower_id)
    else ReworkedShare { grower_id, part: Part { had: 0, loss: 0, borne: 0 } }
}
