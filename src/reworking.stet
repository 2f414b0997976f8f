// Going through the whole book again, as if it had been written with its amendments.
import calls { CallError }
import ../share/kilograms { Kg, Weight, most }
import ./amendments { EntryFix, Figures, Fix, Origin, ReworkedShare }
import ./reweighings { Finding }
import ./state { State }
import ./stops { Part, Stock }
import ./totals { Totals }

type Occasion = reweighing(number: Int, found: Weight) | amendment(number: Int) | this_amendment

data Stop { last_line: Int, occasion: Occasion }

// What the amendments say is right. A later one about the same thing replaces an earlier.
type Fixes { entries: Map<Origin, EntryFix> = Map(), figures: Map<Int, Weight> = Map() }

fn Fixes.add(edit self, fix: Fix) {
  match fix {
    :entry(entry) => @entries[entry.origin] = entry
    :scale(reweighing, _, right) => @figures[reweighing] = right
  }
}

// Both maps have every member, in the order of their ids, which decides a tie in a split.
pub data Reworking {
  last_line: Int,
  totals: Map<Text, Totals>,
  stocks: Map<Text, Stock>,
  reweighings: List<(Int, Figures)> = [],
  uncovered: List<Kg> = [],  // at each stop
}

// Reworks the book through `last_line`, with any further fix. Refuses it if a stop can't be
// settled.
pub fn rework(db: State, fix: Fix?, last_line: Int) -> Reworking {
  var fixes = Fixes {}
  for row in db.amendments.all() {
    if row.read(it => it.status is :witnessed(..)) {
      fixes.add(row.read(it => copy it.proposal.fix))
    }
  }

  if fix is some(further) { fixes.add(further) }

  members = db.names.all().keys()
  var book = Reworking {
    last_line,
    totals: Map.of(members, id => (copy id, Totals {})),
    stocks: Map.of(members, id => (copy id, Stock {})),
  }

  var done = 0
  for stop in stops_in_order(db, fixes, last_line) {
    for row in db.lines.all().after(done).through(stop.last_line) {
      line = row.value()
      if fixes.entries.get(:line(row.key())) is some(entry) {
        book.enter(entry)
      } else if line.cause is :delivery | :sale and not db.is_struck_out(row.key()) {
        book.add(line.grower_id, line.change)
      }
    }

    if stop.occasion is :reweighing(number, _) {
      for origin, entry in fixes.entries {
        if origin is :added(_, reweighing) and reweighing == number { book.enter(entry) }
      }
    }

    book.settle(stop.occasion)
    done = stop.last_line
  }

  book
}

fn stops_in_order(db: State, fixes: Fixes, last_line: Int) -> List<Stop> {
  var found = List<Stop>()
  for row in db.reweighings.all() {
    if not row.read(it => it.status is :witnessed(..)) { continue }
    figure = fixes.figures.get(row.key()) else row.read(it => it.finding.found)
    found.push(Stop {
      last_line: row.read(it => it.finding.last_line),
      occasion: :reweighing(row.key(), figure),
    })
  }

  for row in db.amendments.all() {
    if not row.read(it => it.status is :witnessed(..)) { continue }
    found.push(Stop {
      last_line: row.read(it => it.proposal.last_line),
      occasion: :amendment(row.key()),
    })
  }

  // A witnessed reweighing always writes a line, but an amendment may not. So of two stops with no
  // line between them, an amendment came first.
  found.sort_by(stop => (stop.last_line, stop.occasion is :reweighing(..)))
  found.push(Stop { last_line, occasion: :this_amendment })
  found
}

fn Reworking.enter(edit self, entry: EntryFix) {
  weight: Kg = entry.right.weight
  @add(entry.right.grower_id, if entry.way is :delivery { weight } else { -weight })
}

// A delivery, or if it's below zero a sale.
fn Reworking.add(edit self, grower_id: Str, change: Kg) {
  edit sums = @totals[grower_id]
  if change > 0 { sums.delivered += change } else { sums.sold -= change }
  edit stock = @stocks[grower_id]
  stock = stock.moved_to(sums.weight())
}

fn Reworking.settle(edit self, occasion: Occasion) {
  stocks = @stocks.values()
  in_book = stocks.sum(stock => stock.weight)
  found = in_the_store(occasion, in_book)
  parts = stops.settle(stocks, found)
  @uncovered.push(stops.uncovered(stocks))
  var shares = List<ReworkedShare>()
  for i, grower_id in @totals.keys() {
    part = parts[i]
    @stocks[grower_id] = if occasion is :reweighing(..) {
      Stock.reweighed(part.left())
    } else {
      stocks[i].after(part)
    }

    edit sums = @totals[grower_id]
    sums.lost += part.loss - part.borne
    sums.borne += part.borne
    sums.oversold += part.oversold()
    if part.had != 0 { shares.push(ReworkedShare { grower_id, part }) }
  }

  if occasion is :reweighing(number, _) {
    @reweighings.push((number, Figures { in_book, found, shares }))
  }
}

// What's really there at a stop, where the reworked book has `total`.
fn in_the_store(occasion: Occasion, total: Kg) -> Weight {
  in_book = Weight.of(total)
    else fail impossible(occasion).with_value("total", "{total}").with_value("most", "{most}")
  :reweighing(number, found) = occasion else return in_book
  if in_book < found {
    fail calls.invalid(
      "At reweighing \{number} the book would have had \{total} kg, which is less than the \{found} kg on the scale."
    )
      .with_value("number", "{number}")
      .with_value("total", "{total}")
      .with_value("found", "{found}")
  }

  found
}

fn impossible(occasion: Occasion) -> CallError {
  match occasion {
    :reweighing(number, _) => calls.invalid(
      "At reweighing \{number} the book would have had \{total} kg, but a store holds from 0 to \{most} kg."
    ).with_value("number", "{number}")
    :amendment(number) => calls.invalid(
      "At amendment \{number} the book would have had \{total} kg, but a store holds from 0 to \{most} kg."
    ).with_value("number", "{number}")
    :this_amendment =>
      calls.invalid("The book would now have \{total} kg, but a store holds from 0 to \{most} kg.")
  }
}

// The reweighings whose saved figures differ from a reworked book's, with their new ones.
pub fn changed_reweighings(db: State, book: Reworking) -> List<(Int, Figures)> {
  book.reweighings.filter(((number, figures)) => {
    figures
      != (db.reworked.get(number)?.figures
        else db.reweighings.read(number, row => as_witnessed(row.finding)))
  })
}

fn as_witnessed(finding: Finding) -> Figures {
  shares = finding.shares.map(share => ReworkedShare {
    grower_id: share.grower_id,
    part: Part { had: share.had, loss: share.loss, borne: 0 },
  })

  Figures { in_book: finding.in_book, found: finding.found, shares }
}
