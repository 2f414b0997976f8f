// Going through the whole book again, as if it had been written with its amendments.
import calls { CallError }
import ../share/kilograms { Kg, Weight, most }
import ./amendments { EntryFix, Figures, Fix, Origin, Proposal, ReworkedShare }
import ./reweighings { Finding }
import ./state { State }
import ./stops { Part, Stock }
import ./totals { Totals }

type Occasion = reweighing(number: Int, found: Weight) | amendment(number: Int) | this_amendment

data Stop { last_line: Int, occasion: Occasion }

// What the amendments say is right. A later one about the same thing replaces an earlier.
type Fixes { entries: Map<Origin, EntryFix> = Map(), figures: Map<Int, Weight> = Map() }

fn Fixes.add(edit self, fix: Fix) {
  match fix {
    :entry(entry) => @entries[entry.origin] = entry
    :scale(reweighing, _, right) => @figures[reweighing] = right
  }
}

// Both maps have every member, in the order of their ids, which decides a tie in a split.
pub data Reworking {
  totals: Map<Text, Totals>,
  stocks: Map<Text, Stock>,
  reweighings: List<(Int, Figures)> = [],
  uncovered: List<Kg> = [],  // at each stop
}

// Reworks the book through `last_line`, with any further fix. Refuses it if a stop can't be
// settled.
pub fn rework(db: State, fix: Fix?, last_line: Int) -> Reworking {
  var fixes = Fixes {}
  for row in db.amendments.all() {
    if row.read(it => it.status is :witnessed(..)) {
      fixes.add(row.read(it => copy it.proposal.fix))
    }
  }

  if fix is some(further) { fixes.add(further) }

  members = db.names.all().keys()
  var book = Reworking {
    totals: Map.of(members, id => (copy id, Totals {})),
    stocks: Map.of(members, id => (copy id, Stock {})),
  }

  var done = 0
  for stop in stops_in_order(db, fixes, last_line) {
    for row in db.lines.all().after(done).through(stop.last_line) {
      line = row.value()
      if fixes.entries.get(:line(row.key())) is some(entry) {
        book.enter(entry)
      } else if line.cause is :delivery | :sale and not db.is_struck_out(row.key()) {
        book.add(line.grower_id, line.change)
      }
    }

    if stop.occasion is :reweighing(number, _) {
      for origin, entry in fixes.entries {
        if origin is :added(_, reweighing) and reweighing == number { book.enter(entry) }
      }
    }

    book.settle(stop.occasion)
    done = stop.last_line
  }

  book
}

// Refuses a reworked book whose last fix adds to what the stakes can't cover. An earlier build's
// amendments may have left some already, which is no excuse for more at another stop.
pub fn check_covered(db: State, book: Reworking, last_line: Int) {
  amount = book.uncovered.sum(it => it)
  if amount == 0 { return }
  var more: Kg = 0
  for i, already in rework(db, none, last_line).uncovered {
    more += max(book.uncovered[i] - already, 0)
  }

  if more == 0 { return }
  refusal = if more == amount {
    calls.invalid(
      "\{amount} kg of what would have been oversold can't be covered. Too little seaweed had stayed in the store since the reweighing before."
    )
  } else {
    calls.invalid(
      "\{amount} kg of what would have been oversold can't be covered, and this amendment adds \{more} kg of that. Too little seaweed had stayed in the store since the reweighing before."
    ).with_value("more", "{more}")
  }

  fail refusal.with_value("amount", "{amount}")
}

fn stops_in_order(db: State, fixes: Fixes, last_line: Int) -> List<Stop> {
  var found = List<Stop>()
  for row in db.reweighings.all() {
    if not row.read(it => it.status is :witnessed(..)) { continue }
    figure = fixes.figures.get(row.key()) else row.read(it => it.finding.found)
    found.push(Stop {
      last_line: row.read(it => it.finding.last_line),
      occasion: :reweighing(row.key(), figure),
    })
  }

  for row in db.amendments.all() {
    if not row.read(it => it.status is :witnessed(..)) { continue }
    found.push(Stop {
      last_line: row.read(it => it.proposal.last_line),
      occasion: :amendment(row.key()),
    })
  }

  // A witnessed reweighing always writes a line, but an amendment may not. So of two stops with no
  // line between them, an amendment came first.
  found.sort_by(stop => (stop.last_line, stop.occasion is :reweighing(..)))
  found.push(Stop { last_line, occasion: :this_amendment })
  found
}

fn Reworking.enter(edit self, entry: EntryFix) {
  weight: Kg = entry.right.weight
  @add(entry.right.grower_id, if entry.way is :delivery { weight } else { -weight })
}

// A delivery, or if it's below zero a sale.
fn Reworking.add(edit self, grower_id: Str, change: Kg) {
  edit sums = @totals[grower_id]
  if change > 0 { sums.delivered += change } else { sums.sold -= change }
  edit stock = @stocks[grower_id]
  stock = stock.moved_to(sums.weight())
}

fn Reworking.settle(edit self, occasion: Occasion) {
  stocks = @stocks.values()
  in_book = stocks.sum(stock => stock.weight)
  found = in_the_store(occasion, in_book)
  parts = stops.settle(stocks, found)
  @uncovered.push(stops.uncovered(stocks))
  var shares = List<ReworkedShare>()
  for i, grower_id in @totals.keys() {
    part = parts[i]
    @stocks[grower_id] = if occasion is :reweighing(..) {
      Stock.reweighed(part.left())
    } else {
      stocks[i].after(part)
    }

    edit sums = @totals[grower_id]
    sums.lost += part.loss - part.borne
    sums.borne += part.borne
    sums.oversold += part.oversold()
    if part.had != 0 { shares.push(ReworkedShare { grower_id, part }) }
  }

  if occasion is :reweighing(number, _) {
    @reweighings.push((number, Figures { in_book, found, shares }))
  }
}

// What's really there at a stop, where the reworked book has `total`.
fn in_the_store(occasion: Occasion, total: Kg) -> Weight {
  in_book = Weight.of(total)
    else fail impossible(occasion).with_value("total", "{total}").with_value("most", "{most}")
  :reweighing(number, found) = occasion else return in_book
  if in_book < found {
    fail calls.invalid(
      "At reweighing \{number} the book would have had \{total} kg, which is less than the \{found} kg on the scale."
    )
      .with_value("number", "{number}")
      .with_value("total", "{total}")
      .with_value("found", "{found}")
  }

  found
}

fn impossible(occasion: Occasion) -> CallError {
  match occasion {
    :reweighing(number, _) => calls.invalid(
      "At reweighing \{number} the book would have had \{total} kg, but a store holds from 0 to \{most} kg."
    ).with_value("number", "{number}")
    :amendment(number) => calls.invalid(
      "At amendment \{number} the book would have had \{total} kg, but a store holds from 0 to \{most} kg."
    ).with_value("number", "{number}")
    :this_amendment =>
      calls.invalid("The book would now have \{total} kg, but a store holds from 0 to \{most} kg.")
  }
}

// The reweighings whose figures a waiting amendment changes, with their new ones. Refuses one that
// an earlier build proposed, unless this one would have proposed the same.
pub fn changed_reweighings(db: State, proposal: Proposal) -> List<(Int, Figures)> {
  book = rework(db, proposal.fix, proposal.last_line) catch _ {
    panic("it was reworked as it was proposed, and that much of the book can't have changed")
  }

  check_covered(db, book, proposal.last_line) catch _ { fail out_of_date() }
  if proposal.accounts.any(account => account.totals != book.totals[account.grower_id]) {
    fail out_of_date()
  }

  book.reweighings.filter(((number, figures)) => {
    figures
      != (db.reworked.get(number)?.figures
        else db.reweighings.read(number, row => as_witnessed(row.finding)))
  })
}

fn out_of_date() -> CallError {
  calls.invalid(
    "This amendment was worked out by the old rule for overselling. The storekeeper has to withdraw it and propose it again."
  )
}

fn as_witnessed(finding: Finding) -> Figures {
  shares = finding.shares.map(share => ReworkedShare {
    grower_id: share.grower_id,
    part: Part { had: share.had, loss: share.loss, borne: 0 },
  })

  Figures { in_book: finding.in_book, found: finding.found, shares }
}
