// Proves that a sale's buyer and price make no difference to what another grower is sent. Each
// proof makes a reply, changes the deal, and makes it again. Nothing calls this code.
//
// Add a proof here for each new query that reads a deal. Two runs of a loop aren't known to agree
// if it's handed the deals, so give a function that loops just the tables that it reads.
import extra/data_table { Query }
import server/backend { Now, User }
import server/private_rows { Private }
import ./amendment_reports
import ./amendments { Fix, Origin }
import ./browsing
import ./entries
import ./lines { Deal, Line }
import ./reports
import ./roles { Role }
import ./sales
import ./state { State }
import ./statements

type Outcome<T, E> = replied(T) | refused(E)

// A refusal could give a secret away too.
fn outcome<T, E>(query: fn() -> T fails E) -> Outcome<T, E> {
  :replied(query() catch refusal { return :refused(refusal) })
}

// Returns the book with another buyer and price for one sale, if the user may not know them.
fn with_other_deal(db: State, user: User, sale: Origin, other: Deal) -> State? {
  if user.role == Role.storekeeper.rank() or user.role == Role.chair.rank() { return none }
  first_seller = (try db.deal_of(sale)).owner
  seller = amendments.last_of_entry(db.amendments, sale)?.1.right.grower_id else first_seller
  if seller == user.id { return none }
  var changed = copy db
  match sale {
    :line(number) => changed.deals.put(number, Private(first_seller, other))
    :added(amendment, reweighing) =>
      changed.added_deals.put((amendment, reweighing), Private(first_seller, other))
  }

  changed
}

pub fn entry_hides_deals(
  db: State,
  user: User,
  number: Int,
  line: Line,
  sale: Origin,
  other: Deal,
) -> ProofOnly<Bool> fails nothing {
  claim result

  changed = with_other_deal(db, user, sale, other) else return proof_only(true)
  before = entries.entry(db, user, number, line)
  after = entries.entry(changed, user, number, line)
  proof_only(identical(before, after))
}

pub fn latest_hides_deals(db: State, user: User, sale: Origin, other: Deal) -> ProofOnly<Bool>
    fails nothing {
  claim result

  changed = with_other_deal(db, user, sale, other) else return proof_only(true)
  before = outcome(() => entries.latest(user, db))
  after = outcome(() => entries.latest(user, changed))
  proof_only(identical(before, after))
}

pub fn sale_hides_deals(
  db: State,
  user: User,
  asked: Origin,
  sale: Origin,
  other: Deal,
) -> ProofOnly<Bool> fails nothing {
  claim result

  changed = with_other_deal(db, user, sale, other) else return proof_only(true)
  before = sales.sale(db, user, asked)
  after = sales.sale(changed, user, asked)
  proof_only(identical(before, after))
}

pub fn search_hides_deals(
  db: State,
  user: User,
  query: Query,
  sale: Origin,
  other: Deal,
) -> ProofOnly<Bool> fails nothing {
  claim result

  changed = with_other_deal(db, user, sale, other) else return proof_only(true)

  // The sales are compared first, since all the rest is worked out from them.
  sold = (browsing.sales_to_search(db, user, query), browsing.sales_to_search(changed, user, query))
  prove identical(sold.0, sold.1)

  before = outcome(() => browsing.find(user, db, query))
  after = outcome(() => browsing.find(user, changed, query))
  proof_only(identical(before, after))
}

pub fn sum_hides_deals(
  db: State,
  user: User,
  now: Now,
  query: Query,
  sale: Origin,
  other: Deal,
) -> ProofOnly<Bool> fails nothing {
  claim result

  changed = with_other_deal(db, user, sale, other) else return proof_only(true)

  // Likewise.
  sold = (browsing.sales_to_search(db, user, query), browsing.sales_to_search(changed, user, query))
  prove identical(sold.0, sold.1)

  before = outcome(() => browsing.sum(user, db, now, query))
  after = outcome(() => browsing.sum(user, changed, now, query))
  proof_only(identical(before, after))
}

pub fn report_hides_deals(
  db: State,
  user: User,
  number: Int,
  sale: Origin,
  other: Deal,
) -> ProofOnly<Bool> fails nothing {
  claim result

  changed = with_other_deal(db, user, sale, other) else return proof_only(true)
  before = outcome(() => reports.one(user, db, number))
  after = outcome(() => reports.one(user, changed, number))
  prove if before is :replied(one) and after is :replied(two) {
    identical(one.entered, two.entered)
  }

  proof_only(identical(before, after))
}

pub fn statement_hides_deals(
  db: State,
  user: User,
  now: Now,
  grower_id: Text,
  sale: Origin,
  other: Deal,
) -> ProofOnly<Bool> fails nothing {
  claim result

  changed = with_other_deal(db, user, sale, other) else return proof_only(true)

  // A statement is too large to compare all at once, so its lists are compared first.
  numbered = statements.lines_of(db.lines, grower_id)
  shown =
    (statements.entries_of(db, user, numbered), statements.entries_of(changed, user, numbered))
  prove identical(shown.0, shown.1)
  amended = (
    statements.amendments_of(db, user, grower_id),
    statements.amendments_of(changed, user, grower_id),
  )
  prove identical(amended.0, amended.1)
  effects = (statements.effects_of(db, grower_id), statements.effects_of(changed, grower_id))
  prove identical(effects.0, effects.1)
  sold = (sales.by(db, user, grower_id), sales.by(changed, user, grower_id))
  prove identical(sold.0, sold.1)

  before = outcome(() => statements.of(user, db, now, grower_id))
  after = outcome(() => statements.of(user, changed, now, grower_id))
  proof_only(identical(before, after))
}

pub fn own_statement_hides_deals(
  db: State,
  user: User,
  now: Now,
  sale: Origin,
  other: Deal,
) -> ProofOnly<Bool> fails nothing {
  claim result

  changed = with_other_deal(db, user, sale, other) else return proof_only(true)

  // Likewise.
  numbered = statements.lines_of(db.lines, user.id)
  shown =
    (statements.entries_of(db, user, numbered), statements.entries_of(changed, user, numbered))
  prove identical(shown.0, shown.1)
  amended =
    (statements.amendments_of(db, user, user.id), statements.amendments_of(changed, user, user.id))
  prove identical(amended.0, amended.1)
  effects = (statements.effects_of(db, user.id), statements.effects_of(changed, user.id))
  prove identical(effects.0, effects.1)
  sold = (sales.by(db, user, user.id), sales.by(changed, user, user.id))
  prove identical(sold.0, sold.1)

  before = outcome(() => statements.own(user, db, now))
  after = outcome(() => statements.own(user, changed, now))
  proof_only(identical(before, after))
}

pub fn subject_hides_deals(
  db: State,
  user: User,
  fix: Fix,
  sale: Origin,
  other: Deal,
) -> ProofOnly<Bool> fails nothing {
  claim result

  changed = with_other_deal(db, user, sale, other) else return proof_only(true)
  before = amendment_reports.subject(db, user, fix)
  after = amendment_reports.subject(changed, user, fix)
  proof_only(identical(before, after))
}

pub fn amendment_hides_deals(
  db: State,
  user: User,
  number: Int,
  sale: Origin,
  other: Deal,
) -> ProofOnly<Bool> fails nothing {
  claim result

  changed = with_other_deal(db, user, sale, other) else return proof_only(true)
  before = outcome(() => amendment_reports.one(user, db, number))
  after = outcome(() => amendment_reports.one(user, changed, number))
  proof_only(identical(before, after))
}

pub fn amendments_hide_deals(db: State, user: User, sale: Origin, other: Deal) -> ProofOnly<Bool>
    fails nothing {
  claim result

  changed = with_other_deal(db, user, sale, other) else return proof_only(true)
  before = outcome(() => amendment_reports.list(user, db))
  after = outcome(() => amendment_reports.list(user, changed))
  proof_only(identical(before, after))
}
