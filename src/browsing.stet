// The whole book, to search a page at a time, to add up the sales in, or to download.
import csv
import text_search
import extra/data_table { Query, ServerPage }
import server/backend { Now, User }
import server/http
import server/sheets
import server/verbs { Verbs }
import ./amendments { Amendments }
import ./entries { Entry, Kind }
import ./history
import ./lines { Line, Lines }
import ./sales { Sale, Sums }
import ./search { Search }
import ./state { database, Names, State }

// Newest first. The search is by the grower's name, and by the buyer's if the user may see that.
export query find(user: User, db: State, query: Query) -> ServerPage<Entry> {
  page = query.page_of(
    matching(db.names, db.lines, db.amendments, sales_to_search(db, user, query), query)
  )
  rows = page.rows.map(((number, line)) => entries.entry(db, user, number, line))
  ServerPage { rows, total: page.total, query: page.query }
}

// The sales that match, over all the pages. It's apart from `find`, since an open screen runs a
// query that takes `now` every two seconds. That's also how today's sum ends at midnight.
export query sum(user: User, db: State, now: Now, query: Query) -> Sums? {
  found = matching_sales(db.names, sales_to_search(db, user, query), query.search_words())
  sales.add_up(found, history.local_date(now))
}

fn matching_sales(names: Names, sold: [Sale], words: [Text]) -> List<Sale> {
  if sold.is_empty() { return [] }
  wanted = Search(names, words)
  sold.filter(sale => wanted.finds(names, sale.right.grower_id, sale.deal?.buyer))
}

pub fn sales_to_search(db: State, user: User, query: Query) -> List<Sale> {
  if query.search_words().is_empty() or not lets_through(query.filter_values("kind"), :sale) {
    return []
  }

  sales.all(db, user)
}

fn matching(
  names: Names,
  book: Lines,
  amended: Amendments,
  sold: [Sale],
  query: Query,
) -> List<(Int, Line)> {
  // Whatever its buyer or its amendments, a line is found by the name that it was written under.
  claim every number: Int {
    if book.row(number) is some(line)
        and names.row(line.grower_id) is some(name)
        and query.search_words().all(word => text_search.contains(name, word))
        and lets_through(query.filter_values("kind"), entries.kind_of(line)) {
      result.has((number, line))
    }
  }

  (wanted, kinds) = (Search(names, query.search_words()), query.filter_values("kind"))
  buyers = buyers_of(sold)
  var found = book.all().reversed().to_list()
  found.retain(((number, line)) => {
    if not lets_through(kinds, entries.kind_of(line)) { return false }
    buyer = buyers.get(number)
    wanted.finds(names, line.grower_id, buyer)
      or amendments.last_of_entry(amended, :line(number)) is some((_, entry))
        and wanted.finds(names, entry.right.grower_id, buyer)
  })

  found
}

// By line.
fn buyers_of(sold: [Sale]) -> Map<Int, Text> {
  var buyers = Map<Int, Text>()
  for sale in sold {
    if sale.origin is :line(number) and sale.deal is some(deal) { buyers[number] = deal.buyer }
  }

  buyers
}

fn lets_through(kinds: [Text], kind: Kind) -> Bool { kinds.is_empty() or kinds.has(kind.name) }

// Any member may keep a copy, so it has no buyers or prices.
pub fn add_download(edit router: backend.Router) {
  router.read("GET /book.csv", (_: http.SignedIn<Text>, request: http.Request) => {
    database.read(request, db => sheets.download("book.csv", sheet_of(db)))
  })
}

fn sheet_of(db: State) -> csv.Writer {
  var sheet = csv.Writer.for_people(',', [:general, :general, :words, :words, :general, :words])
  sheet.write_row(["Line", "Date", "Grower", "Entry", "Change in kg", "Written by"])
  for row in db.lines.all() {
    line = row.value()
    what = match line.cause {
      :delivery => "Delivery"
      :sale => "Sale"
      :loss(number) => "Loss in reweighing {number}"
      :correction(number, reason) => "Strikes out line {number}: {reason}"
      :amendment(number) => "Amendment {number}"
    }

    sheet.write_row([
      "{row.key()}",
      "{history.local_date(line.at)}",
      db.name_of(line.grower_id),
      what,
      "{line.change}",
      db.name_of(line.written_by),
    ])
  }

  sheet
}
