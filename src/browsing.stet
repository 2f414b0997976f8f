// The whole book, to search a page at a time, or to download.
import csv
import text_search
import extra/data_table { Query, ServerPage }
import server/backend { User }
import server/http
import server/sheets
import server/verbs { Verbs }
import ./entries { Entry }
import ./history
import ./lines { Line, Lines }
import ./state { database, Names, State }

// Newest first. The search is by the grower's name.
export query find(user: User, db: State, query: Query) -> ServerPage<Entry> {
  page = query.page_of(matching(db.names, db.lines, query))
  rows = page.rows.map(((number, line)) => entries.entry(db, user, number, line))
  ServerPage { rows, total: page.total, query: page.query }
}

fn matching(names: Names, book: Lines, query: Query) -> List<(Int, Line)> {
  (words, kinds) = (query.search_words(), query.filter_values("kind"))
  var growers = Set<Text>()
  for row in names.all() {
    if words.all(word => text_search.contains(row.value(), word)) { _ = growers.add(row.key()) }
  }

  var found = book.all().reversed().to_list()
  found.retain(((_, line)) => {
    growers.has(line.grower_id) and (kinds.is_empty() or kinds.has(entries.kind_of(line).name))
  })

  found
}

// Any member may keep a copy, so it has no buyers or prices.
pub fn add_download(edit router: backend.Router) {
  router.read("GET /book.csv", (_: http.SignedIn<Text>, request: http.Request) => {
    database.read(request, db => sheets.download("book.csv", sheet_of(db)))
  })
}

fn sheet_of(db: State) -> csv.Writer {
  var sheet = csv.Writer.for_people(',', [:general, :general, :words, :words, :general, :words])
  sheet.write_row(["Line", "Date", "Grower", "Entry", "Change in kg", "Written by"])
  for row in db.lines.all() {
    line = row.value()
    what = match line.cause {
      :delivery => "Delivery"
      :sale => "Sale"
      :loss(number) => "Loss in reweighing {number}"
      :correction(number, reason) => "Strikes out line {number}: {reason}"
      :amendment(number) => "Amendment {number}"
    }

    sheet.write_row([
      "{row.key()}",
      "{history.local_date(line.at)}",
      db.name_of(line.grower_id),
      what,
      "{line.change}",
      db.name_of(line.written_by),
    ])
  }

  sheet
}
