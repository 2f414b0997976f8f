// Every line of the book, newest first, below the sum of the sales that a search finds.
import icons { Icon }
import locale
import messages { translate }
import extra/data_table { DataTable, FilterOption, Query }
import ../../src/browsing
import ../../src/entries { Entry, Kind }
import ../../src/sales { Sum }
import ./entry_views { ChangeOf, What }
import ./layout { Shell }
import ./mend_button { MendButton }
import ./words

table Say               | text: Literal? {
  forgotten(count: Int) | `That includes {count, plural, one {# forgotten sale, which has} other {# forgotten sales, which have}} no line.`
  hidden(count: Int)    | `The proceeds leave out {count, plural, one {# sale that isn't} other {# sales that aren't}} yours, since prices are private.`
}

Say is translated

view BookScreen(
  edit search: Text = "",
  edit filter: Text = "",
  edit sort: Text = "",
  edit page: Int = 1,
  edit page_size: Int = 25,
) at "/book" in Shell {
  // An awaited query can only use the screen's parameters, so `found` can't be given `@query`.
  live found = await Server.browsing.find(query_of(@search, @filter, @sort, @page, @page_size))
  live query = query_of(@search, @filter, @sort, @page, @page_size)

  // This isn't awaited, since that would keep the last search's sum until the next had come.
  live sums = Server.browsing.sum(Query { search: @search, filter: @filter })

  live book_columns = columns()
  live table = data_table.table(
    @found.rows,
    entry => "{entry.number}",
    @book_columns,
    @query,
    server_total: @found.total,
    is_loading: @found.query != @query,
    on.query: (@search, @filter, @sort, @page, @page_size) = value.parts(),
  )

  <title>{translate("Book")}</title>
  <header>
    <h1>{translate("The book")}</h1>
    <a class="button" href="/amendments">
      <Icon name={icons.file_pen_line}/>{translate("Amendments")}
    </a>
    <a class="button" href="/book.csv" download="">
      <Icon name={icons.download}/>{translate("Download")}
    </a>
  </header>
  <div class="row filters">
    <data_table.Search table={@table}/>
    <data_table.Filter table={@table} field="kind"/>
  </div>
  match @sums {
    some(some(sums)) => <div class="columns sales" role="status">
      <SumOfSales title={translate("In all")} sum={sums.in_all}/>
      if sums.today is some(today) { <SumOfSales title={translate("Today")} sum={today}/> }
    </div>
    some(none) => {}
    none => if not @search.is_blank() {
      <p class="alert" role="status">{translate("Waiting for the sum…")}</p>
    }
  }
  <data_table.Table
    table={@table}
    label={translate("The book")}
    empty={translate("The book is still blank.")}
    cards={false}
    cell={Cell}
    class="fits"
  />
  <data_table.Footer table={@table}/>
}

fn query_of(search: Text, filter: Text, sort: Text, page: Int, page_size: Int) -> Query {
  Query { search, filter, sort, page, page_size }
}

view SumOfSales(title: Str, sum: Sum) {
  <div class="card stack">
    <h2>{title}</h2>
    <dl class="sum">
      <div><dt>{translate("Sales")}</dt><dd>{locale.number(sum.count)}</dd></div>
      <div><dt>{translate("Weight")}</dt><dd>{words.kg(sum.weight)}</dd></div>
      <div><dt>{translate("Proceeds")}</dt><dd>{words.shillings(sum.proceeds)}</dd></div>
    </dl>
    if sum.forgotten > 0 {
      <small class="muted">{say(:forgotten(sum.forgotten))}</small>
    }
    if sum.hidden > 0 { <small class="muted">{say(:hidden(sum.hidden))}</small> }
  </div>
}

fn columns() -> List<data_table.Column> {
  kinds = Kind.all.map(kind => FilterOption { value: kind.name, label: words.kind(kind) })
  [
    data_table.column("kind", translate("Entry"), sortable: false, options: kinds),
    data_table.column("grower", translate("Grower"), sortable: false),
    data_table.column("change", translate("Change"), sortable: false),
  ]
}

view Cell(entry: Entry, field: Text) {
  match field {
    "kind" => <What entry={entry}/>
    "grower" => <a href="/growers/{entry.grower_id}">{entry.grower}</a>
    else => <span class="amount"><MendButton entry={entry}/><ChangeOf entry={entry}/></span>
  }
}
