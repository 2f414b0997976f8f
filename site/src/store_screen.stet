// The whole pile, and whose it is.
import messages { translate }
import extra/data_table
import ../../share/kilograms { Kg }
import ../../src/pile { Holding }
import ./chart { Chart }
import ./hero { Breakdown, Hero }
import ./layout { Shell }
import ./words

table Say                           | text: Literal? {
  adds_up(count: Int, weight: Text) | `{count, plural, one {# grower has} other {# growers have}} {weight} in all.`
}

Say is translated

view StoreScreen() at "/store" in Shell {
  live pile = await Server.pile.now()
  live past = await Server.pile.past()

  <title>{translate("Store")}</title>
  <Hero label={translate("The whole pile")} weight={@pile.total}/>
  if not @past.days.is_empty() { <Breakdown totals={@past.totals} weight={@pile.total}/> }
  <Chart days={@past.days}/>
  <Holdings holdings={@pile.holdings} total={@pile.total}/>
}

view Holdings(holdings: List<Holding>, total: Kg) {
  live columns = [
    data_table.column("name", translate("Grower")),
    data_table.column("part", translate("Part of the pile"), has_data: false),
    data_table.column("weight", translate("Weight"), searchable: false),
  ]
  live table = data_table.table(holdings, holding => holding.id, @columns, default_sort: "-weight")

  // This is added up here, and not taken from the total, so the two can be compared.
  live sum = holdings.sum(holding => holding.weight)

  <section class="stack">
    <h2>{translate("Whose it is")}</h2>
    <data_table.Search table={@table}/>
    <data_table.Table table={@table} label={translate("Whose it is")} cards={false} class="fits">
      view cell(holding, field) {
        match field {
          "name" => <a class="row-link" href="/growers/{holding.id}">{holding.name}</a>
          "part" => <span class="part">
            <meter
              class="wide-only"
              aria-hidden="true"
              max={max(total.units, 1)}
              value={holding.weight.units}
            ></meter>
            {words.percent(holding.weight, total)}
          </span>
          else => <span class="change">{words.kg(holding.weight)}</span>
        }
      }
    </data_table.Table>
    if @table.page_count > 1 { <data_table.Footer table={@table}/> }
    <p class="muted">{say(:adds_up(holdings.count(it => it.weight > 0), words.kg(@sum)))}</p>
  </section>
}
