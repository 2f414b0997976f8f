// One grower's weight, and how it came to be that. The screen shows a part at a time, and paper
// gets all of it.
import messages { translate }
import extra/data_table { Query }
import ../../src/statements { Effect, Statement, StatementLine }
import ./chart { Chart }
import ./entry_views { ChangeOf, What }
import ./hero { Breakdown, Hero }
import ./reweighing_views { OutcomeBadge, ShareSum }
import ./words

table Say                            | text: Literal? {
  held_back(share: Text, free: Text) | `{share} is held back until a reweighing is witnessed. {free} can be sold.`
  pile_lost(day: Text, loss: Text)   | `{day}. The whole pile lost {loss}.`
  proceeds(amount: Text)             | `The sales that have a price come to {amount}.`
  show_all(count: Int)               | `Show all {count}`
}

Say is translated

pub view StatementView(statement: Statement, label: Str, has_print_button: Bool = false) {
  <Hero label={label} weight={statement.weight}>
    if statement.held_back > 0 {
      free = statement.weight - statement.held_back
      <p class="hero-note">{say(:held_back(words.kg(statement.held_back), words.kg(free)))}</p>
    }
  </Hero>
  if statement.lines.is_empty() {
    <p class="empty">
      {translate(
        "Nothing has been delivered yet. Each delivery appears here as soon as the storekeeper records it."
      )}
    </p>
  } else {
    <Breakdown totals={statement.totals} weight={statement.weight}/>
    <Effects effects={statement.effects}/>
    <Chart days={statement.days}/>
    <Lines
      lines={statement.lines}
      proceeds={statement.proceeds}
      has_print_button={has_print_button}
    />
  }
}

const effects_at_first = 4

view Effects(effects: List<Effect>) {
  var shows_all = false

  <section class="stack">
    <h2>{translate("What each reweighing changed")}</h2>
    if effects.is_empty() {
      <p class="muted">{translate("No reweighing has touched this seaweed yet.")}</p>
    }
    <div class="effects">
      for i, effect in effects key effect.summary.number {
        <EffectCard effect={effect} class.paper-only={not @shows_all and i >= effects_at_first}/>
      }
    </div>
    if not @shows_all and effects.size > effects_at_first {
      <button class="screen-only" on.click={@shows_all = true}>
        {say(:show_all(effects.size))}
      </button>
    }
  </section>
}

view EffectCard(effect: Effect, ...article) {
  live summary = effect.summary

  <article class="card stack" class.decision={@summary.outcome is :waiting} ...>
    <div>
      <div class="row">
        <h3>
          <a href="/reweighings/{@summary.number}">{reweighing_views.title(@summary.number)}</a>
        </h3>
        <span class="end"><OutcomeBadge outcome={@summary.outcome}/></span>
      </div>
      <p class="muted">{say(:pile_lost(words.day(@summary.at), words.kg(@summary.loss)))}</p>
    </div>
    <ShareSum summary={@summary} share={effect.share}/>
  </article>
}

view Lines(lines: List<StatementLine>, proceeds: Int, has_print_button: Bool) {
  var has_paper_copy = has_print_button
  live columns = [
    data_table.column("entry.kind", translate("Entry"), sortable: false),
    data_table.column("entry.change", translate("Change"), sortable: false),
    data_table.column("weight_after", translate("Weight"), sortable: false),
  ]
  live table = data_table.table(lines, line => "{line.entry.number}", @columns)
  live whole = data_table.table(lines, line => "{line.entry.number}", @columns, Query {
    page_size: lines.size,
  })

  // Years of lines are slow to draw on a phone, so they wait for the browser's Print. A screen with
  // its own button draws them at once, since that may start printing before this task can run.
  task prepare_for_paper {
    await Window.wait_for(["beforeprint"])
    @has_paper_copy = true
  }

  <section class="stack">
    <h2>{translate("Every line in the book")}</h2>
    <div class="stack" class.screen-only={@has_paper_copy}>
      <LineTable table={@table}/>
      if @table.page_count > 1 { <data_table.Footer table={@table}/> }
    </div>
    if @has_paper_copy { <div class="paper-only"><LineTable table={@whole}/></div> }
    if proceeds > 0 {
      <p class="muted">{say(:proceeds(words.shillings(proceeds)))}</p>
    }
  </section>
}

view LineTable(table: data_table.table<StatementLine>) {
  <data_table.Table
    table={table}
    label={translate("Every line in the book")}
    cards={false}
    cell={LineCell}
    class="fits"
  />
}

view LineCell(line: StatementLine, field: Text) {
  match field {
    "entry.kind" => <What entry={line.entry}/>
    "entry.change" => <ChangeOf entry={line.entry}/>
    else => <span class="after">{words.kg(line.weight_after)}</span>
  }
}
