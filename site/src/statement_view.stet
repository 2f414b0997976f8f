// One grower's weight, and how it came to be that. The screen shows a part at a time, and paper
// gets all of it.
import messages { translate }
import extra/data_table { Query }
import ../../src/decisions { Outcome }
import ../../src/statements { AmendmentEffect, Effect, Statement, StatementLine }
import ./amendment_views { ReplacedBy, WrittenAndRight }
import ./chart { Chart }
import ./entry_views { ChangeOf, What }
import ./hero { Breakdown, Hero }
import ./outcome_views { OutcomeBadge }
import ./reweighing_views { ReworkedShareSum, ReworkedBy, ShareSum }
import ./words

table Say                                     | text: Literal? {
  held_back(share: Text, free: Text)          | `{share} is held back until a reweighing is witnessed. {free} can be sold.`
  pile_lost(day: Text, loss: Text)            | `{day}. The whole pile lost {loss}.`
  proceeds(amount: Text)                      | `The sales that have a price come to {amount}.`
  show_all(count: Int)                        | `Show all {count}`
  held_for_amendment(share: Text, free: Text) | `{share} is held back until an amendment is witnessed. {free} can be sold.`
  from_to(before: Text, after: Text)          | `Weight before: {before}. After: {after}.`
}

Say is translated

pub view StatementView(statement: Statement, label: Str, has_print_button: Bool = false) {
  <Hero label={label} weight={statement.weight}>
    if statement.held_back > 0 { <p class="hero-note">{held_back(statement)}</p> }
  </Hero>
  if statement.lines.is_empty()
      and statement.amendments.is_empty()
      and statement.effects.is_empty() {
    <p class="empty">
      {translate(
        "Nothing has been delivered yet. Each delivery appears here as soon as the storekeeper records it."
      )}
    </p>
  } else {
    <Breakdown totals={statement.totals} weight={statement.weight}/>
    if not statement.amendments.is_empty() { <Amendments effects={statement.amendments}/> }
    <Reweighings effects={statement.effects}/>
    <Chart days={statement.days}/>
    <Lines
      lines={statement.lines}
      proceeds={statement.proceeds}
      has_print_button={has_print_button}
    />
  }
}

fn held_back(statement: Statement) -> Text {
  (share, free) = (words.kg(statement.held_back), words.kg(statement.weight - statement.held_back))
  is_amending = statement.amendments.any(effect => effect.summary.outcome is :waiting)
  if is_amending { say(:held_for_amendment(share, free)) } else { say(:held_back(share, free)) }
}

view Amendments(effects: List<AmendmentEffect>) {
  <section class="stack amendments">
    <h2>{translate("What each amendment changed")}</h2>
    <Cards count={effects.size} show_all={translate("Show all the amendments")}>
      view cards(on_screen) {
        for i, effect in effects key effect.summary.number {
          <AmendmentCard effect={effect} class.paper-only={i >= on_screen}/>
        }
      }
    </Cards>
  </section>
}

view Reweighings(effects: List<Effect>) {
  <section class="stack">
    <h2>{translate("What each reweighing changed")}</h2>
    if effects.is_empty() {
      <p class="muted">{translate("No reweighing has touched this seaweed yet.")}</p>
    }
    <Cards count={effects.size} show_all={say(:show_all(effects.size))}>
      view cards(on_screen) {
        for i, effect in effects key effect.summary.number {
          <ReweighingCard effect={effect} class.paper-only={i >= on_screen}/>
        }
      }
    </Cards>
  </section>
}

const cards_at_first = 4

// `cards` draws them all, and is told how many belong on the screen.
view Cards(count: Int, show_all: Str, cards: view(Int)) {
  var shows_all = false
  live on_screen = if @shows_all { count } else { cards_at_first }

  <div class="effects">cards(@on_screen)</div>
  if count > @on_screen {
    <button class="screen-only" on.click={@shows_all = true}>{show_all}</button>
  }
}

view AmendmentCard(effect: AmendmentEffect, ...article) {
  live summary = effect.summary

  <article class="card stack" class.decision={@summary.outcome is :waiting} ...>
    <CardHeading
      to="/amendments/{@summary.number}"
      title={amendment_views.title(@summary.number)}
      outcome={@summary.outcome}
      caption="{words.day(@summary.at)}. {amendment_views.topic(@summary.subject)}."
    />
    <WrittenAndRight subject={@summary.subject}/>
    <p>{say(:from_to(words.kg(effect.account.before), words.kg(effect.account.after)))}</p>
    if effect.account.oversold != effect.account.oversold_before {
      <p class="alert warning">{amendment_views.oversold(effect.account)}</p>
    }
    <ReplacedBy summary={@summary}/>
  </article>
}

view ReweighingCard(effect: Effect, ...article) {
  live summary = effect.summary

  <article class="card stack" class.decision={@summary.outcome is :waiting} ...>
    <CardHeading
      to="/reweighings/{@summary.number}"
      title={reweighing_views.title(@summary.number)}
      outcome={@summary.outcome}
      caption={say(:pile_lost(words.day(@summary.at), words.kg(@summary.loss)))}
    />
    if effect.reworked is not none { <h4>{translate("As first witnessed")}</h4> }
    <ShareSum summary={@summary} share={effect.share}/>
    if effect.reworked is some(share) and @summary.reworked is some(reworked) {
      <h4><ReworkedBy number={reworked.reworked_by}/></h4>
      <ReworkedShareSum share={share}/>
    }
  </article>
}

view CardHeading(to: Href, title: Str, outcome: Outcome, caption: Str) {
  <div>
    <div class="row">
      <h3><a href={to}>{title}</a></h3>
      <span class="end"><OutcomeBadge outcome={outcome}/></span>
    </div>
    <p class="muted">{caption}</p>
  </div>
}

view Lines(lines: List<StatementLine>, proceeds: Int, has_print_button: Bool) {
  var has_paper_copy = has_print_button
  live columns = [
    data_table.column("entry.kind", translate("Entry"), sortable: false),
    data_table.column("entry.change", translate("Change"), sortable: false),
    data_table.column("weight_after", translate("Weight"), sortable: false),
  ]
  live table = data_table.table(lines, line => "{line.entry.number}", @columns)
  live whole = data_table.table(lines, line => "{line.entry.number}", @columns, Query {
    page_size: lines.size,
  })

  // Years of lines are slow to draw on a phone, so they wait for the browser's Print. A screen with
  // its own button draws them at once, since that may start printing before this task can run.
  task prepare_for_paper {
    await Window.wait_for(["beforeprint"])
    @has_paper_copy = true
  }

  <section class="stack">
    <h2>{translate("Every line in the book")}</h2>
    <div class="stack" class.screen-only={@has_paper_copy}>
      <LineTable table={@table}/>
      if @table.page_count > 1 { <data_table.Footer table={@table}/> }
    </div>
    if @has_paper_copy { <div class="paper-only"><LineTable table={@whole}/></div> }
    if proceeds > 0 {
      <p class="muted">{say(:proceeds(words.shillings(proceeds)))}</p>
    }
  </section>
}

view LineTable(table: data_table.table<StatementLine>) {
  <data_table.Table
    table={table}
    label={translate("Every line in the book")}
    cards={false}
    cell={LineCell}
    class="fits"
  />
}

view LineCell(line: StatementLine, field: Text) {
  match field {
    "entry.kind" => <What entry={line.entry}/>
    "entry.change" => <ChangeOf entry={line.entry}/>
    else => <span class="after">{words.kg(line.weight_after)}</span>
  }
}
