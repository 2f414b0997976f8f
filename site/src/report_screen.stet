// One reweighing: what it found, who witnessed it, and everyone's share.
import fields
import locale
import messages { translate }
import extra/data_table { Query }
import ../../share/kilograms { Kg }
import ../../src/entries { Entry }
import ../../src/reports { Report, NamedReworkedShare, ReworkedFigures }
import ./amend_dialog { AmendButton }
import ./entry_views { ChangeOf, What }
import ./layout { Shell }
import ./outcome_views { Objections, OutcomeBadge, Verdict }
import ./reweighing_decision { ReweighingDecision }
import ./reweighing_views { Figures, ReworkedShareSum, ReworkedBadge, ReworkedBy, ShareSum }
import ./words

table Say                         | text: Literal? {
  weighed(name: Text, when: Text) | `Weighed by {name}, {when}`
  loads(count: Int)               | `{count, plural, =0 {No loads} one {# load} other {# loads}} on the scale`
  all_shares(loss: Text)          | `The shares add up to {loss}.`
  amended_by(number: Int)         | `The scale's figure was amended by amendment {number}`
  all_borne(weight: Text)         | `That includes {weight} that had been oversold.`
}

Say is translated

view ReportScreen(number: Int) at "/reweighings/{number}" in Shell {
  live report = await Server.reports.one(number)
  live summary = @report.summary

  <title>{reweighing_views.title(number)}</title>
  <header>
    <hgroup>
      <h1>{reweighing_views.title(number)}</h1>
      <p>{say(:weighed(locale.list(@report.weighed_by), words.moment(@summary.at)))}</p>
    </hgroup>
    <OutcomeBadge outcome={@summary.outcome}/>
    <ReworkedBadge summary={@summary}/>
  </header>
  if @summary.reworked is some(reworked) { <AsReworked reworked={reworked}/> }
  <div class="card stack">
    if @summary.reworked is not none { <h2>{translate("As first witnessed")}</h2> }
    <Figures in_book={@summary.in_book} found={@summary.found}/>
    <details>
      <summary>{say(:loads(@report.loads.size))}</summary>
      <ol class="loads">
        for i, load in @report.loads key i { <li>{words.kg(load)}</li> }
      </ol>
    </details>
  </div>
  if not @report.entered.is_empty() { <Entered entries={@report.entered}/> }
  <Objections objections={@report.objections}/>
  if @summary.outcome is :waiting { <ReweighingDecision report={@report}/> }
  <Verdict outcome={@summary.outcome}/>
  if @report.may_amend {
    <div class="row screen-only">
      <AmendButton
        label={translate("Amend the scale's figure")}
        mistake={:scale(number, @summary.reworked?.found else @summary.found)}
      />
      <AmendButton label={translate("Add a forgotten entry")} mistake={:forgotten(number)}/>
    </div>
  }
  if @summary.outcome is not :withdrawn(..) { <Shares report={@report}/> }
  if @summary.reworked is not none { <ReworkedShares shares={@report.reworked_shares}/> }
}

view AsReworked(reworked: ReworkedFigures) {
  <div class="card stack reworked">
    <h2>{translate("As reworked")}</h2>
    <Figures in_book={reworked.in_book} found={reworked.found}/>
    if reworked.amended_by is some(number) {
      <a class="mark" href="/amendments/{number}">{say(:amended_by(number))}</a>
    }
    if reworked.amended_by != reworked.reworked_by { <ReworkedBy number={reworked.reworked_by}/> }
  </div>
}

// These changed what the scale was compared with, so they're all on one page.
view Entered(entries: List<Entry>) {
  live columns = [
    data_table.column("kind", translate("Entry"), sortable: false),
    data_table.column("grower", translate("Grower"), sortable: false),
    data_table.column("change", translate("Change"), sortable: false),
  ]
  live table = data_table.table(entries, entry => "{entry.number}", @columns, Query {
    page_size: entries.size,
  })

  <section class="stack entered">
    <h2>{translate("Recorded during the weighing")}</h2>
    <data_table.Table
      table={@table}
      label={translate("Recorded during the weighing")}
      cards={false}
      cell={EnteredCell}
      class="fits"
    />
    <p class="alert warning">{reweighing_views.entered_in_all(entries)}</p>
  </section>
}

view EnteredCell(entry: Entry, field: Text) {
  match field {
    "kind" => <What entry={entry}/>
    "grower" => <a href="/growers/{entry.grower_id}">{entry.grower}</a>
    else => <ChangeOf entry={entry}/>
  }
}

view Shares(report: Report) {
  live is_reworked = report.summary.reworked is not none
  live rows = report.shares.map(it => Row {
    id: it.grower_id,
    name: it.name,
    had: it.had,
    loss: it.loss,
    left: it.left,
  })

  <section class="stack">
    <h2>{translate("Your share")}</h2>
    if @is_reworked { <h3>{translate("As first witnessed")}</h3> }
    if report.own_share is some(share) {
      <ShareSum summary={report.summary} share={share}/>
    } else {
      <NoShare/>
    }
    if @is_reworked {
      <h3>{translate("As reworked")}</h3>
      if report.own_reworked_share is some(share) {
        <ReworkedShareSum share={share}/>
      } else {
        <NoShare/>
      }
    }
  </section>
  <section class="stack">
    <h2>{translate("Everyone's shares, in kg")}</h2>
    if @is_reworked { <h3>{translate("As first witnessed")}</h3> }
    <ShareTable rows={@rows} label={translate("Shares")}/>
  </section>
}

view NoShare() {
  <p class="muted">{translate("You had no seaweed in this pile, so you bear none of its loss.")}</p>
}

view ReworkedShares(shares: List<NamedReworkedShare>) {
  live rows = shares.map(it => Row {
    id: it.grower_id,
    name: it.name,
    had: it.had,
    loss: it.loss,
    left: it.left,
  })

  live borne = shares.sum(share => share.borne)

  <div class="stack reworked">
    <h3>{translate("As reworked")}</h3>
    <ShareTable rows={@rows} label={translate("As reworked")}/>
    if @borne > 0 { <p class="muted">{say(:all_borne(words.kg(@borne)))}</p> }
  </div>
}

// One grower's share, as first witnessed or as reworked.
data Row { id: Text, name: Text, had: Kg, loss: Kg, left: Kg }

Row is fields.Fields

view ShareTable(rows: List<Row>, label: Str) {
  live columns = [
    data_table.column("name", translate("Grower")),
    data_table.column("had", translate("Had")),
    data_table.column("loss", translate("Share")),
    data_table.column("left", translate("Left")),
  ]
  live table = data_table.table(rows, row => row.id, @columns, default_sort: "name")

  <data_table.Table table={@table} label={label} cards={false} cell={ShareCell} class="fits"/>
  if @table.page_count > 1 { <data_table.Footer table={@table}/> }
  <p class="muted">{say(:all_shares(words.kg(rows.sum(row => row.loss))))}</p>
}

view ShareCell(row: Row, field: Text) {
  match field {
    "name" => <a href="/growers/{row.id}">{row.name}</a>
    "had" => "{words.figure(row.had)}"
    "loss" => <span class="change change-loss">{words.figure(row.loss)}</span>
    else => "{words.figure(row.left)}"
  }
}
