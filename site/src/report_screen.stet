// One reweighing: what it found, who witnessed it, and everyone's share.
import locale
import messages { translate }
import extra/data_table { Query }
import ../../src/entries { Entry }
import ../../src/reports { NamedShare, Report }
import ./amend_dialog { AmendButton }
import ./decision_views { Decision }
import ./entry_views { ChangeOf, What }
import ./layout { Shell }
import ./reweighing_views { Figures, Objections, OutcomeBadge, ShareSum, Verdict }
import ./words

table Say                         | text: Literal? {
  weighed(name: Text, when: Text) | `Weighed by {name}, {when}`
  loads(count: Int)               | `{count, plural, =0 {No loads} one {# load} other {# loads}} on the scale`
  all_shares(loss: Text)          | `The shares add up to {loss}.`
}

Say is translated

view ReportScreen(number: Int) at "/reweighings/{number}" in Shell {
  live report = await Server.reports.one(number)
  live summary = @report.summary

  <title>{reweighing_views.title(number)}</title>
  <header>
    <hgroup>
      <h1>{reweighing_views.title(number)}</h1>
      <p>{say(:weighed(locale.list(@report.weighed_by), words.moment(@summary.at)))}</p>
    </hgroup>
    <OutcomeBadge outcome={@summary.outcome}/>
  </header>
  <div class="card stack">
    <Figures in_book={@summary.in_book} found={@summary.found}/>
    <details>
      <summary>{say(:loads(@report.loads.size))}</summary>
      <ol class="loads">
        for i, load in @report.loads key i { <li>{words.kg(load)}</li> }
      </ol>
    </details>
  </div>
  if not @report.entered.is_empty() { <Entered entries={@report.entered}/> }
  <Objections objections={@report.objections}/>
  if @summary.outcome is :waiting { <Decision report={@report}/> }
  <Verdict outcome={@summary.outcome}/>
  if @report.may_amend {
    <div class="row screen-only">
      <AmendButton
        label={translate("Amend the scale's figure")}
        mistake={:scale(number, @summary.revision?.found else @summary.found)}
      />
      <AmendButton label={translate("Add a forgotten entry")} mistake={:forgotten(number)}/>
    </div>
  }
  if @summary.outcome is not :withdrawn(..) { <Shares report={@report}/> }
}

// These changed what the scale was compared with, so they're all on one page.
view Entered(entries: List<Entry>) {
  live columns = [
    data_table.column("kind", translate("Entry"), sortable: false),
    data_table.column("grower", translate("Grower"), sortable: false),
    data_table.column("change", translate("Change"), sortable: false),
  ]
  live table = data_table.table(entries, entry => "{entry.number}", @columns, Query {
    page_size: entries.size,
  })

  <section class="stack entered">
    <h2>{translate("Recorded during the weighing")}</h2>
    <data_table.Table
      table={@table}
      label={translate("Recorded during the weighing")}
      cards={false}
      cell={EnteredCell}
      class="fits"
    />
    <p class="alert warning">{reweighing_views.entered_in_all(entries)}</p>
  </section>
}

view EnteredCell(entry: Entry, field: Text) {
  match field {
    "kind" => <What entry={entry}/>
    "grower" => <a href="/growers/{entry.grower_id}">{entry.grower}</a>
    else => <ChangeOf entry={entry}/>
  }
}

view Shares(report: Report) {
  live columns = [
    data_table.column("name", translate("Grower")),
    data_table.column("had", translate("Had")),
    data_table.column("loss", translate("Share")),
    data_table.column("left", translate("Left")),
  ]
  live table =
    data_table.table(report.shares, share => share.grower_id, @columns, default_sort: "name")

  <section class="stack">
    <h2>{translate("Your share")}</h2>
    if report.own_share is some(share) {
      <ShareSum summary={report.summary} share={share}/>
    } else {
      <p class="muted">
        {translate("You had no seaweed in this pile, so you bear none of its loss.")}
      </p>
    }
  </section>
  <section class="stack">
    <h2>{translate("Everyone's shares, in kg")}</h2>
    <data_table.Table
      table={@table}
      label={translate("Shares")}
      cards={false}
      cell={ShareCell}
      class="fits"
    />
    if @table.page_count > 1 { <data_table.Footer table={@table}/> }
    <p class="muted">{say(:all_shares(words.kg(report.shares.sum(share => share.loss))))}</p>
  </section>
}

view ShareCell(share: NamedShare, field: Text) {
  match field {
    "name" => <a href="/growers/{share.grower_id}">{share.name}</a>
    "had" => "{words.figure(share.had)}"
    "loss" => <span class="change change-loss">{words.figure(share.loss)}</span>
    else => "{words.figure(share.left)}"
  }
}
