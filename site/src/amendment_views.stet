// The parts of an amendment that several screens show.
import messages { translate }
import extra/data_table
import ../../src/amendment_reports { Effect, NamedAccount, NamedVersion, Subject, Summary }
import ./entry_views
import ./words

table Say                            | text: Literal? {
  amendment(number: Int)             | `Amendment {number}`
  on_line(kind: Text, number: Int)   | `{kind} on line {number}`
  forgotten(kind: Text, number: Int) | `{kind}, forgotten just before reweighing {number}`
  figure(number: Int)                | `The scale at reweighing {number}`
  oversold(name: Text, weight: Text) | `{name} oversold {weight}.`
  oversold_in_all(name: Text, weight: Text, before: Text) | `{name} oversold {weight} in all. Before this amendment, that was {before}.`
  replaced(number: Int)              | `This was amended again by amendment {number}.`
}

Say is translated

pub fn title(number: Int) -> Text { say(:amendment(number)) }

// What it's about, in a few words.
pub fn topic(subject: Subject) -> Text {
  match subject {
    :scale(reweighing, _, _) => say(:figure(reweighing))
    :entry(entry) => match entry.origin {
      :line(number) => say(:on_line(words.way(entry.way), number))
      :added(_, reweighing) => say(:forgotten(words.way(entry.way), reweighing))
    }
  }
}

pub view WrittenAndRight(subject: Subject) {
  <dl class="sum versions">
    match subject {
      :scale(_, was, right) => {
        <div><dt>{translate("What was written")}</dt><dd>{words.kg(was)}</dd></div>
        <div><dt>{translate("What's right")}</dt><dd>{words.kg(right)}</dd></div>
      }
      :entry(entry) => {
        <div>
          <dt>{translate("What was written")}</dt>
          <dd>
            {if entry.was.weight == 0 { translate("Nothing") } else { version(entry.was) }}
          </dd>
        </div>
        <div><dt>{translate("What's right")}</dt><dd>{version(entry.right)}</dd></div>
      }
    }
  </dl>
  if subject is :entry(entry) and (not entry.buyer.is_blank() or entry.price is not none) {
    <p class="muted deal">{entry_views.deal_text(entry.right.weight, entry.buyer, entry.price)}</p>
  }
}

fn version(of: NamedVersion) -> Text { words.version(of.name, of.weight) }

pub view ReplacedBy(summary: Summary) {
  if summary.replaced_by is some(later) {
    <a class="mark" href="/amendments/{later}">{say(:replaced(later))}</a>
  }
}

pub view EffectView(effect: Effect) {
  <section class="stack affected">
    <h2>{translate("Weights before and after, in kg")}</h2>
    if effect.affected.is_empty() {
      <p class="muted">{translate("Nobody's weight changes.")}</p>
    } else {
      <Accounts
        accounts={effect.affected}
        label={translate("Weights before and after, in kg")}
        columns={[
          data_table.column("name", translate("Grower")),
          data_table.column("before", translate("Before")),
          data_table.column("after", translate("After")),
        ]}
      />
    }
  </section>
  if not effect.to_settle.is_empty() { <ToSettle accounts={effect.to_settle}/> }
}

view ToSettle(accounts: List<NamedAccount>) {
  <section class="stack to-settle">
    <h2>{translate("To settle in money")}</h2>
    for account in accounts if account.oversold > 0 or account.oversold_before > 0 {
      <p class="alert warning">{oversold(account)}</p>
    }
    <p class="muted">
      {translate(
        "A grower who sold more than she really had is put at zero, and the others bear the amount. These figures are for the whole book, in kg."
      )}
    </p>
    <Accounts
      accounts={accounts}
      label={translate("To settle in money")}
      columns={[
        data_table.column("name", translate("Grower")),
        data_table.column("oversold", translate("Oversold")),
        data_table.column("borne", translate("Borne for others")),
      ]}
    />
  </section>
}

// What an earlier amendment found may have been settled already.
pub fn oversold(account: NamedAccount) -> Text {
  (weight, before) = (words.kg(account.oversold), words.kg(account.oversold_before))
  if account.oversold_before == 0 { return say(:oversold(account.name, weight)) }
  say(:oversold_in_all(account.name, weight, before))
}

view Accounts(accounts: List<NamedAccount>, label: Str, columns: List<data_table.Column>) {
  live table =
    data_table.table(accounts, account => account.grower_id, columns, default_sort: "name")

  <data_table.Table table={@table} label={label} cards={false} cell={AccountCell} class="fits"/>
  if @table.page_count > 1 { <data_table.Footer table={@table}/> }
}

view AccountCell(account: NamedAccount, field: Text) {
  match field {
    "name" => <a href="/growers/{account.grower_id}">{account.name}</a>
    "before" => "{words.figure(account.before)}"
    "oversold" => "{words.figure(account.oversold)}"
    "borne" => "{words.figure(account.borne)}"
    else => <span class="trailing">
      <span class="change">{words.figure(account.after)}</span>
      " "
      <small class="muted">{words.signed(account.change)}</small>
    </span>
  }
}
