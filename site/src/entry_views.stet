// A line of the book, wherever it's shown.
import icons { Icon }
import messages { translate }
import ../../share/deals { Price }
import ../../share/kilograms { Kg }
import ../../src/corrections
import ../../src/entries { Entry, Kind }
import ./amendment_views
import ./reason_dialog { ReasonDialog }
import ./reweighing_views { ReworkedBy }
import ./words

table Say                                | text: Literal? {
  line(number: Int)                      | `line {number}`
  strikes_out(number: Int, reason: Text) | `Strikes out line {number}: {reason}`
  strike_out(number: Int)                | `Strike out line {number}`
  at_price(price: Text, proceeds: Text)  | `{price} a kg, {proceeds} in all`
  amended(number: Int, right: Text)      | `Amended by amendment {number}: {right}`
}

Say is translated

pub view KindIcon(kind: Kind) {
  <span class="kind kind-{kind.name}">
    match kind {
      :delivery => <Icon name={icons.arrow_down_to_line}/>
      :sale => <Icon name={icons.banknote}/>
      :loss => <Icon name={icons.sun}/>
      :correction => <Icon name={icons.undo_2}/>
      :amendment => <Icon name={icons.file_pen_line}/>
    }
  </span>
}

pub view ChangeOf(entry: Entry) {
  <span class="change change-{entry.kind.name}" class.struck={entry.is_struck_out}>
    {words.change(entry.change)}
  </span>
}

// A line's kind, date and details, for a table's first column.
pub view What(entry: Entry) {
  <div class="what">
    <KindIcon kind={entry.kind}/>
    <div>
      <span class.struck={entry.is_struck_out}>{words.kind(entry.kind)}</span>
      <small>
        <span>"{words.day(entry.at)},"</span> " " <span>{say(:line(entry.number))}</span>
      </small>
      <small><Details entry={entry}/></small>
    </div>
  </div>
}

// What there is to say about a line, beyond its kind.
pub view Details(entry: Entry) {
  match entry.kind {
    :delivery => {}
    :sale => "{deal_text(-entry.change, entry.buyer, entry.price)}"
    :loss => <a href="/reweighings/{entry.about}">{reweighing_views.title(entry.about)}</a>
    :correction => "{say(:strikes_out(entry.about, entry.reason))}"
    :amendment => <a href="/amendments/{entry.about}">{amendment_views.title(entry.about)}</a>
  }
  if entry.amended is some(right) {
    <a class="mark" href="/amendments/{right.by}">
      {say(:amended(right.by, words.version(right.grower, right.weight)))}
    </a>
  }
  if entry.reworked_by is some(number) { <ReworkedBy number={number}/> }
}

pub fn deal_text(weight: Kg, buyer: Str, price: Price?) -> Text {
  per_kg = price else return buyer
  money = say(:at_price(words.shillings(per_kg), words.shillings(deals.proceeds(weight, per_kg))))
  if buyer.is_blank() { money } else { "{buyer} · {money}" }
}

pub view StrikeButton(entry: Entry) {
  var is_asking = false

  if entry.may_strike_out {
    <button
      class="ghost icon"
      aria-label={say(:strike_out(entry.number))}
      on.click={@is_asking = true}
    >
      <Icon name={icons.eraser}/>
    </button>
  }
  if @is_asking {
    <ReasonDialog
      key={entry.number}
      title={say(:strike_out(entry.number))}
      accept={translate("Strike it out")}
      on.send={await Server.corrections.strike_out(entry.number, value)}
      on.close={@is_asking = false}
    >
      <p><b>"{entry.grower} · {words.kind(entry.kind)} · {words.kg(entry.change.abs())}"</b></p>
      <p class="muted">{translate("The line stays in the book, and a new one undoes it.")}</p>
    </ReasonDialog>
  }
}
