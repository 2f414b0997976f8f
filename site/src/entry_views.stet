// A line of the book, wherever it's shown.
import icons { Icon }
import messages { translate }
import widgets/dialog
import ../../share/deals
import ../../src/corrections
import ../../src/entries { Entry, Kind }
import ./layout { Field }
import ./words

table Say                                | text: Literal? {
  reweighing(number: Int)                | `Reweighing {number}`
  strikes_out(number: Int, reason: Text) | `Strikes out line {number}: {reason}`
  strike_out(number: Int)                | `Strike out line {number}`
  at_price(price: Text, proceeds: Text)  | `{price} a kg, {proceeds} in all`
}

Say is translated

pub view KindIcon(kind: Kind) {
  <span class="kind kind-{kind.name}">
    match kind {
      :delivery => <Icon name={icons.arrow_down_to_line}/>
      :sale => <Icon name={icons.banknote}/>
      :loss => <Icon name={icons.sun}/>
      :correction => <Icon name={icons.undo_2}/>
    }
  </span>
}

pub view ChangeOf(entry: Entry) {
  <span class="change change-{entry.kind.name}" class.struck={entry.is_struck_out}>
    {words.change(entry.change)}
  </span>
}

// What there is to say about a line, beyond its kind.
pub view Details(entry: Entry) {
  match entry.kind {
    :delivery => {}
    :sale => "{deal_text(entry)}"
    :loss => "{say(:reweighing(entry.about))}"
    :correction => "{say(:strikes_out(entry.about, entry.reason))}"
  }
}

fn deal_text(entry: Entry) -> Text {
  price = entry.price else return entry.buyer
  proceeds = deals.proceeds(-entry.change, price)
  money = say(:at_price(words.shillings(price), words.shillings(proceeds)))
  if entry.buyer.is_blank() { money } else { "{entry.buyer} · {money}" }
}

pub view StrikeButton(entry: Entry) {
  var is_asking = false

  if entry.may_strike_out {
    <button
      class="ghost icon"
      aria-label={say(:strike_out(entry.number))}
      on.click={@is_asking = true}
    >
      <Icon name={icons.eraser}/>
    </button>
  }
  if @is_asking {
    <StrikeDialog entry={entry} on.close={@is_asking = false}/>
  }
}

view StrikeDialog(entry: Entry, on.close) {
  live title = say(:strike_out(entry.number))

  <dialog.Dialog aria-label={@title} on.close={on.close()}>
    <h2>{@title}</h2>
    <form
      key={entry.number}
      on.submit={
        await Server.corrections.strike_out(entry.number, form)
        on.close()
      }
    >
      <p><b>"{entry.grower} · {words.kind(entry.kind)} · {words.kg(entry.change.abs())}"</b></p>
      <p class="muted">
        {translate("The line stays in the book, and everyone can read your reason.")}
      </p>
      <Field
        label={translate("What was wrong?")}
        name="reason"
        required
        autocomplete="off"
        autofocus
      />
      <footer>
        <button type="button" on.click={on.close()}>{translate("Cancel")}</button>
        <button class="danger">{translate("Strike it out")}</button>
      </footer>
    </form>
  </dialog.Dialog>
}
