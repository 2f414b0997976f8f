// The forms for a delivery and a sale.
import calls
import editing { Draft }
import messages { translate }
import text_search
import unicode
import widgets/combobox
import widgets/toasts
import ../../share/deals { Buyer, Price }
import ../../share/kilograms { Amount }
import ../../src/desk
import ../../src/pile { Holding }
import ./layout { Field }
import ./words

table Say                             | text: Literal? {
  delivered(name: Text, weight: Text) | `{name} delivered {weight}.`
  sold(name: Text, weight: Text)      | `{name} sold {weight}.`
  has(weight: Text)                   | `Has {weight} in the store.`
  sell_all(weight: Text)              | `Sell all {weight}`
  comes_to(proceeds: Text)            | `That comes to {proceeds}.`
}

Say is translated

data Delivery { grower_id: Text?, weight: Amount, is_before_weighing: Bool }

data Sale {
  grower_id: Text?,
  weight: Amount,
  buyer: Buyer,
  price: Price?,
  is_before_weighing: Bool,
}

// One buyer usually buys from many growers in a row, so the next sale starts with these.
var last_buyer: Buyer = ""
var last_price: Price? = none

pub view DeliveryForm(holdings: List<Holding>, is_weighing: Bool) {
  var draft = Draft<Delivery>.blank()
  live grower = find(holdings, @draft.grower_id.value())

  fn save(delivery: Delivery) {
    chosen = copy (@grower else fail no_grower())
    await Server.desk.deliver(chosen.id, delivery.weight, delivery.is_before_weighing)
    toasts.show(say(:delivered(chosen.name, words.kg(delivery.weight))), kind: :success)
  }

  <form
    edits={edit @draft}
    key={1}
    on.submit={
      await save(form)
      form.reset()
    }
  >
    <GrowerField value={edit @draft.grower_id} holdings={holdings}/>
    if @grower is some(chosen) {
      <p class="muted">{say(:has(words.kg(chosen.weight)))}</p>
    }
    <WeightField value={edit @draft.weight}/>
    <TimingField value={edit @draft.is_before_weighing} is_weighing={is_weighing}/>
    <button class="primary large">{translate("Record delivery")}</button>
  </form>
}

pub view SaleForm(holdings: List<Holding>, is_weighing: Bool) {
  var draft = Draft<Sale>.blank().preset((edit new) => {
    new.buyer.set(@last_buyer)
    new.price.set(@last_price)
  })

  live grower = find(holdings, @draft.grower_id.value())

  fn save(sale: Sale) {
    chosen = copy (@grower else fail no_grower())
    await Server.desk.sell(chosen.id, sale.weight, sale.buyer, sale.price, sale.is_before_weighing)
    toasts.show(say(:sold(chosen.name, words.kg(sale.weight))), kind: :success)
    (@last_buyer, @last_price) = (sale.buyer, sale.price)
  }

  <form
    edits={edit @draft}
    key={1}
    on.submit={
      await save(form)
      form.reset()
    }
  >
    <GrowerField value={edit @draft.grower_id} holdings={holdings}/>
    if @grower is some(chosen) {
      <p class="row muted">
        <span>{say(:has(words.kg(chosen.weight)))}</span>
        if Amount.of(chosen.weight - chosen.held_back) is some(free) {
          <button type="button" class="small" on.click={@draft.weight.set(free)}>
            {say(:sell_all(words.kg(free)))}
          </button>
        }
      </p>
    }
    <WeightField value={edit @draft.weight}/>
    <div class="pair">
      <Field label={translate("Buyer (optional)")} value={edit @draft.buyer} autocomplete="off"/>
      <Field
        label={translate("TSh per kg (optional)")}
        value={edit @draft.price}
        inputmode="numeric"
      />
    </div>
    if @draft.weight.value() is some(weight) and @draft.price.value() is some(price) {
      <output>{say(:comes_to(words.shillings(deals.proceeds(weight, price))))}</output>
    }
    <TimingField value={edit @draft.is_before_weighing} is_weighing={is_weighing}/>
    <button class="primary large">{translate("Record sale")}</button>
  </form>
}

fn find(holdings: [Holding], id: Text?) -> Holding? {
  holdings.first_where(holding => holding.id == id)
}

fn no_grower() -> calls.CallError { calls.invalid("Choose a grower.", field: "grower_id") }

pub view GrowerField(edit value: Draft<Text?>, holdings: List<Holding>) {
  var search = ""
  live wanted = single_spaced(@search)
  live options = holdings
    .filter(holding => text_search.contains(single_spaced(holding.name), @wanted))
    .map(holding => combobox.Option { value: holding.id, label: label_for(holding.name, @search) })

  <div>
    <label>
      {translate("Grower")}
      <combobox.SelectField
        value={edit @value}
        options={@options}
        mode={:auto_highlight}
        no_options={translate("Nobody has that name. The chair adds new growers.")}
        placeholder={translate("Type or pick a name")}
        data-never-store=""
        on.search={@search = value}
      />
    </label>
  </div>
}

fn single_spaced(text: Str) -> Text { unicode.words(text).join(" ") }

// The field knows a whole name by its option's label, and then picks it over any that's listed
// first. So a name that has been typed in full is given the spaces that were typed.
fn label_for(name: Str, typed: Str) -> Text {
  if not text_search.equals_no_case(single_spaced(name), single_spaced(typed)) { return name }
  name_words = unicode.words(name)
  var label = "", rest = typed.trim()
  for i, word in unicode.words(typed) {
    (gap, after) = rest.cut_text(word)
    label.add("{gap}{name_words[i]}")
    rest = after else panic("each word is in what was typed")
  }

  label + rest
}

view WeightField(edit value: Draft<Amount>) {
  <Field
    label={translate("Weight in kg")}
    class="large"
    value={edit @value}
    inputmode="decimal"
    required
  />
}

// The box stays while it's ticked, so that it can be cleared if the weighing ends meanwhile.
view TimingField(edit value: Draft<Bool>, is_weighing: Bool) {
  if is_weighing or @value.value() == true {
    <label>
      <input type="checkbox" checked={edit @value}/>
      {translate("This happened before the weighing began")}
    </label>
  }
}
