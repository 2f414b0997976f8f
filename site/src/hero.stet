// The one weight that a screen is about, in large figures beside the pile, and where it came from.
import messages { translate }
import ../../share/kilograms { Kg }
import ../../src/totals { Totals }
import ./words

pub view Hero(label: Str, weight: Kg, children: view(), ...div) {
  <div class="hero" ...>
    <div>
      <h1>{label}</h1>
      <p class="hero-weight">{words.figure(weight)} <small>" kg"</small></p>
      children()
    </div>
    <img src="/pile.svg" alt=""/>
  </div>
}

// All that was delivered, as a bar that's divided into what became of it.
pub view Breakdown(totals: Totals, weight: Kg) {
  <div class="card stack breakdown">
    <div class="bar" aria-hidden="true">
      <span class="kind-sale" style.flex-grow="{totals.sold.units}"></span>
      <span class="kind-loss" style.flex-grow="{totals.lost.units}"></span>
      <span class="kind-amendment" style.flex-grow="{totals.borne.units}"></span>
      <span class="kind-delivery" style.flex-grow="{weight.units}"></span>
    </div>
    <dl>
      <div><dt>{translate("Delivered")}</dt><dd>{words.kg(totals.delivered)}</dd></div>
      <div class="kind-sale"><dt>{translate("Sold")}</dt><dd>{words.change(-totals.sold)}</dd></div>
      <div class="kind-loss">
        <dt>{translate("Dried away")}</dt><dd>{words.change(-totals.lost)}</dd>
      </div>
      if totals.oversold > 0 {
        <div><dt>{translate("Oversold")}</dt><dd>{words.change(totals.oversold)}</dd></div>
      }
      if totals.borne > 0 {
        <div class="kind-amendment">
          <dt>{translate("Borne for others")}</dt><dd>{words.change(-totals.borne)}</dd>
        </div>
      }
      <div class="kind-delivery">
        <dt>{translate("In the store")}</dt><dd>{words.kg(weight)}</dd>
      </div>
    </dl>
  </div>
}
