// The storekeeper says what's right, sees the effect, and proposes an amendment.
import calls { Seen }
import editing { Draft }
import messages { translate }
import router
import widgets/dialog
import ../../share/deals { Buyer, Price }
import ../../share/kilograms { Weight }
import ../../share/versions { Version }
import ../../src/amendments { Origin, Way }
import ../../src/lines { Reason }
import ../../src/pile { Holding }
import ../../src/proposing { Preview, Request }
import ./amendment_views { EffectView, WrittenAndRight }
import ./desk_forms { GrowerField }
import ./entry_views
import ./layout { Field }
import ./words

// What's to be amended, as the book has it now.
pub type Mistake =
  | entry(origin: Origin, was: Version)
  | forgotten(reweighing: Int)
  | scale(reweighing: Int, was: Weight)

// Each kind of mistake has a field for some of these.
data Answers {
  way: Way = :delivery,
  grower_id: Text?,
  weight: Weight,
  buyer: Buyer = "",
  price: Price?,
  reason: Reason,
}

data Checked { answers: Answers, request: Request, preview: Preview }

pub view AmendButton(mistake: Mistake, label: Str) {
  var is_asking = false

  <button on.click={@is_asking = true}>{label}</button>
  if @is_asking {
    <AmendDialog title={label} mistake={mistake} on.close={@is_asking = false}/>
  }
}

pub view AmendDialog(title: Str, mistake: Mistake, on.close) {
  live pile = Server.pile.now()
  var checked: Checked? = none

  fn check(answers: Answers) {
    request = request_for(mistake, answers)
    preview = await Server.proposing.preview(request)
    @checked = Checked { answers, request, preview }
  }

  <dialog.AlertDialog class="amend" aria-label={title} on.close={on.close()}>
    <h2>{title}</h2>

    // A hidden form keeps what was typed in it.
    <div hidden={@checked is not none}>
      if @pile is some(now) {
        <AmendForm
          mistake={mistake}
          holdings={now.holdings}
          on.check={await check(value)}
          on.cancel={on.close()}
        />
      }
    </div>
    if @checked is some(shown) {
      <Confirmation checked={shown} on.back={@checked = none}/>
    }
  </dialog.AlertDialog>
}

fn request_for(mistake: Mistake, answers: Answers) -> Request {
  right = Version { grower_id: answers.grower_id else "", weight: answers.weight }
  match mistake {
    :entry(origin, _) => :entry(origin, right)
    :forgotten(reweighing) => :forgotten(reweighing, answers.way, right)
    :scale(reweighing, _) => :scale(reweighing, answers.weight)
  }
}

view AmendForm(mistake: Mistake, holdings: List<Holding>, on.check: Answers, on.cancel) {
  var draft = Draft<Answers>.blank().preset((edit new) => match mistake {
    :entry(_, was) => {
      new.grower_id.set(was.grower_id)
      new.weight.set(was.weight)
    }
    :forgotten(_) => {}
    :scale(_, was) => new.weight.set(was)
  })

  <form edits={edit @draft} key={1} data-never-store="" on.submit={await on.check(form)}>
    if mistake is :forgotten(_) {
      <p class="muted">
        {translate("It came just before this reweighing, so it changes the shares.")}
      </p>
      <label>
        {translate("Entry")}
        <select value={edit @draft.way}>
          for way in Way.all key way { <option value={way}>{words.way(way)}</option> }
        </select>
      </label>
    }
    if mistake is not :scale(..) {
      <GrowerField value={edit @draft.grower_id} holdings={holdings}/>
    }
    <Field
      label={translate("The right weight, in kg")}
      hint={if mistake is :entry(..) { translate("Enter 0 if it never happened.") } else { "" }}
      class="large"
      value={edit @draft.weight}
      inputmode="decimal"
      required
    />
    if mistake is :forgotten(_) and @draft.way.value() is some(:sale) {
      <div class="pair">
        <Field label={translate("Buyer (optional)")} value={edit @draft.buyer} autocomplete="off"/>
        <Field
          label={translate("TSh per kg (optional)")}
          value={edit @draft.price}
          inputmode="numeric"
        />
      </div>
    }
    <Field
      label={translate("What was wrong?")}
      hint={translate("Everyone can read this.")}
      value={edit @draft.reason}
      required
      autocomplete="off"
    />
    <footer>
      <button type="button" on.click={on.cancel()}>{translate("Cancel")}</button>
      <button class="primary">{translate("See its effect")}</button>
    </footer>
  </form>
}

view Confirmation(checked: Checked, on.back) {
  live answers = checked.answers

  fn propose() {
    // allow(unchecked-edit): The preview is a copy of what she was shown, which no refresh changes.
    seen = Seen.of(checked.preview.bookmark)
    number = await Server.proposing.propose(
      checked.request, @answers.reason, seen, @answers.buyer, @answers.price,
    )
    router.push("/amendments/{number}")
  }

  <div class="stack">
    <h3 tabindex="-1" autofocus>{amendment_views.topic(checked.preview.subject)}</h3>
    <WrittenAndRight subject={checked.preview.subject}/>
    if checked.request is :forgotten(_, :sale, sold) {
      <p class="muted deal">{entry_views.deal_text(sold.weight, @answers.buyer, @answers.price)}</p>
    }
    <EffectView effect={checked.preview.effect}/>
    <form on.submit={await propose()}>
      <p class="muted">{translate("No weight changes until a grower has witnessed it.")}</p>
      <footer>
        <button type="button" on.click={on.back()}>{translate("Back")}</button>
        <button class="primary">{translate("Propose it")}</button>
      </footer>
    </form>
  </div>
}
