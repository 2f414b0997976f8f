// The weighing that's under way. The storekeeper adds each load, and the growers can follow along.
import calls
import icons { Icon }
import messages { translate }
import router
import widgets/dialog
import ../../src/account
import ../../src/scale { Tally }
import ./layout { Field, Shell }
import ./reweighing_views { Figures, is_large_loss }
import ./words

table Say                  | text: Literal? {
  began(when: Text)        | `Began {when}`
  load(number: Int)        | `Load {number}`
  remove_load(number: Int) | `Remove load {number}`
  finish_at(found: Text)   | `Does the whole pile weigh {found}?`
}

Say is translated

view ScaleScreen() at "/reweighings/now" in Shell {
  live me = await Server.account.me()
  live under_way = await Server.scale.tally()

  <title>{translate("On the scale")}</title>
  if @under_way is some(tally) {
    <header>
      <hgroup>
        <h1>{translate("The pile is being weighed")}</h1>
        <p>{say(:began(words.moment(tally.started_at)))}</p>
      </hgroup>
    </header>
    <div class="card"><Figures in_book={tally.in_book} found={tally.found} is_final={false}/></div>
    if @me.role is :storekeeper { <Controls tally={tally}/> }
    <Loads tally={tally} may_remove={@me.role is :storekeeper}/>
  } else {
    <h1>{translate("Nothing is on the scale")}</h1>
    <a href="/reweighings">{translate("See the reweighings")}</a>
  }
}

view Controls(tally: Tally) {
  live decision = calls.deciding_on(tally)

  fn finish() {
    question = say(:finish_at(words.kg(tally.found)))
    detail = if is_large_loss(tally.in_book, tally.found) {
      translate("That's a large loss. Check that no load was missed.")
    } else {
      translate("The loss will count once a grower has witnessed it.")
    }

    if not await dialog.confirm(question, detail, accept: translate("Yes, finish")) { return }
    number = await Server.scale.finish(@decision.seen)
    router.replace("/reweighings/{number}")
  }

  fn abandon() {
    question = translate("Give up this weighing, and forget its loads?")
    if await dialog.confirm(question, accept: translate("Yes, give up"), is_destructive: true) {
      await Server.scale.abandon(@decision.seen)
    }
  }

  <form
    class="one-line"
    key={tally.id}
    on.submit={
      await Server.scale.add_load(tally.id, form)
      form.reset()
    }
  >
    <Field
      label={translate("Next load, in kg")}
      class="large"
      name="weight"
      inputmode="decimal"
      autocomplete="off"
      required
    />
    <button class="primary large"><Icon name={icons.plus}/>{translate("Add load")}</button>
  </form>
  <div class="row">
    <button on.click={await finish()}>
      <Icon name={icons.check}/>{translate("Finish weighing")}
    </button>
    <button class="ghost end" on.click={await abandon()}>{translate("Give up")}</button>
  </div>
}

// The newest comes first, where it can be checked against the scale.
view Loads(tally: Tally, may_remove: Bool) {
  if tally.loads.is_empty() {
    <p class="empty">{translate("No load has been weighed yet.")}</p>
  }
  <ul class="list entries tally">
    for i, load in tally.loads.reversed() {
      number = tally.loads.size - i
      <li tabindex="-1">
        <div>{say(:load(number))}</div>
        <span class="change">{words.kg(load.weight)}</span>
        if may_remove {
          <button
            class="ghost icon"
            aria-label={say(:remove_load(number))}
            on.click={await Server.scale.remove_load(tally.id, load.id)}
          >
            <Icon name={icons.x}/>
          </button>
        }
      </li>
    }
  </ul>
}
