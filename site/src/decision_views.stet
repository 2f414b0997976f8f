// What people can do about a reweighing that's waiting for a witness.
import icons { Icon }
import messages { translate }
import widgets/dialog
import ../../src/entries { Entry }
import ../../src/reports { Report, Summary }
import ../../src/witnessing
import ./reason_dialog { ReasonDialog }
import ./reweighing_views { entered_in_all, is_large_loss }
import ./words

table Say                  | text: Literal? {
  did_you_see(found: Text) | `Did you see the pile weigh {found}?`
}

Say is translated

pub view Decision(report: Report) {
  live summary = report.summary

  <div class="card stack decision">
    <h2>{translate("This doesn't count yet")}</h2>
    if is_large_loss(@summary.in_book, @summary.found) {
      <p class="alert warning">
        {translate("That's a large loss. Check that no load was missed.")}
      </p>
    }
    if report.standing is :may_witness {
      <p>
        {translate(
          "If you watched the weighing and these figures are right, you can be its witness."
        )}
      </p>
      <div class="row">
        <WitnessButton summary={@summary} entered={report.entered}/>
        if not report.has_objected { <ObjectButton number={@summary.number}/> }
      </div>
    } else {
      <p>
        {translate(
          "A grower other than the storekeeper has to witness it. Until then, each share is held back from sale."
        )}
      </p>
    }
    if report.may_withdraw {
      <div class="row"><WithdrawButton number={@summary.number}/></div>
    }
  </div>
}

view WitnessButton(summary: Summary, entered: List<Entry>) {
  <button
    class="primary"
    on.click={
      question = say(:did_you_see(words.kg(summary.found)))
      var detail = translate(
        "The loss will be shared out, with your name as its witness. This can't be undone."
      )
      if not entered.is_empty() { detail = "{entered_in_all(entered)} {detail}" }
      if await dialog.confirm(question, detail, accept: translate("Yes, I saw it")) {
        await Server.witnessing.witness(summary.number)
      }
    }
  >
    <Icon name={icons.eye}/>
    {translate("I witnessed this")}
  </button>
}

view ObjectButton(number: Int) {
  var is_asking = false

  <button on.click={@is_asking = true}>{translate("Something is wrong")}</button>
  if @is_asking {
    <ReasonDialog
      title={translate("Object to this reweighing")}
      accept={translate("Object")}
      on.send={await Server.witnessing.object(number, value)}
      on.close={@is_asking = false}
    >
      <p class="muted">
        {translate(
          "The storekeeper can then withdraw it, but another grower can still witness it."
        )}
      </p>
    </ReasonDialog>
  }
}

view WithdrawButton(number: Int) {
  var is_asking = false

  <button on.click={@is_asking = true}>{translate("Withdraw it")}</button>
  if @is_asking {
    <ReasonDialog
      title={translate("Withdraw this reweighing?")}
      accept={translate("Withdraw")}
      on.send={await Server.witnessing.withdraw(number, value)}
      on.close={@is_asking = false}
    >
      <p class="muted">{translate("It will never count, and the pile can be weighed again.")}</p>
      <p class="alert warning">
        {translate(
          "The shares that are held back can then be sold, and deliveries made since will share the next loss."
        )}
      </p>
    </ReasonDialog>
  }
}
