// What people can do about a reweighing or an amendment that's waiting for a witness.
import icons { Icon }
import messages { translate }
import widgets/dialog
import ../../src/lines { Reason }
import ./reason_dialog { ReasonDialog }

// The words that differ between the two.
pub data Wording {
  witness: Text,   // on the button
  question: Text,  // This and the next two confirm a witness.
  detail: Text,
  yes: Text,
  object_title: Text,
  withdraw_title: Text,
  withdraw_effect: Text,
  withdraw_warning: Text? = none,
}

// The children say where the reader stands.
pub view Decision(
  wording: Wording,
  may_witness: Bool,
  may_object: Bool,
  may_withdraw: Bool,
  children: view(),
  on.witness,
  on.object: Reason,
  on.withdraw: Reason,
) {
  <div class="card stack decision">
    <h2>{translate("This doesn't count yet")}</h2>
    children()
    if may_witness or may_object {
      <div class="row">
        if may_witness {
          <WitnessButton wording={wording} on.confirm={await on.witness()}/>
        }
        if may_object {
          <ObjectButton wording={wording} on.send={await on.object(value)}/>
        }
      </div>
    }
    if may_withdraw {
      <div class="row"><WithdrawButton wording={wording} on.send={await on.withdraw(value)}/></div>
    }
  </div>
}

view WitnessButton(wording: Wording, on.confirm) {
  <button
    class="primary"
    on.click={
      if await dialog.confirm(wording.question, wording.detail, accept: wording.yes) {
        await on.confirm()
      }
    }
  >
    <Icon name={icons.eye}/>
    {wording.witness}
  </button>
}

view ObjectButton(wording: Wording, on.send: Reason) {
  var is_asking = false

  <button on.click={@is_asking = true}>{translate("Something is wrong")}</button>
  if @is_asking {
    <ReasonDialog
      title={wording.object_title}
      accept={translate("Object")}
      on.send={await on.send(value)}
      on.close={@is_asking = false}
    >
      <p class="muted">
        {translate(
          "The storekeeper can then withdraw it, but another grower can still witness it."
        )}
      </p>
    </ReasonDialog>
  }
}

view WithdrawButton(wording: Wording, on.send: Reason) {
  var is_asking = false

  <button on.click={@is_asking = true}>{translate("Withdraw it")}</button>
  if @is_asking {
    <ReasonDialog
      title={wording.withdraw_title}
      accept={translate("Withdraw")}
      on.send={await on.send(value)}
      on.close={@is_asking = false}
    >
      <p class="muted">{wording.withdraw_effect}</p>
      if wording.withdraw_warning is some(warning) { <p class="alert warning">{warning}</p> }
    </ReasonDialog>
  }
}
