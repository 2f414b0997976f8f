// Asks why something is being undone or disputed.
import messages { translate }
import widgets/dialog
import ../../src/lines { Reason }
import ./layout { Field }

pub view ReasonDialog(title: Str, accept: Str, children: view(), on.send: Reason, on.close) {
  fn send(reason: Reason) { await on.send(reason) }

  <dialog.Dialog aria-label={title} on.close={on.close()}>
    <h2>{title}</h2>
    <form
      on.submit={
        await send(form)
        on.close()
      }
    >
      children()
      <Field
        label={translate("What was wrong?")}
        hint={translate("Everyone can read this.")}
        name="reason"
        required
        autocomplete="off"
        autofocus
      />
      <footer>
        <button type="button" on.click={on.close()}>{translate("Cancel")}</button>
        <button class="danger">{accept}</button>
      </footer>
    </form>
  </dialog.Dialog>
}
