// Signing in, and choosing a password with a code from the chair.
import messages { translate }
import ../../src/account
import ./layout { Doorway, Field, Layout }

// Signing in loads the page afresh, at the same address.
pub view SignInForm() {
  live is_set_up = Server.account.is_set_up()

  <form class="card sign-in" on.submit={await Server.account.sign_in(form)}>
    <h2>{translate("Welcome")}</h2>
    if @is_set_up == false {
      <p class="alert warning">
        {translate(
          "This store has no chair yet. To add one, start its server with the settings CHAIR_LOGIN and CHAIR_PASSWORD."
        )}
      </p>
    }
    <Field
      label={translate("Phone number or username")}
      name="login"
      required
      autocomplete="username"
      autocapitalize="none"
    />
    <Field
      label={translate("Password")}
      name="password"
      type="password"
      required
      autocomplete="current-password"
    />
    <button class="primary">{translate("Sign in")}</button>
    // This loads a new page, so that SignInAgain doesn't stay over it.
    <a href="/code" rel="external">{translate("I have a code from the chair")}</a>
    <small class="muted">
      {translate("New here, or forgotten your password? Ask the chair for a code.")}
    </small>
  </form>
}

// For a session that ends while a screen is open. The same member signs in with no reload.
pub view SignInAgain() {
  // Escape does nothing, since there's no screen to go back to.
  <dialog aria-label={translate("Sign in again")} class="sign-in-again" on.cancel={}>
    <SignInForm/>

    // This follows the form so that it doesn't get the focus, where a typed space would press it.
    <div class="row">
      <p>{translate("Your session has ended.")}</p>
      <button class="end" on.click={Nav.reload()}>{translate("Close")}</button>
    </div>
  </dialog>
}

view CodeScreen() at "/code" in Layout {
  var is_set = false

  <title>{translate("Use your code")}</title>
  <Doorway>
    if @is_set {
      <div class="card stack sign-in">
        <p role="status">{translate("Your password has been set.")}</p>
        // Someone else may be signed in on this phone.
        <button class="primary" autofocus on.click={Server.sign_out("/")}>
          {translate("Sign in with it")}
        </button>
      </div>
    } else {
      <CodeForm on.done={@is_set = true}/>
    }
  </Doorway>
}

view CodeForm(on.done) {
  <form
    class="card sign-in"
    data-never-store=""
    on.submit={
      await Server.account.use_code(form)
      on.done()
    }
  >
    <h2>{translate("Use your code")}</h2>
    <Field label={translate("Code")} name="code" required autocomplete="off" autocapitalize="none"/>
    <Field
      label={translate("Choose a password")}
      name="password"
      type="password"
      required
      autocomplete="new-password"
    />
    <button class="primary">{translate("Set password")}</button>
    <a href="/">{translate("Back")}</a>
  </form>
}
