// What goes around the screens.
import avatar { Avatar }
import icons { Icon }
import locale
import messages { translate }
import router
import widgets/dialog
import widgets/toasts
import ../../src/account
import ../../src/reports
import ./news { News }
import ./sign_in { SignInAgain }

// Goes around every screen, including the sign-in form.
pub view Layout(children: view()) {
  <title>{translate("The Seaweed Store")}</title>
  if Server.session_ended { <SignInAgain/> }

  // An invisible screen keeps its typing and its scroll position.
  <div class.signed-out={Server.session_ended}>children()</div>
  <dialog.ConfirmDialog/>
  <toasts.ToastList/>

  // The last title wins, and the screen's may be private.
  if Server.session_ended { <title>{translate("Sign in again")}</title> }
}

// Goes around the screens that need an account.
pub view Shell(children: view()) in Layout {
  live me = await Server.account.me()
  live activity = await Server.reports.activity()
  live has_own_news = if @activity is :amending(number, _) {
    router.segments() is ["amendments", shown] and shown == "{number}"
  } else {
    router.segments() is ["reweighings", _]
  }

  task live { await Server.follow_changes() }

  <div class="shell">
    <header>
      <a class="brand" href="/"><Icon name={icons.sprout}/>{translate("The Seaweed Store")}</a>
      <nav>
        if @me.role is :storekeeper {
          <NavLink to="/desk" section="desk" label={translate("Record")}>
            <Icon name={icons.pencil_line}/>
          </NavLink>
        } else {
          <NavLink to="/" section="" label={translate("Mine")}><Icon name={icons.sprout}/></NavLink>
        }
        <NavLink to="/store" section="store" label={translate("Store")}>
          <Icon name={icons.warehouse}/>
        </NavLink>
        <NavLink to="/reweighings" section="reweighings" label={translate("Reweighings")}>
          <Icon name={icons.scale}/>
        </NavLink>
        <NavLink to="/book" section="book" label={translate("Book")}>
          <Icon name={icons.book_open}/>
        </NavLink>
        if @me.role is :chair {
          <NavLink to="/people" section="people" label={translate("People")}>
            <Icon name={icons.users}/>
          </NavLink>
        }
      </nav>
      <a class="row account-link" href="/account" aria-label={translate("Your account")}>
        <Avatar name={@me.name}/>
        <span class="wide-only">{@me.name}</span>
      </a>
    </header>
    <main class="flow">
      if not @has_own_news { <News activity={@activity}/> }
      children()
    </main>
  </div>
}

// `section` is the first segment of the addresses that the link stands for.
view NavLink(to: Href, section: Str, label: Str, children: view()) {
  live is_current = (router.segments().first() else "") == section

  <a href={to} aria-current={if @is_current { "page" }}>
    children() {label}
  </a>
}

// Goes around the forms that a visitor sees.
pub view Doorway(children: view()) {
  <main class="doorway">
    <div class="doorway-picture">
      <img src="/pile.svg" alt=""/>
      <h1>{translate("The Seaweed Store")}</h1>
      <p>
        {translate(
          "The pile gets lighter as it dries. This book shares each loss fairly among the growers whose seaweed was in it."
        )}
      </p>
    </div>
    <div class="doorway-form">children() <LanguageLink/></div>
  </main>
}

// Each language is named in its own words, for someone who can't read the other.
pub view LanguageLink() {
  if locale.language() == "sw" {
    <a class="button ghost language" href="?lang=en" lang="en">
      <Icon name={icons.languages}/>"English"
    </a>
  } else {
    <a class="button ghost language" href="?lang=sw" lang="sw">
      <Icon name={icons.languages}/>"Kiswahili"
    </a>
  }
}

// An input and its label. If what's typed is refused, Stet puts the reason after the label, inside
// the div.
pub view Field(label: Str, hint: Str = "", ...input) {
  <div>
    <label>{label} <input .../></label>
    if not hint.is_empty() { <small class="muted">{hint}</small> }
  </div>
}
