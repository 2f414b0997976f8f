// The page. Each screen is a view with an address, in one of the files that's imported here.
import calls { CallError }
import messages { translate }
import site
import ./layout { Doorway, Layout }
import ./account_screen
import ./amendment_screens
import ./book_screen
import ./desk_screen
import ./grower_screens
import ./people_screen
import ./report_screen
import ./reweighings_screen
import ./scale_screen
import ./sign_in { SignInForm }
import ./store_screen

const config = site.Config {}

// This takes a screen's place if there's no such address, or if a query that the screen awaits is
// refused.
view ErrorPage(error: CallError) at else in Layout {
  <Doorway>
    // If a session has just ended, the layout is already offering a sign-in.
    if error.kind is :signed_out and not Server.session_ended {
      <SignInForm/>
    } else {
      <div class="card stack sign-in">
        <h2>{error.message}</h2>
        <a href="/">{translate("Go to the first page")}</a>
      </div>
    }
  </Doorway>
}
