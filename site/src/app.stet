// The page. Each screen is a view with an address, in one of the files that's imported here.
import calls { CallError }
import site
import ./layout { Doorway, Layout }
import ./account_screen
import ./book_screens
import ./borrowing_screen
import ./lists_screen
import ./measurement_screen
import ./measurements_screen
import ./missing_screen
import ./people_screen
import ./price_list_screen
import ./price_screen
import ./record_screens
import ./reset_screens
import ./seasons_screen
import ./waiting_screen
import ./sign_in { SignInForm }

const config = site.Config {}

// This takes a screen's place if there's no such address, or if a query that the screen awaits is
// refused.
view ErrorPage(error: CallError) at else in Layout {
  // If a session has just ended, the layout is already offering a sign-in.
  if error.kind is :signed_out and not Server.session_ended {
    <Doorway><SignInForm/></Doorway>
  } else {
    <div class="empty">
      <h1>{error.message}</h1>
      <a class="button" href="/">"Go to the price book"</a>
    </div>
  }
}
