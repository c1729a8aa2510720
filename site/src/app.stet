// The page. Each screen is a view with an address, in one of the files that's imported here.
import calls { CallError }
import site
import ../../src/bookings
import ./batch_screen
import ./before_booking { confirm_booking }
import ./billing_screen
import ./booking_screen
import ./case_screen
import ./cases_screen
import ./desk_screen
import ./home_screen
import ./household_screens
import ./instrument_screen
import ./layout { Doorway, Layout }
import ./account_screen
import ./catalog_screen
import ./people_screen
import ./reset_screens
import ./round_screens
import ./shop_screen
import ./sign_in { SignInForm }

// No screen books until the clerk has said yes to each question about that choice.
claim before Server.bookings.book(_, choice) { confirm_booking(_, choice) returned true }

// The page's settings, which an ordinary app leaves as they are.
const config = site.Config {}

// This takes a screen's place if there's no such address, or if a query that the screen awaits is
// refused.
view ErrorPage(error: CallError) at else in Layout {
  // If a session has just ended, the layout is already offering a sign-in.
  if error.kind is :signed_out and not Server.session_ended {
    <Doorway><SignInForm/></Doorway>
  } else {
    <div class="empty">
      <h1>{error.message}</h1>
      <a href="/">"Back to the start"</a>
    </div>
  }
}
