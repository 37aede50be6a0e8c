// The page. Each screen is a view with an address, in one of the files that's imported here.
import calls { CallError }
import site
import widgets/dialog
import ../../src/ticks
import ./layout { Layout }
import ./account_screen
import ./actor_screen
import ./line_screen
import ./overview_screen
import ./people_screen
import ./reset_screens
import ./run_sheet_screen
import ./script_screen
import ./sessions_screen
import ./sign_in { SignInForm }

// No handler on any screen removes a recording until the producer has said yes.
claim before Server.ticks.untick(_, _, _) { dialog.confirm returned true }

// The page's settings, which an ordinary app leaves as they are.
const config = site.Config {}

// This takes a screen's place if there's no such address, or if a query that the screen awaits is
// refused.
view ErrorPage(error: CallError) at else in Layout {
  // If a session has just ended, the layout is already offering a sign-in.
  if error.kind is :signed_out and not Server.session_ended {
    <main class="flow narrow"><SignInForm/></main>
  } else {
    <main class="flow narrow">
      <h1>{error.message}</h1>
      <a href="/">"Back to the start"</a>
    </main>
  }
}
