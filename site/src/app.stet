// The page. Each screen is a view with an address. To add one, write it in a file of its own and
// import that file here.
import calls { CallError }
import site
import ./layout { Lobby }
import ./account_screen
import ./apartments_screen
import ./check_screen
import ./checks_screen
import ./home_screen
import ./paper_screen
import ./people_screen
import ./plan_screen
import ./reset_screens
import ./settings_screen
import ./tenant_screen
import ./pipe_editor
import ./schedule_screen
import ./visit_screen
import ./sign_in { SignInForm }

const config = site.Config {}

// This takes a screen's place if there's no such address, or if a query that the screen awaits is
// refused.
view ErrorPage(error: CallError) at else in Lobby {
  // If a session has just ended, the layout is already offering a sign-in.
  if error.kind is :signed_out and not Server.session_ended {
    <SignInForm/>
  } else {
    <h1>{error.message}</h1>
    <a href="/">"Go to the first screen"</a>
  }
}
