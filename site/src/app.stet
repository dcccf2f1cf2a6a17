// The page. Each screen is a view with an address. To add one, write it in a file of its own and
// import that file here.
import calls { CallError }
import site
import ./layout { Cover, Layout }
import ./account_screen
import ./clean_down_screen
import ./correction_screen
import ./entry_screen
import ./log_screen
import ./lots_screen
import ./machines_screen
import ./panels_screen
import ./people_screen
import ./recipes_screen
import ./run_screen
import ./sign_in { SignInForm }
import ./trace_screen
import ./welcome_screen

// The page's settings, which an ordinary app leaves as they are.
const config = site.Config {}

// This takes a screen's place if there's no such address, or if a query that the screen awaits is
// refused.
view ErrorPage(error: CallError) at else in Layout {
  // If a session has just ended, the layout is already offering a sign-in.
  if error.kind is :signed_out and not Server.session_ended {
    <Cover><SignInForm/></Cover>
  } else {
    <div class="caution refusal">
      <h1>{error.message}</h1>
      <a href="/">"Back to the grinders"</a>
    </div>
  }
}
