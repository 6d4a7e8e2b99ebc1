// The page. Each screen is a view with an address, in one of the files that's imported here.
import calls { CallError }
import ./account_screen
import ./changes_screen
import ./check_screen
import ./handover_screen
import ./layout { Entrance }
import ./people_screen
import ./post_screens
import ./reset_screens
import ./sign_in { SignInForm }
import ./term_screen
import ./wordings_screen

// This takes a screen's place if there's no such address, or if a query that the screen awaits is
// refused.
view ErrorPage(error: CallError) at else in Entrance {
  // If a session has just ended, the layout is already offering a sign-in.
  if error.kind is :signed_out and not Server.session_ended {
    <SignInForm/>
  } else {
    <h1>{error.message}</h1>
    <a href="/">"Go to the wordings"</a>
  }
}
