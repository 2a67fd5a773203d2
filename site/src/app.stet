// The page. Each screen is a view with an address. To add one, write it in a file of its own and
// import that file here.
import calls { CallError }
import site
import ./layout { FormLayout }
import ./account_screen
import ./home_screen
import ./course_screen
import ./teams_screen
import ./standings_screen
import ./point_screen
import ./kept_desk_screen { KeptDeskLinks }
import ./team_screen
import ./queries_screen
import ./review_screen
import ./people_screen
import ./reset_screens
import ./sign_in { SignInForm }

// The page is kept on the device, so that a marshal's desk opens with no signal.
const config = site.Config { offline: site.Offline {} }

// This takes a screen's place if there's no such address, or if a query that the screen awaits is
// refused.
view ErrorPage(error: CallError) at else in FormLayout {
  // If a session has just ended, the layout is already offering a sign-in.
  if error.kind is :signed_out and not Server.session_ended {
    <SignInForm/>
  } else {
    <h1>{error.message}</h1>
    <a href="/">"Go to the races"</a>
    if error.kind is :unreachable { <KeptDeskLinks/> }
  }
}
