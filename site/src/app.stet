// The page. Each screen is a view with an address, in one of the files that's imported here.
import calls { CallError }
import site
import ./layout { Layout, Lobby }
import ./account_screen
import ./application_screen
import ./backup_screen
import ./backups_screen
import ./databases_screen
import ./overview_screen
import ./people_screen
import ./places_screen
import ./reset_screens
import ./sign_in { SignInForm }
import ./trials_screen

const config = site.Config {}

// This takes a screen's place if there's no such address, or if a query that the screen awaits is
// refused.
view ErrorPage(error: CallError) at else in Layout {
  <Lobby>
    // If a session has just ended, the layout is already offering a sign-in.
    if error.kind is :signed_out and not Server.session_ended {
      <SignInForm/>
      <p class="muted">"No account yet? Ask your lead to invite you."</p>
    } else {
      <h1>{error.message}</h1>
      <a href="/">"Go to the overview"</a>
    }
  </Lobby>
}
