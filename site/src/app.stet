// The page. Each screen is a view with an address. To add one, write it in a file of its own and
// import that file here.
import calls { CallError }
import site
import ./layout { Doorway, Layout }
import ./account_screen
import ./bare_screen
import ./history_screen
import ./lists_screen
import ./overview_screen
import ./people_screen
import ./reset_screens
import ./review_screen
import ./sign_in { SignInForm }
import ./species_screen
import ./synonyms_screen
import ./tree_screen

// The page's settings, which an ordinary app leaves as they are.
const config = site.Config {}

// This takes a screen's place if there's no such address, or if a query that the screen awaits is
// refused.
view ErrorPage(error: CallError) at else in Layout {
  // If a session has just ended, the layout is already offering a sign-in.
  if error.kind is :signed_out and not Server.session_ended {
    <Doorway><SignInForm/></Doorway>
  } else {
    <Doorway>
      <Refusal message={error.message}/>
    </Doorway>
  }
}

view Refusal(message: Str) {
  // Someone who is waiting for a lab gets in as soon as they have one.
  task live { await Server.follow_changes() }

  <h1>{message}</h1>
  <div class="row">
    <a class="button" href="/">"Go to the first screen"</a>
    <button class="ghost" on.click={Server.sign_out("/")}>"Sign out"</button>
  </div>
}
