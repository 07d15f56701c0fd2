// The page. Each screen is a view with an address. To add one, write it in a file of its own and
// import that file here.
import calls { CallError }
import site
import ./drawing { PotDrawing }
import ./layout { app_name, Layout }
import ./account_screen
import ./firing_forms
import ./firing_screens
import ./glaze_forms
import ./glaze_screens
import ./overview_screen
import ./people_screen
import ./pot_forms
import ./pot_screen
import ./pots_screen
import ./rate_screens
import ./reset_screens
import ./sign_in { SignInForm }
import ../../src/account

// The page uses Stet's default settings.
const config = site.Config {}

// This takes a screen's place if there's no such address, or if a query that the screen awaits is
// refused.
view ErrorPage(error: CallError) at else in Layout {
  // If a session has just ended, the layout is already offering a sign-in.
  if error.kind is :signed_out and not Server.session_ended {
    <Welcome/>
  } else {
    <Refusal error={error}/>
  }
}

view Welcome() {
  <main class="welcome">
    <div class="stack">
      <div class="parade">
        <PotDrawing shape={:bottle} swatches={[:copper]}/>
        <PotDrawing shape={:bowl} swatches={[:white]}/>
        <PotDrawing shape={:vase} swatches={[:turquoise]}/>
        <PotDrawing shape={:jar} swatches={[:rainbow]}/>
      </div>
      <h1>{app_name}</h1>
      <p class="pitch">
        "Raku never does the same thing twice. Rate each other's pots, and when one disappoints, see whether it was the recipe or the day."
      </p>
    </div>
    <SignInForm/>
  </main>
}

view Refusal(error: CallError) {
  live me = Server.account.me()

  // A newcomer's screen opens by itself once they're let in.
  task live { await Server.follow_changes() }

  <div class="card stack refusal">
    <h1>{error.message}</h1>
    if @me is some(me) and not me.is_member {
      <p>"Thanks for joining, {me.name}. Tell a kiln leader that you've signed up."</p>
      <button on.click={Server.sign_out("/")}>"Sign out"</button>
    } else {
      <a href="/">"Back to the club"</a>
    }
  </div>
}
