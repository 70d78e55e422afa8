// The page. Each screen is a view with an address, in one of the files that's imported here.
import calls { CallError }
import site
import ./layout { Porch }
import ./account_screen
import ./board_screen
import ./dimension_screen
import ./people_screen
import ./reset_screens
import ./sign_in { SignInForm }

const config = site.Config {}

// This takes a screen's place if there's no such address, or if a query that the screen awaits is
// refused.
view ErrorPage(error: CallError) at else in Porch {
  // If a session has just ended, the layout is already offering a sign-in.
  if error.kind is :signed_out and not Server.session_ended {
    <p class="muted">
      "Specialists state the range they can accept, and the team narrows to a value inside everyone's limits."
    </p>
    <SignInForm/>
  } else if error.code == "waiting" {
    <WaitingRoom/>
  } else {
    <h1>{error.message}</h1>
    <a href="/">"Go to the dimensions"</a>
  }
}

view WaitingRoom() {
  task live { await Server.follow_changes() }

  <div class="card stack">
    <h1>"You're nearly in"</h1>
    <p>"Ask a lead engineer to give you a role. The dimensions will appear here once they have."</p>
    <button on.click={Server.sign_out("/")}>"Sign out"</button>
  </div>
}
