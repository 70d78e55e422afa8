// The page. Each screen is a view with an address, in one of the files that's imported here.
import calls { CallError }
import icons { Icon }
import site
import ./layout { Layout }
import ./account_screen
import ./board_screen
import ./dimension_screen
import ./people_screen
import ./porch { Porch }
import ./reset_screens
import ./sign_in { SignInForm }

const config = site.Config {}

// This takes a screen's place if there's no such address, or if a query that the screen awaits is
// refused. It's drawn inside whichever of that screen's layouts did load.
view ErrorPage(error: CallError) at else in Layout {
  // If a session has just ended, the layout is already offering a sign-in.
  if error.kind is :signed_out and not Server.session_ended {
    <Porch><SignInForm/></Porch>
  } else {
    <main class="flow">
      <div class="empty">
        if error.code == "waiting" {
          <Icon name={icons.hourglass}/>
          <h1>"You're nearly in"</h1>
          <p>
            "Ask a lead engineer to give you a role. The dimensions will appear here once they have."
          </p>
        } else {
          <h1>{error.message}</h1>
          <a href="/">"Go to the dimensions"</a>
        }
      </div>
    </main>
  }
}
