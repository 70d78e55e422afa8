// What the screens share.
import avatar { Avatar }
import icons { Icon }
import router
import widgets/dialog
import widgets/menus
import widgets/toasts
import ../../src/account { Me }
import ../../src/people
import ./sign_in { SignInAgain }

// Goes around every screen.
pub view Layout(children: view()) {
  <title>"Room Left to Design"</title>
  if Server.session_ended { <SignInAgain/> }

  // An invisible screen keeps its typing and its scroll position.
  <div class.signed-out={Server.session_ended}>children()</div>
  <dialog.ConfirmDialog/>
  <toasts.ToastList/>

  // The last title wins, and the screen's may be private.
  if Server.session_ended { <title>"Sign in again"</title> }
}

// Goes around the screens that need an account.
pub view Shell(children: view()) in Layout {
  live me = await Server.account.me()
  live section = router.segments().first() else "dimensions"

  // Shows what the rest of the team does, as they do it.
  task live { await Server.follow_changes() }

  <div class="shell">
    <header>
      <a class="brand" href="/"><Icon name={icons.plane_landing}/>"Room Left to Design"</a>
      <nav>
        <a href="/" aria-current={if @section == "dimensions" { "page" }}>
          <Icon name={icons.ruler}/>
          "Dimensions"
        </a>
        if @me.may.has(:manage) {
          <a href="/people" aria-current={if @section == "people" { "page" }}>
            <Icon name={icons.users}/>
            "Team"
            <WaitingCount/>
          </a>
        }
      </nav>
      <AccountMenu me={@me}/>
    </header>
    children()
  </div>
}

view WaitingCount() {
  live everyone = Server.people.list()
  live count = @everyone?.count(it => it.role is :waiting and not it.is_disabled) else 0

  if @count > 0 { <span class="badge warning">"{@count} waiting"</span> }
}

view AccountMenu(me: Me) {
  <div class="row">
    <menus.Menu class="ghost account" aria-label="Your menu">
      view label() {
        <Avatar name={me.name}/>
        <span class="wide-only">{me.name} <small>{me.role.title}</small></span>
      }
      <menus.MenuLink href="/account">"Your account"</menus.MenuLink>
      <menus.MenuItem on.click={Server.sign_out("/")}>"Sign out"</menus.MenuItem>
    </menus.Menu>
  </div>
}

// An input and its label. If what's typed is refused, Stet puts the reason after the label, inside
// the div.
pub view Field(label: Str, ...input) {<div><label>{label} <input .../></label></div>}
