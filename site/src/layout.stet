// The frames that go around the screens.
import avatar { Avatar }
import icons { Icon }
import router
import widgets/dialog
import widgets/menus
import widgets/toasts
import widgets/tooltips
import ../../src/account
import ../../src/calendars
import ./sign_in { SignInAgain }

// Goes around every screen.
pub view Layout(children: view()) {
  <title>"There on Day One"</title>
  if Server.session_ended { <SignInAgain/> }

  // An invisible screen keeps its typing and its scroll position.
  <div class.signed-out={Server.session_ended}>children()</div>
  <dialog.ConfirmDialog/>
  <toasts.ToastList/>
  <tooltips.Tooltips/>

  // The last title wins, and the screen's may be private.
  if Server.session_ended { <title>"Sign in again"</title> }
}

// Goes around the screens that a visitor can open.
pub view Lobby(children: view()) in Layout { <main class="flow narrow">children()</main> }

// Goes around the screens that need an account.
pub view Shell(children: view()) in Layout {
  live name = await Server.account.my_name()
  live is_coordinator = await Server.account.is_coordinator()
  live is_starting = await Server.calendars.is_starting()

  task live { await Server.follow_changes() }

  <div class="shell">
    <header>
      <a class="brand" href="/"><Icon name={icons.sunrise}/>"There on Day One"</a>
      <nav>
        if @is_starting {
          <NavLink to="first-days"><Icon name={icons.calendar_heart}/>"My first days"</NavLink>
        }
        if @is_coordinator {
          <NavLink to="hires"><Icon name={icons.door_open}/>"New hires"</NavLink>
          <NavLink to="buddies"><Icon name={icons.users}/>"Volunteers"</NavLink>
          <NavLink to="people"><Icon name={icons.contact}/>"People"</NavLink>
        }
        <NavLink to="buddying"><Icon name={icons.handshake}/>"Buddying"</NavLink>
        <NavLink to="schedule"><Icon name={icons.calendar_clock}/>"My schedule"</NavLink>
      </nav>
      <AccountMenu name={@name}/>
    </header>
    <main class="flow">children()</main>
  </div>
}

view NavLink(to: Str, children: view()) {
  <a href="/{to}" aria-current={if router.segments().first() == to { "page" }}>
    children()
  </a>
}

view AccountMenu(name: Str) {
  <div class="row">
    <menus.Menu class="ghost" aria-label="Account">
      view label() {
        <Avatar name={name}/>
        <span class="wide-only">{name}</span>
      }
      <menus.MenuLink href="/account">"Your account"</menus.MenuLink>
      <menus.MenuItem on.click={Server.sign_out("/")}>"Sign out"</menus.MenuItem>
    </menus.Menu>
  </div>
}
