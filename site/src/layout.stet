// The frames around the screens.
import avatar { Avatar }
import icons { Icon }
import widgets/dialog
import widgets/menus
import widgets/toasts
import ../../src/account
import ./report_lists { ReportNews }
import ./sign_in { sign_out, SignInAgain }

// Goes around every screen.
pub view Layout(children: view()) {
  <title>"Next Runner Up"</title>
  if Server.session_ended { <SignInAgain/> }

  // An invisible screen keeps its typing and its scroll position.
  <div class.signed-out={Server.session_ended}>
    children()
    <dialog.ConfirmDialog/>
    <toasts.ToastList/>
  </div>

  // The last title wins, and the screen's may be private.
  if Server.session_ended { <title>"Sign in again"</title> }
}

// Goes around a short screen that needs no account.
pub view PlainLayout(children: view()) in Layout {
  <div class="shell">
    <header><Brand/></header>
    <main class="flow narrow">children()</main>
  </div>
}

// Goes around the screens that need an account, but aren't about one relay.
pub view AccountLayout(children: view()) in Layout {
  live name = await Server.account.my_name()

  <AccountFrame name={@name}>children()</AccountFrame>
}

pub view AccountFrame(name: Str, children: view()) {
  <div class="shell">
    <header><Brand/><AccountMenu name={name}/></header>
    <main class="flow narrow"><ReportNews/>children()</main>
  </div>
}

// Stands in for a screen that doesn't await its data, until the phone has something to show.
pub view Loading() {
  <div class="shell">
    <header><Brand/></header>
    <main class="flow"><div class="skeleton" role="status" aria-label="Loading"></div></main>
  </div>
}

pub view Brand() {
  <a class="brand" href="/"><Icon name={icons.footprints}/>"Next Runner Up"</a>
}

pub view AccountMenu(name: Str) {
  <div class="row end">
    <menus.Menu class="ghost icon" aria-label="Account menu">
      view label() { <Avatar name={name}/> }
      <menus.MenuLink href="/">"Your relays"</menus.MenuLink>
      <menus.MenuLink href="/account">"Your account"</menus.MenuLink>
      <menus.MenuItem on.click={await sign_out()}>"Sign out"</menus.MenuItem>
    </menus.Menu>
  </div>
}

// An input and its label. If what's typed is refused, Stet puts the reason after the label, inside
// the div.
pub view Field(label: Str, ...input) {<div><label>{label} <input .../></label></div>}
