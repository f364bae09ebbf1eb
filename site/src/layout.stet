// What the screens share.
import avatar { Avatar }
import drafts
import icons { Icon }
import router
import widgets/dialog
import widgets/menus
import widgets/toasts
import ../../src/account { Me }
import ../../src/shop
import ./sign_in { SignInAgain }

// Goes around every screen.
pub view Layout(children: view()) {
  <title>"Baker's Choice Dozen"</title>
  if Server.session_ended { <SignInAgain/> }

  // An invisible screen keeps its typing and its scroll position.
  <div class.signed-out={Server.session_ended}>children()</div>
  <dialog.ConfirmDialog/>
  <toasts.ToastList/>

  // The last title wins, and the screen's may be private.
  if Server.session_ended { <title>"Sign in again"</title> }
}

// Adds the top bar, and keeps the screen up to date with what other people do.
pub view Shell(children: view()) in Layout {
  live me = await Server.account.me()
  live details = await Server.shop.details()

  task live { await Server.follow_changes() }

  <div class="shell">
    <header>
      <a class="brand" href="/"><Icon name={icons.donut}/>{@details.name}</a>
      <nav>
        <NavLink section="" href="/"><Icon name={icons.store}/>"Menu"</NavLink>
        <NavLink section="boxes" href="/boxes"><Icon name={icons.package}/>"My boxes"</NavLink>
        if @me?.is_staff == true {
          <NavLink section="kitchen" href="/kitchen">
            <Icon name={icons.chef_hat}/>"Kitchen"
          </NavLink>
          <NavLink section="flavors" href="/flavors"><Icon name={icons.donut}/>"Flavors"</NavLink>
        }
      </nav>
      if @me is some(me) {
        <AccountMenu me={me}/>
      } else {
        <a class="button" href="/boxes">"Sign in or join"</a>
      }
    </header>
    <div class="unsaved"><drafts.UnsavedDrafts/></div>
    children()
  </div>
}

view NavLink(section: Str, children: view(), ...a) {
  live is_current = (router.segments().first() else "") == section

  <a aria-current={if @is_current { "page" }} ...>
    children()
  </a>
}

view AccountMenu(me: Me) {
  <div class="row">
    <menus.Menu aria-label="Account menu" class="ghost">
      view label() {
        <Avatar name={me.name}/> <span class="wide-only my-name">{me.name}</span>
      }
      <menus.MenuLink href="/account">"Change your password"</menus.MenuLink>
      if me.is_staff { <menus.MenuLink href="/people">"People"</menus.MenuLink> }
      if me.is_admin {
        <menus.MenuLink href="/shop">"Shop settings"</menus.MenuLink>
      }
      <menus.MenuItem on.click={Server.sign_out("/")}>"Sign out"</menus.MenuItem>
    </menus.Menu>
  </div>
}

// An input and its label. If what's typed is refused, Stet puts the reason after the label, inside
// the div.
pub view Field(label: Str, ...input) {<div><label>{label} <input .../></label></div>}
