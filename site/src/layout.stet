// The frame around the screens.
import avatar { Avatar }
import drafts
import icons { Icon }
import router
import widgets/dialog
import widgets/menus
import widgets/toasts
import widgets/tooltips
import ../../src/account { Me }
import ../../src/ratings
import ./drawing { Paints }
import ./sign_in { SignInAgain }

pub const app_name = "The Glaze or the Firing"

// Goes around every screen, including the sign-in form.
pub view Layout(children: view()) {
  <title>{app_name}</title>
  if Server.session_ended { <SignInAgain/> }

  // An invisible screen keeps its typing and its scroll position.
  <div class.signed-out={Server.session_ended}>children()</div>
  <Paints/>
  <dialog.ConfirmDialog/>
  <toasts.ToastList/>
  <tooltips.Tooltips/>

  // The last title wins, and the screen's may be private.
  if Server.session_ended { <title>"Sign in again"</title> }
}

// Goes around a lone form that needs no account.
pub view Narrow(children: view()) in Layout { <main class="flow narrow">children()</main> }

// Goes around the screens that need an account.
pub view Shell(children: view()) in Layout {
  live me = await Server.account.me()

  // Shows what the rest of the club has done meanwhile.
  task live { await Server.follow_changes() }

  <div class="shell">
    <header>
      <a class="brand" href="/"><Icon name={icons.flame}/>{app_name}</a>
      <nav>
        <NavLink section=""><Icon name={icons.layout_grid}/>"Overview"</NavLink>
        <NavLink section="rate">
          <Icon name={icons.star}/>
          <span>
            "Rate" if @me.is_member { <CountToRate/> }
          </span>
        </NavLink>
        <NavLink section="pots"><Icon name={icons.amphora}/>"Pots"</NavLink>
        <NavLink section="glazes"><Icon name={icons.paintbrush}/>"Glazes"</NavLink>
        <NavLink section="firings"><Icon name={icons.flame}/>"Firings"</NavLink>
      </nav>
      <div class="row"><AccountMenu me={@me}/></div>
    </header>
    <main class="flow">children() <drafts.UnsavedDrafts/></main>
  </div>
}

view NavLink(section: Str, children: view()) {
  live is_current = (router.segments().first() else "") == section

  <a href="/{section}" aria-current={if @is_current { "page" }}>
    children()
  </a>
}

view CountToRate() {
  live waiting = Server.ratings.to_do()
  live count = @waiting?.sum(firing => firing.pots_left) else 0

  if @count > 0 { <span class="to-rate">{@count}</span> }
}

view AccountMenu(me: Me) {
  <menus.Menu class="ghost" aria-label="Your menu">
    view label() {
      <Avatar name={me.name}/>
      <span class="wide-only">{me.name}</span>
    }
    <menus.MenuLink href="/account">"Your account"</menus.MenuLink>
    if me.is_leader { <menus.MenuLink href="/people">"People"</menus.MenuLink> }
    <menus.MenuItem on.click={Server.sign_out("/")}>"Sign out"</menus.MenuItem>
  </menus.Menu>
}

// An input and its label. If what's typed is refused, Stet puts the reason after the label, inside
// the div.
pub view Field(label: Str, ...input) {<div><label>{label} <input .../></label></div>}
