// What the screens share.
import avatar { Avatar }
import icons { Icon }
import router
import widgets/dialog
import widgets/menus
import widgets/toasts
import widgets/tooltips
import ../../src/account
import ./reporting { UndoOffers }
import ./sign_in { SignInAgain }

// Goes around every screen.
pub view Layout(children: view()) {
  <title>"Every Door on the Street"</title>
  if Server.session_ended { <SignInAgain/> }

  // An invisible screen keeps its typing and its scroll position.
  <div class.signed-out={Server.session_ended}>
    children()
    <toasts.ToastList/>
    <UndoOffers/>
    <tooltips.Tooltips/>
    <dialog.ConfirmDialog/>
  </div>

  // The last title wins, and the screen's may be private.
  if Server.session_ended { <title>"Sign in again"</title> }
}

// Goes around the screens that a visitor can reach.
pub view Porch(children: view()) {
  <main class="porch">
    <div class="terrace" aria-hidden="true">
      for number in 1..=9 by 2 {
        <span class="door {if number == 7 { "missed" } else { "delivered" }}">"{number}"</span>
      }
    </div>
    <hgroup>
      <h1>"Every Door on the Street"</h1>
      <p>"The historical society's newsletter, delivered by hand."</p>
    </hgroup>
    children()
  </main>
}

// Goes around the screens that need an account.
pub view Shell(children: view()) in Layout {
  live me = await Server.account.me()

  task live { await Server.follow_changes() }

  <div class="shell">
    <header>
      <a class="brand" href="/"><Icon name={icons.door_closed}/>"Every Door"</a>
      <nav>
        <NavLink to="/"><Icon name={icons.footprints}/>"Round"</NavLink>
        <NavLink to="/streets"><Icon name={icons.signpost}/>"Streets"</NavLink>
        <NavLink to="/reports"><Icon name={icons.scroll_text}/>"Reports"</NavLink>
        if @me.is_secretary {
          <NavLink to="/issues"><Icon name={icons.newspaper}/>"Issues"</NavLink>
          <NavLink to="/addresses"><Icon name={icons.book_user}/>"Addresses"</NavLink>
          <NavLink to="/people"><Icon name={icons.users}/>"People"</NavLink>
        }
      </nav>
      <div class="row">
        <menus.Menu class="ghost" aria-label="Your account">
          view label() {
            <Avatar name={@me.name}/><span class="wide-only">{@me.name}</span>
          }
          <menus.MenuLink href="/account">"Name and password"</menus.MenuLink>
          <menus.MenuItem on.click={Server.sign_out("/")}>"Sign out"</menus.MenuItem>
        </menus.Menu>
      </div>
    </header>
    <main class="flow">children()</main>
  </div>
}

view NavLink(to: Href, children: view()) {
  live is_current = to.text() == "/{router.segments().first() else ""}"

  <a href={to} aria-current={if @is_current { "page" }}>
    children()
  </a>
}

// A screen's title, a line about it, and its buttons.
pub view Heading(title: Str, detail: Str, children: view()) {
  <title>{title}</title>
  <header>
    <hgroup><h1>{title}</h1><p>{detail}</p></hgroup>
    children()
  </header>
}

// An input and its label. If what's typed is refused, Stet puts the reason after the label, inside
// the div.
pub view Field(label: Str, ...input) {<div><label>{label} <input .../></label></div>}
