// What the screens share.
import icons { Icon }
import router
import widgets/dialog
import widgets/toasts
import widgets/tooltips
import ../../src/account
import ./entry_editor { EntryEditor }
import ./sign_in { SignInAgain }

// Goes around every screen.
pub view Layout(children: view()) {
  <title>"Diary and Return"</title>
  if Server.session_ended { <SignInAgain/> }

  // An invisible screen keeps its typing and its scroll position.
  <div class.signed-out={Server.session_ended}>
    children()
    <dialog.ConfirmDialog/>
    <toasts.ToastList/>
    <tooltips.Tooltips/>
  </div>

  // The last title wins, and the screen's may be private.
  if Server.session_ended { <title>"Sign in again"</title> }
}

// Goes around the screens that need no account.
pub view PublicLayout(children: view()) in Layout { <Porch>children()</Porch> }

pub view Porch(children: view()) {
  <main class="flow narrow porch">
    <p class="brand"><Icon name={icons.notebook_pen}/>"Diary and Return"</p>
    children()
  </main>
}

// Goes around the screens that need an account.
pub view Shell(children: view()) in Layout {
  live me = await Server.account.me()

  task live { await Server.follow_changes() }

  // Whatever a commissioner types may name a resident. This stops the page from storing it, and
  // `autocomplete="off"` on each form stops the browser.
  <div class="shell" data-never-store={if @me.role is :commissioner { "" }}>
    <header>
      <a class="brand" href="/"><Icon name={icons.notebook_pen}/>"Diary and Return"</a>
      <nav aria-label="Main">
        if @me.role is :commissioner {
          <NavLink section="diary"><Icon name={icons.book_lock}/>"Diary"</NavLink>
          <NavLink section="watch"><Icon name={icons.house_heart}/>"Watch list"</NavLink>
          <NavLink section="returns"><Icon name={icons.clipboard_list}/>"Returns"</NavLink>
          <NavLink section="search"><Icon name={icons.search}/>"Search"</NavLink>
        } else {
          <NavLink section="ward"><Icon name={icons.inbox}/>"Returns"</NavLink>
          <NavLink section="figures"><Icon name={icons.chart_column}/>"Year"</NavLink>
          <NavLink section="people"><Icon name={icons.users}/>"People"</NavLink>
        }
        <NavLink section="account"><Icon name={icons.circle_user}/>"Account"</NavLink>
      </nav>
      <div class="row">
        <span class="muted wide-only">{@me.name}</span>
        <button class="ghost" on.click={Server.sign_out("/")}>"Sign out"</button>
      </div>
    </header>
    children()
    if @me.role is :commissioner { <EntryEditor/> }
  </div>
}

view NavLink(section: Str, children: view()) {
  <a href="/{section}" aria-current={if router.segments().first() == section { "page" }}>
    children()
  </a>
}

// An input and its label. If what's typed is refused, Stet puts the reason after the label, inside
// the div.
pub view Field(label: Str, ...input) {<div><label>{label} <input .../></label></div>}
