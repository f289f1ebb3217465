// What the screens share.
import avatar { Avatar }
import drafts
import icons { Icon }
import router
import widgets/dialog
import widgets/menus
import widgets/toasts
import /src/account
import ./direction { sealed_off }
import ./sign_in { SignInAgain }
import ./signing_out { sign_out }

// Goes around every screen.
pub view Layout(children: view()) {
  <title>"Late Day Wallet"</title>
  if Server.session_ended { <SignInAgain/> }

  // An invisible screen keeps its typing and its scroll position.
  <div class.signed-out={Server.session_ended}>children()</div>

  // The last title wins, and the screen's may be private.
  if Server.session_ended { <title>"Sign in again"</title> }
}

// Goes around the screens that need no account.
pub view VisitorLayout(children: view()) in Layout {
  <main class="flow narrow">children()</main>
}

// Goes around the screens that need an account.
pub view Shell(children: view()) in Layout {
  live me = await Server.account.me()
  live section = router.segments().first() else ""

  task live { await Server.follow_changes() }

  <div class="shell">
    <header>
      <a class="brand" href="/"><Icon name={icons.wallet}/>"Late Day Wallet"</a>
      <nav>
        <a href="/" aria-current={if @section == "" { "page" }}>
          <Icon name={icons.book_open}/>"Courses"
        </a>
        <a href="/join" aria-current={if @section == "join" { "page" }}>
          <Icon name={icons.ticket}/>"Join a course"
        </a>
        if @me.role is :admin {
          <a href="/people" aria-current={if @section == "people" { "page" }}>
            <Icon name={icons.users}/>"People"
          </a>
        }
      </nav>
      <div class="row">
        <menus.Menu class="ghost" aria-label="Account menu">
          view label() {
            <Avatar name={@me.name}/><span class="wide-only">{sealed_off(@me.name)}</span>
          }
          <menus.MenuLink href="/account">"Your account"</menus.MenuLink>
          <menus.MenuItem on.click={await sign_out()}>"Sign out"</menus.MenuItem>
        </menus.Menu>
      </div>
    </header>
    children()
  </div>
  <drafts.UnsavedDrafts/>
  <dialog.ConfirmDialog/>
  <toasts.ToastList/>
}

// An input and its label. If what's typed is refused, Stet puts the reason after the label, inside
// the div.
pub view Field(label: Str, hint: Str = "", ...input) {
  <div>
    <label>{label} <input .../></label>
    if not hint.is_empty() { <small class="hint">{hint}</small> }
  </div>
}
