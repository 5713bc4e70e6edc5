// The frames that go around the screens.
import avatar { Avatar }
import icons { Icon }
import router
import widgets/dialog
import widgets/toasts
import ../../src/account
import ./sign_in { SignInAgain }

// Goes around every screen.
pub view Layout(children: view()) {
  <title>"What the Owner Can Draw"</title>
  if Server.session_ended { <SignInAgain/> }

  // An invisible screen keeps its typing and its scroll position.
  <div class.signed-out={Server.session_ended}>children()</div>

  // The last title wins, and the screen's may be private.
  if Server.session_ended { <title>"Sign in again"</title> }
}

// Goes around the screens that a visitor can see.
pub view VisitorLayout(children: view()) in Layout {
  <Porch>children()</Porch>
}

pub view Porch(children: view()) {
  <main class="flow narrow porch">
    <Brand/>
    children()
  </main>
}

// Goes around the screens that need an account.
pub view Shell(children: view()) in Layout {
  live name = await Server.account.my_name()
  live is_manager = await Server.account.is_manager()
  live section = Text(router.segments().first() else "houses")

  task live { await Server.follow_changes() }

  <div class="shell">
    <header>
      <Brand/>
      <nav>
        <a href="/" aria-current={if @section == "houses" { "page" }}>
          <Icon name={icons.house}/>"Houses"
        </a>
        if @is_manager {
          <a href="/fees" aria-current={if @section == "fees" { "page" }}>
            <Icon name={icons.percent}/>"Fees"
          </a>
          <a href="/people" aria-current={if @section == "people" { "page" }}>
            <Icon name={icons.users}/>"People"
          </a>
        }
        <a href="/account" aria-current={if @section == "account" { "page" }}>
          <Icon name={icons.settings}/>"Account"
        </a>
      </nav>
      <div class="row">
        <span class="row wide-only"><Avatar name={@name}/>{@name}</span>
        // This waits for unfinished saves itself, and holds even if the tab is closed meanwhile.
        <button class="ghost small" on.click={Server.sign_out("/")}>"Sign out"</button>
      </div>
    </header>
    <main class="flow">children()</main>
  </div>
  <dialog.ConfirmDialog/>
  <toasts.ToastList/>
}

view Brand() {
  <a class="brand" href="/"><Icon name={icons.key_round}/>"What the Owner Can Draw"</a>
}

// An input and its label. If what's typed is refused, Stet puts the reason after the label, inside
// the div.
pub view Field(label: Str, hint: Str = "", ...input) {
  <div>
    <label>{label} <input .../></label>
    if not hint.is_empty() { <small class="muted">{hint}</small> }
  </div>
}
