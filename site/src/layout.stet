// The frames that go around the screens.
import avatar { Avatar }
import icons { Icon }
import notices { Notices }
import router
import widgets/dialog
import widgets/toasts
import ../../share/direction { isolated }
import ../../src/account
import ./sign_in { SignInAgain }

// Goes around every screen.
pub view Layout(children: view()) {
  <title>"What the Owner Can Draw"</title>
  if Server.session_ended { <SignInAgain/> }

  // An invisible screen keeps its typing and its scroll position.
  <div class.signed-out={Server.session_ended}>children()</div>

  // The last title wins, and the screen's may be private.
  if Server.session_ended { <title>"Sign in again"</title> }
}

// Goes around the screens that a visitor can see.
pub view VisitorLayout(children: view()) in Layout {
  <Porch>children()</Porch>
}

pub view Porch(children: view()) {
  <main class="flow narrow porch">
    <Brand/>
    children()
  </main>
}

// Goes around the screens that need an account.
pub view Shell(children: view()) in Layout {
  live name = await Server.account.my_name()
  live is_manager = await Server.account.is_manager()
  live section = Text(router.segments().first() else "houses")

  task live { await Server.follow_changes() }

  <div class="shell">
    <header>
      <Brand/>
      <nav>
        <a href="/" aria-current={if @section == "houses" { "page" }}>
          <Icon name={icons.house}/>"Houses"
        </a>
        if @is_manager {
          <a href="/fees" aria-current={if @section == "fees" { "page" }}>
            <Icon name={icons.percent}/>"Fees"
          </a>
          <a href="/people" aria-current={if @section == "people" { "page" }}>
            <Icon name={icons.users}/>"People"
          </a>
        }
        <a href="/account" aria-current={if @section == "account" { "page" }}>
          <Icon name={icons.settings}/>"Account"
        </a>
      </nav>
      <div class="row">
        <span class="row wide-only"><Avatar name={@name}/>{isolated(@name)}</span>
        // This waits for unfinished saves itself, and holds even if the tab is closed meanwhile.
        <button class="ghost small" on.click={Server.sign_out("/")}>"Sign out"</button>
      </div>
    </header>
    <main class="flow">children()</main>
  </div>
  <QuotingNotices is_status={true}/>
  <dialog.ConfirmDialog/>
  <toasts.ToastList/>
}

// Some of Stet's own notices quote what was typed, in the middle of a sentence. This draws those
// whose quote has to be isolated, and the rest go where they otherwise would.
pub view QuotingNotices(is_status: Bool = false) {
  <Notices status={is_status} class="alert warning" class.at-foot={is_status}>
    view show(notice) {
      message = with_quote_isolated(notice.text)
      if message != notice.text {
        <p>{message}</p>
        <notices.Buttons notice={notice}/>
      }
    }
  </Notices>
}

fn with_quote_isolated(message: Str) -> Text {
  (before, some(rest)) = message.cut_text("“") else return message
  parts = rest.split_text("”")
  if parts.size < 2 { return message }
  "{before}“{isolated(parts[..parts.size - 1].join("”"))}”{parts[parts.size - 1]}"
}

view Brand() {
  <a class="brand" href="/"><Icon name={icons.key_round}/>"What the Owner Can Draw"</a>
}

// An input and its label. If what's typed is refused, Stet puts the reason after the label, inside
// the div.
pub view Field(label: Str, hint: Str = "", ...input) {
  <div>
    <label>{label} <input .../></label>
    if not hint.is_empty() { <small class="muted">{hint}</small> }
  </div>
}
