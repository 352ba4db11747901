// The frames that go around the screens.
import avatar { Avatar }
import icons { Icon }
import router
import widgets/dialog
import widgets/toasts
import widgets/tooltips
import ../../src/account
import ./sign_in { SignInAgain }

// Goes around every screen.
pub view Layout(children: view()) {
  <title>"Restore Log"</title>
  if Server.session_ended { <SignInAgain/> }

  // An invisible screen keeps its typing and its scroll position.
  <div class.signed-out={Server.session_ended}>
    children()
    <dialog.ConfirmDialog/>
    <toasts.ToastList/>
    <tooltips.Tooltips/>
  </div>

  // The last title wins, and the screen's may be private.
  if Server.session_ended { <title>"Sign in again"</title> }
}

// Goes around the screens that a visitor can see.
pub view VisitorLayout(children: view()) in Layout { <Lobby>children()</Lobby> }

// The error screen, which has the sign-in form, only gets the outermost layout, so it draws this.
pub view Lobby(children: view()) {
  <div class="lobby">
    <aside>
      <p class="lobby-name"><Icon name={icons.layers}/>"Restore Log"</p>
      <p class="lobby-motto">"Backups that belong together"</p>
      <p>
        "The latest day to which all of an application's databases can be recovered, proven by trial restores."
      </p>
    </aside>
    <main class="stack">children()</main>
  </div>
}

// Goes around the screens that need an account.
pub view Shell(children: view()) in Layout {
  live name = await Server.account.my_name()
  live is_lead = await Server.account.is_lead()

  // Shows what colleagues record while the screen is open.
  task live { await Server.follow_changes() }

  <div class="shell">
    <header>
      <a class="brand" href="/"><Icon name={icons.layers}/>"Restore Log"</a>
      <nav>
        <a href="/" aria-current={current("") else current("applications")}>
          <Icon name={icons.gauge}/>"Overview"
        </a>
        <a href="/backups" aria-current={current("backups")}>
          <Icon name={icons.archive}/>"Backups"
        </a>
        <a href="/trials" aria-current={current("trials")}>
          <Icon name={icons.flask_conical}/>"Trials"
        </a>
        <a href="/databases" aria-current={current("databases")}>
          <Icon name={icons.database}/>"Databases"
        </a>
        <a href="/places" aria-current={current("places")}>
          <Icon name={icons.hard_drive}/>"Places"
        </a>
        if @is_lead {
          <a href="/people" aria-current={current("people")}><Icon name={icons.users}/>"People"</a>
        }
      </nav>
      <div class="row">
        <a class="me" href="/account" aria-label="Your account">
          <Avatar name={@name}/>
          <span class="wide-only">{@name}</span>
        </a>
        <button class="ghost small" on.click={Server.sign_out("/")}>"Sign out"</button>
      </div>
    </header>
    <main class="flow">children()</main>
  </div>
}

fn current(section: Str) -> Literal? {
  if (router.segments().first() else "") == section { "page" } else { none }
}

// An input and its label. If what's typed is refused, Stet puts the reason after the label, inside
// the div.
pub view Field(label: Str, hint: Str = "", ...input) {
  <div>
    <label>{label} <input .../></label>
    if not hint.is_empty() { <small class="muted">{hint}</small> }
  </div>
}

// The buttons that end a form in a dialog.
pub view FormButtons(submit: Str, on.cancel) {
  <footer>
    <button type="button" on.click={on.cancel()}>"Cancel"</button>
    <button class="primary">{submit}</button>
  </footer>
}
